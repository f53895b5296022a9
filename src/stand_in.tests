// Checks the stand-in server as a whole: its restarts, its saved books and its links to its peers.
import server/scenarios { host, run_command, wait }
import ./helpers/command { no_count }
import ./helpers/sale { busy_tick, expect_true_count, slow_tick, stand_ins, with_sale }

test "a stand-in drops a round after ten minutes" with scenarios {
  with_sale(slow_tick, () => {
    host("east").block_traffic_to(host("west"))
    began = Clock.monotonic()
    expect run_command("fleet --rounds 1 --timeout 1h")
      == no_count(["round 1: west is missing: it gave up the round (it was dropped)"])
    expect 10m <= Clock.monotonic() - began < 10m + 5s
  })
}

test "a stand-in that starts again takes no new stock, and no other fleet" with scenarios {
  with_sale(() => {
    west = host("west")
    west.kill()
    west.write_file("smaller", `{"east": "east:7000", "west": "west:7000"}`)
    options = "--listen 0.0.0.0:7000 --data books --stock tea=7"
    for fleet_and_name in ["smaller west", "fleet east"] {
      refusal = west.run_command("{fleet_and_name} {options}", program: "region")
      expect refusal.exit_code == 1
        and refusal.stderr.contains("another server's, or another fleet's")
    }

    _ = west.start_command("fleet west {options}", program: "region")
    expect_true_count(run_command("fleet"))
  })
}

test "a stand-in refuses saved books that lack one part of a link" with scenarios {
  part = each("sent", "received", "outboxes")
  with_sale(() => {
    west = host("west")
    west.kill()
    books = west.read_file("books/books.json") else panic("west has saved its books")
    west.write_file("books/books.json", books.replace("\"{part}\":\{\"east", "\"{part}\":\{\"x"))
    process = west.start_command("fleet west --listen 0.0.0.0:7000 --data books", program: "region")
    expect process.wait_for_exit(5s) == 1 and process.stderr().starts_with("region: ")
  })
}

test "a stand-in refuses saved books with half a surrogate pair in a name" with scenarios {
  with_sale(() => {
    west = host("west")
    west.kill()
    books = west.read_file("books/books.json") else panic("west has saved its books")
    west.write_file("books/books.json", books.replace("tea", `caf\udce9`))
    process = west.start_command("fleet west --listen 0.0.0.0:7000 --data books", program: "region")
    expect process.wait_for_exit(5s) == 1 and process.stderr().contains("surrogate")
  })
}

test "stand-ins with the largest stock that there is go on running" with scenarios {
  with_sale(() => {
    for name in stand_ins { host(name).kill() }
    options = "--listen 0.0.0.0:7000 --data full --stock tea={Int.max_value()} --tick {busy_tick}"
    processes =
      stand_ins.map(name => host(name).start_command("fleet {name} {options}", program: "region"))
    wait(5s)
    expect processes.all(process => process.exit_code() is none)
    expect run_command("fleet").exit_code == 0
  })
}

// While west is down, this command has its port. The others go on passing stock to it.
fn expect_no_loss_to(program: Str, arguments: Str) {
  with_sale(() => {
    west = host("west")
    west.kill()
    _ = west.start_command(arguments, program: program)
    wait(1s)
    west.kill()
    west.start()
    expect_true_count(run_command("fleet"))
  })
}

test "no stock is lost to a web server that has a stand-in's port" with scenarios {
  expect_no_loss_to("stranger", "HTTP/1.0_400")
}

test "a transfer is kept until the server that it's for has confirmed it" with scenarios {
  (program, arguments) = each(
    ("region", "fleet north --listen 0.0.0.0:7000 --data other --tick 1h"),
    ("stranger", ""),
    ("stranger", "okay"),
  )
  expect_no_loss_to(program, arguments)
}

test "a stand-in stops reading an answer that's too long to be a confirmation" with scenarios {
  with_sale(() => {
    host("west").kill()
    process = host("west").start_command("", program: "babbler")
    wait(1s)  // That's well before the wait for a confirmation times out.
    expect process.stdout().starts_with("hung up\n")
  })
}

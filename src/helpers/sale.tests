// Runs the real command against three stand-in servers, on simulated machines, during their sale.
import net
import streams
import system
import tasks
import server/scenarios { CommandResult, host }
import ../main
import ../region/main as region
import ./scripted { fleet_file }

pub const stand_ins: List<Text> = ["east", "west", "north"]
pub const busy_tick = 50ms
pub const slow_tick = 1s

// The scene begins when the sale has run for a second, since a service takes that long to start.
pub fn with_sale(tick: Duration = busy_tick, scene: fn()) {
  fleet = fleet_file(stand_ins)
  scenarios.run(
    main.main,
    autostart: false,
    files: [("fleet", fleet)],
    other_programs: program => match program {
      "stranger" => stranger()
      "babbler" => babbler()
      else => region.main()
    },
    () => {
      for name in stand_ins { host(name).write_file("fleet", fleet) }
      _ = tasks.map(
        stand_ins,
        name => host(name).start_service(
          "fleet {name} --listen 0.0.0.0:7000 --data books --stock tea=1000 --stock mug=500 --tick {tick}",
          program: "region",
        ),
      )

      scene()
    },
  )
}

// Returns a product's held, sold, in transit, total and stocked.
pub fn row(count: CommandResult, product: Str) -> List<Int> {
  line = count.stdout.lines().first_where(each => each.starts_with(product)) else panic("no row")
  line.words().filter_map(word => word.to_int())
}

pub fn expect_true_count(count: CommandResult) {
  expect count.exit_code == 0 and count.stdout.ends_with("No units appeared or vanished.\n")
  for (product, stocked) in [("tea", 3000), ("mug", 1500)] {
    numbers = row(count, product)
    expect numbers[..3].sum() == stocked and numbers[3..] == [stocked, stocked]
  }
}

// A scene can start these two in a stand-in's place.

// Some other program at a server's port, which answers every line with its argument.
fn stranger() -> u8 {
  listener = net.listen("0.0.0.0", 7000) catch e { panic("{e}") }
  _ = tasks.workers(
    () => listener.next_client(),
    connection => {
      answer_each_line(connection, Env.args().first() else "") catch _ {}  // Its peer may hang up.
    },
  )
  0
}

fn answer_each_line(connection: net.Conn, answer: Str) {
  var lines = streams.LineReader.new(system.no_limit)
  while connection.next_line(edit lines) { connection.add("{answer}\n") }
}

// Another, which starts a line that it never ends, and says when it's hung up on.
fn babbler() -> u8 {
  listener = net.listen("0.0.0.0", 7000) catch e { panic("{e}") }
  _ = tasks.workers(
    () => listener.next_client(),
    connection => {
      connection.add("okay, and") catch _ {}  // Its peer may hang up.
      _ = Net.wait_for_close(connection)
      Console.print("hung up")
    },
  )
  0
}

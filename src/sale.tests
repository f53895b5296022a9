// Runs the real command against three stand-in servers, on simulated machines, during their sale.
import tasks
import server/scenarios { CommandResult, heal_network, host, partition, run_command, wait }
import ./main
import ./region/main as region

const fleet = `{"east": "east:7000", "west": "west:7000", "north": "north:7000"}`

fn with_sale(scene: fn()) {
  scenarios.run(
    main.main,
    autostart: false,
    files: [("fleet", fleet)],
    other_programs: _ => region.main(),
    () => {
      for name in ["east", "west", "north"] {
        machine = host(name)
        machine.write_file("fleet", fleet)
        machine.start_service(
          "fleet {name} --listen 0.0.0.0:7000 --data books --stock tea=1000 --stock mug=500 --tick 50ms",
          program: "region",
        )
      }

      wait(1s)
      scene()
    },
  )
}

// Returns a product's held, sold, in transit, total and stocked.
fn row(count: CommandResult, product: Str) -> List<Int> {
  line = count.stdout.lines().first_where(each => each.starts_with(product)) else panic("no row")
  line.words().filter_map(word => word.to_int())
}

fn expect_true_count(count: CommandResult) {
  expect count.exit_code == 0 and count.stdout.ends_with("No units appeared or vanished.\n")
  for (product, stocked) in [("tea", 3000), ("mug", 1500)] {
    numbers = row(count, product)
    expect numbers[..3].sum() == stocked and numbers[3..] == [stocked, stocked]
  }
}

test "counts that overlap are each true" with scenarios {
  with_sale(() => {
    for count in tasks.map_index(4, _ => run_command("fleet --rounds 1")) {
      expect_true_count(count)
    }
  })
}

import cli
import io
import settings
import system
import uuid
import /share/fleet { Server }
import ./audit { Audit }
import ./problems
import ./report
import ./round
import ./snapshot { Snapshot }
import ./totals

// Takes one consistent count of the stock on a fleet of servers, while they go on selling.
data Options {
  fleet: cli.File,          // a JSON object that gives each server's name its HOST:PORT
  timeout: Duration = 10s,  // how long to wait for each reply from a server
} where timeout > 0s, "--timeout has to be above zero"

Options is cli.Cli { fleet as "FLEET" }

table Exit    | code: u8 {
  balanced    | 0
  unbalanced  | 1
  bad_input   | 2
  no_count    | 3
  output_lost | 4
}

// Servers' words end up in messages, so control characters are escaped.
fn say(message: Str) { Log.line("stockcount: {system.unquoted_line(message)}") }

fn read_fleet() -> List<Server> {
  fleet.servers_of(settings.load(() => {
    settings.read_json<fleet.Addresses>(cli.given<Options>().fleet.path())
  }))
}

fn print_count(snapshot: Snapshot) -> Exit {
  findings = Audit(snapshot).findings()
  text = report.render(snapshot.round, snapshot.pieces.size, totals.add_up(snapshot), findings)
  io.write_stdout(text) catch e {
    say("the report is incomplete: {e}")
    return :output_lost
  }

  if findings.is_empty() { :balanced } else { :unbalanced }
}

fn run(options: Options) -> Exit {
  servers = read_fleet() catch e {
    say("{e}")
    return :bad_input
  }

  id = "{uuid.v4(Random.bytes(16))}"
  snapshot = round.run(servers, id, options.timeout) catch spoiled {
    for problem in spoiled.problems { say(problems.describe(problem)) }
    say("no count was taken")
    return :no_count
  }

  print_count(snapshot)
}

fn main() -> u8 {
  options = cli.read<Options>("stockcount") catch e { return cli.report(e) }
  run(options).code
}

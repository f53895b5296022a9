import backoff
import cli
import io
import json
import settings
import system
import uuid
import /share/exact_json
import /share/fleet { Server }
import ./audit { Audit, Finding, are_findings_of, books_balance, gain_at }
import ./changes { Hidden, hides_nothing, is_unchanged_where }
import ./names { show }
import ./problems
import ./report
import ./round
import ./save_file { InUse, SaveFile }
import ./saved { NotACount, SavedCount }
import ./selection { Selection }
import ./session { Limits, Mebibytes }
import ./snapshot { Snapshot }
import ./totals { Totals }

// Takes one consistent count of the stock on a fleet of servers, while they go on selling.
data Options {
  fleet: cli.File,             // a JSON object that gives each server's name its HOST:PORT
  timeout: Duration = 10s,     // how long to wait for each reply from a server
  rounds: Rounds = 5,          // how many rounds to try before giving up
  max_reply: Mebibytes = 256,  // the longest line to accept from a server, in MiB
  save: cli.File?,             // save the count in this file, as JSON
  since: cli.File?,            // report what has changed since the count that's saved in this file
  wait: Wait = 10m,            // how long to wait for another run that has the --save file
  products: List<Text>,        // show only this product
} where timeout > 0s, "--timeout has to be above zero"

type Rounds = Int where 1 <= it
type Wait = Duration where it > 0s, "has to be above zero"

Options is cli.Cli { fleet as "FLEET", products as "--product NAME" }

table Exit    | code: u8 {
  balanced    | 0
  unbalanced  | 1
  bad_input   | 2
  no_count    | 3
  output_lost | 4
}

// Servers' words end up in messages, so control characters are escaped.
fn say(message: Str) { Log.line("stockcount: {system.unquoted_line(message)}") }

fn selection_of(options: Options) -> Selection {
  Selection(options.products.map(argument => as_typed(argument)))
}

// An argument has a few private-use characters escaped, and a server's names don't. One that isn't
// UTF-8 has no other form.
fn as_typed(argument: Str) -> Text { system.raw_name_bytes(argument).into_text() else argument }

fn read_fleet() -> List<Server> {
  fleet.servers_of(settings.load(() => {
    settings.read_json<fleet.Addresses>(cli.given<Options>().fleet.path())
  }))
}

// The count can't begin, because of a file that an option names.
data Refusal { problems: List<Text>, exit: Exit = :bad_input }

fn refusal(file: cli.File, problems: [Text]) -> Refusal {
  Refusal { problems: problems.map(problem => "{show(file.text())} {problem}") }
}

fn refuse(refused: Refusal) -> Exit {
  for problem in refused.problems { say(problem) }
  refused.exit
}

fn open_to_save(file: cli.File, selection: Selection, wait: Wait) -> SaveFile fails Refusal {
  save_file.open(file.path(), selection, wait) catch e {
    fail match e {
      io.Error(failure) =>
        refusal(file, ["can't be checked before it's replaced: {failure.reason}"])
      NotACount(not_one) =>
        refusal(file, ["isn't a saved count, so it won't be replaced: {not_one.reason}"])
      InUse(_) => Refusal {
        problems: ["another run has {show(file.text())}, so no count was taken (see --wait)"],
        exit: :no_count,
      }
    }
  }
}

fn read_earlier(file: cli.File, servers: [Server]) -> SavedCount fails Refusal {
  claim if succeeds {
    every name, _ in result.servers {
      any server in servers { server.name == name }
    }
  }

  earlier = saved.decode(io.read(file.path())) catch e {
    fail match e {
      io.Error(failure) => refusal(file, ["can't be read: {failure.reason}"])
      NotACount(not_one) => refusal(file, ["isn't a saved count: {not_one.reason}"])
    }
  }

  left_out = earlier.servers.keys().filter(name => not servers.any(server => server.name == name))
  if left_out.is_empty() { return earlier }
  fail refusal(file, left_out.map(name => {
    "has {show(name)}, which isn't in the fleet file, so its stock can't be compared"
  }))
}

// An accepted round, and when it began.
data Taken { snapshot: Snapshot, began: Moment }

// Tries rounds until one is good. The pauses give a server that crashed time to come back.
fn take_snapshot(servers: [Server], rounds: Rounds, limits: Limits) -> Taken? {
  claim if result is some(taken) {
    every server in servers { taken.snapshot.pieces.has(server.name) }
  }

  // A good round is never passed over.
  claim round.run called
  claim if round.run returned _ { result is not none }

  // The snapshot is just what the last round gave, so nothing of a spoiled one is kept.
  claim if result is some(taken) {
    last round.run returned last_taken and identical(last_taken, taken.snapshot)
  }

  var retries = backoff.Backoff.new(max_attempts: rounds, first_delay: 1s, max_delay: 10s)
  for number in 1..=rounds {
    // A random name can't be mistaken for a round of an earlier run, or of another operator's.
    name = "{uuid.v4(Random.bytes(16))}"
    began = Clock.now()
    snapshot = round.run(servers, name, limits, is_last: number == rounds) catch spoiled {
      for problem in spoiled.problems { say("round {number}: {problems.describe(problem)}") }
      if retries.wait() { continue }
      break
    }

    return Taken { snapshot, began }
  }

  none
}

fn print_count(snapshot: Snapshot, take findings: List<Finding>, selection: Selection) -> Exit {
  proved require findings == Audit(snapshot).findings()
  proved require are_findings_of(findings, snapshot)
  claim never uses Stdout except [io.write_stdout]
  claim before io.write_stdout(bytes) {
    bytes
      == report.render(
        snapshot.round,
        snapshot.pieces.size,
        totals.add_up(snapshot),
        Audit(snapshot).findings().filter(finding => selection.shows(finding.product)),
        selection,
      ).bytes
  }

  claim io.write_stdout called and io.write_stdout.calls.size <= 1
  claim result.code
    == if io.write_stdout failed _ { 4 } else if books_balance(snapshot, selection) { 0 } else { 1 }

  findings.retain(finding => selection.shows(finding.product))

  // Any one finding shows that the books don't balance.
  prove findings.is_empty() == books_balance(snapshot, selection) by {
    prove if findings.first() is some(first) { gain_at(snapshot, first.place, first.product) != 0 }
  }

  sums = totals.add_up(snapshot)
  name_absent(sums, selection)
  text = report.render(snapshot.round, snapshot.pieces.size, sums, findings, selection)
  print(text, is_all_well: findings.is_empty())
}

fn print_changes(
  snapshot: Snapshot,
  today: SavedCount,
  earlier: SavedCount,
  selection: Selection,
) -> Exit {
  proved require today.is_of(snapshot)
  proved require every server, _ in earlier.servers { snapshot.pieces.has(server) }
  claim never uses Stdout except [io.write_stdout]

  // The totals are the snapshot's alone.
  claim before io.write_stdout(bytes) {
    bytes
      == report.render_since(
        today,
        totals.add_up(snapshot),
        earlier,
        changes.between(earlier, today).filter(change => selection.shows(change.product)),
        selection,
      ).bytes
  }

  claim io.write_stdout called and io.write_stdout.calls.size <= 1
  claim result.code
    == if io.write_stdout failed _ {
      4
    } else if is_unchanged_where(earlier, today, selection, is_shown: true) {
      0
    } else {
      1
    }

  var rows = changes.between(earlier, today)
  rows.retain(change => selection.shows(change.product))

  // Any one row shows that there's a change.
  prove rows.is_empty() == is_unchanged_where(earlier, today, selection, is_shown: true) by {
    prove if rows.first() is some(first) {
      changes.change_in(earlier, today, first.measure, first.product) != 0
    }
  }

  sums = totals.add_up(snapshot)
  name_absent(sums, selection)
  print(report.render_since(today, sums, earlier, rows, selection), rows.is_empty())
}

// A slip in spelling would otherwise look like a product with no findings.
fn name_absent(sums: Totals, selection: Selection) {
  for name in sums.absent(selection) { say("no totals for {show(name)}") }
}

fn print(text: Str, is_all_well: Bool) -> Exit {
  io.write_stdout(text) catch e {
    say("the report is incomplete: {e}")
    return :output_lost
  }

  if is_all_well { :balanced } else { :unbalanced }
}

fn not_saved(file: SaveFile, reason: Str) -> Exit {
  say("the count couldn't be saved in {show(file.path.display())}: {reason}")
  :output_lost
}

fn describe(hidden: Hidden) -> Text {
  match hidden {
    :servers(gone) =>
      "it has {gone.map(show).join(", ")}, which today's count lacks, so save without --product"
    :change => "a product that isn't shown has changed, so check without --product"
  }
}

fn run(options: Options) -> Exit {
  claim never uses Stdout except [print_count, print_changes]
  claim io.write_stdout.calls.size <= 1

  // No numbers are printed while a server of the fleet file is missing.
  claim before print_count(snapshot, _, _) {
    any read_fleet() returned servers {
      every server in servers { snapshot.pieces.has(server.name) }
    }
  }

  claim before print_count(snapshot, _, _) {
    last take_snapshot returned some(taken) and identical(taken.snapshot, snapshot)
  }

  // Nor does a saved count stand in for one.
  claim before print_changes(snapshot, _, _, _) {
    any read_fleet() returned servers {
      every server in servers { snapshot.pieces.has(server.name) }
    }
  }

  claim before print_changes(snapshot, _, _, _) {
    last take_snapshot returned some(taken) and identical(taken.snapshot, snapshot)
  }

  claim before print_changes(_, _, earlier, _) {
    last read_earlier returned count and identical(count, earlier)
  }

  // Either report is about the products that were asked for.
  claim before print_count(_, _, selection) { identical(selection, selection_of(options)) }
  claim before print_changes(_, _, _, selection) { identical(selection, selection_of(options)) }

  claim if save_file.open failed InUse {} {
    result.code == 3
      and take_snapshot never called
      and io.write_stdout never called
      and SaveFile.replace never called
  } else if read_fleet failed _ or open_to_save failed _ or read_earlier failed _ {
    result.code == 2 and take_snapshot never called and io.write_stdout never called
  } else if take_snapshot returned none {
    result.code == 3 and io.write_stdout never called
  } else if SaveFile.replace failed _ or changes.hidden returned some(_) {
    result.code == 4
  } else if options.since is none {
    print_count returned result
  } else {
    print_changes returned result
  }

  // What's saved is the accepted round, and only once a report has been written.
  claim before SaveFile.replace(_, count) {
    io.write_stdout returned _
      and last take_snapshot returned some(taken)
      and count.is_of(taken.snapshot)
  }

  // The count that's replaced never has a change or a server that the report couldn't show.
  claim before save_file.open(_, selection, wait) {
    identical(selection, selection_of(options)) and wait == options.wait
  }

  claim before SaveFile.replace(file, today) {
    if file.count is some(replaced) { hides_nothing(replaced, today, selection_of(options)) }
  }

  // Only that can hold it back.
  claim before changes.hidden(replaced, today, selection) {
    identical(selection, selection_of(options))
      and any open_to_save returned file {
        file.count is some(count) and identical(count, replaced)
      }
      and last take_snapshot returned some(taken)
      and today.is_of(taken.snapshot)
  }

  claim if options.save is not none and result.code <= 1 { SaveFile.replace returned _ }

  // A run has its turn at the file before it reads what it will compare with.
  claim before read_earlier(_, _) { options.save is none or open_to_save returned _ }

  selection = selection_of(options)

  // This waits for our turn, so it has to come before `--since` is read. It's also before the fleet
  // file, which the runtime won't read if `--save` names it.
  target = options.save.map(file => open_to_save(file, selection, options.wait)) catch e {
    return refuse(e)
  }

  servers = read_fleet() catch e {
    say("{e}")
    return :bad_input
  }

  earlier = options.since.map(file => read_earlier(file, servers)) catch e { return refuse(e) }

  limits = Limits { timeout: options.timeout, max_reply: options.max_reply }
  Taken { snapshot, began } = take_snapshot(servers, options.rounds, limits) else {
    say("no count was taken")
    return :no_count
  }

  findings = Audit(snapshot).findings()
  if target is none and earlier is none { return print_count(snapshot, findings, selection) }

  today = SavedCount(snapshot, findings, began)
  exit = match take earlier {
    some(count) => print_changes(snapshot, today, count, selection)
    none => print_count(snapshot, findings, selection)
  }

  // The file only moves on once all that it would move past has been reported.
  if exit is not :output_lost and target is some(file) {
    if file.count is some(replaced) and changes.hidden(replaced, today, selection) is some(hidden) {
      return not_saved(file, describe(hidden))
    }

    file.replace(today) catch e {
      return not_saved(
        file,
        if e.reason is :busy { "another run has it (see --wait)" } else { "{e.reason}" },
      )
    }
  }

  exit
}

fn main() -> u8 {
  // Nothing reaches standard output but one report, or the help.
  claim never uses Stdout except [run, cli.read, cli.report]
  claim io.write_stdout.calls.size <= 1
  claim cli.read<Options> failed _ or any run(_) returned exit { result == exit.code }

  claim never uses json.decode except [exact_json.decode]

  options = cli.read<Options>("stockcount") catch e { return cli.report(e) }
  run(options).code
}

import cli
import io
import json
import /share/exact_json
import ./audit { Audit }
import ./changes { hides_nothing }
import ./inputs { Refusal, open_to_save, read_earlier, read_fleet }
import ./names { show }
import ./options { Options, selection_of }
import ./outcome { Exit, say }
import ./printing { print_changes, print_count }
import ./retries { Taken, take_snapshot }
import ./save_file { InUse, SaveFile }
import ./saved { SavedCount }
import ./saving { Target }
import ./session { Limits }

fn refuse(refusal: Refusal) -> Exit {
  for problem in refusal.problems { say(problem) }
  :bad_input
}

fn give_up(in_use: InUse) -> Exit {
  say("another run has {show(in_use.name.text())}, so no count was taken (see --wait)")
  :no_count
}

fn run(options: Options) -> Exit {
  claim never uses Stdout except [print_count, print_changes]
  claim io.write_stdout.calls.size <= 1

  // No numbers are printed while a server of the fleet file is missing.
  claim before print_count(snapshot, _, _) {
    any read_fleet() returned servers {
      every server in servers { snapshot.pieces.has(server.name) }
    }
  }

  claim before print_count(snapshot, _, _) {
    last take_snapshot returned some(taken) and identical(taken.snapshot, snapshot)
  }

  // Nor does a saved count stand in for one.
  claim before print_changes(snapshot, _, _, _) {
    any read_fleet() returned servers {
      every server in servers { snapshot.pieces.has(server.name) }
    }
  }

  claim before print_changes(snapshot, _, _, _) {
    last take_snapshot returned some(taken) and identical(taken.snapshot, snapshot)
  }

  claim before print_changes(_, _, earlier, _) {
    last read_earlier returned count and identical(count, earlier)
  }

  // Either report is about the products that were asked for.
  claim before print_count(_, _, selection) { identical(selection, selection_of(options)) }
  claim before print_changes(_, _, _, selection) { identical(selection, selection_of(options)) }

  claim if save_file.open failed InUse { .. } {
    result.code == 3
      and take_snapshot never called
      and io.write_stdout never called
      and SaveFile.replace never called
  } else if read_fleet failed _ or open_to_save failed _ or read_earlier failed _ {
    result.code == 2 and take_snapshot never called and io.write_stdout never called
  } else if take_snapshot returned none {
    result.code == 3 and io.write_stdout never called
  } else if SaveFile.replace failed _ or changes.hidden returned some(_) {
    result.code == 4
  } else if options.since is none {
    print_count returned result
  } else {
    print_changes returned result
  }

  // What's saved is the accepted round, and only once a report has been written.
  claim before SaveFile.replace(_, count) {
    io.write_stdout returned _
      and last take_snapshot returned some(taken)
      and count.is_of(taken.snapshot)
  }

  // The count that's replaced never has a change or a server that the report couldn't show.
  claim before saving.open(_, selection, wait) {
    identical(selection, selection_of(options)) and wait == options.wait
  }

  claim before SaveFile.replace(_, today) {
    every save_file.open returned opened {
      if opened.count is some(replaced) { hides_nothing(replaced, today, selection_of(options)) }
    }
  }

  // Only that can hold it back.
  claim before changes.hidden(replaced, today, selection) {
    identical(selection, selection_of(options))
      and any save_file.open returned opened {
        opened.count is some(count) and identical(count, replaced)
      }
      and last take_snapshot returned some(taken)
      and today.is_of(taken.snapshot)
  }

  claim if options.save is not none and result.code <= 1 { SaveFile.replace returned _ }

  // A run has its turn at the file before it reads what it will compare with.
  claim before read_earlier(_, _) { options.save is none or open_to_save returned _ }

  selection = selection_of(options)

  // This waits for our turn, so it has to come before `--since` is read. It's also before the fleet
  // file, which the runtime won't read if `--save` names it.
  target = options.save.map(file => open_to_save(file, selection, options.wait)) catch e {
    return match e {
      Refusal(refusal) => refuse(refusal)
      InUse(in_use) => give_up(in_use)
    }
  }

  servers = read_fleet() catch e { return refuse(e) }

  earlier = options.since.map(file => read_earlier(file, servers)) catch e { return refuse(e) }

  limits = Limits { timeout: options.timeout, max_reply: options.max_reply }
  Taken { snapshot, began } = take_snapshot(servers, options.rounds, limits) else {
    say("no count was taken")
    return :no_count
  }

  findings = Audit(snapshot).findings()
  if target is none and earlier is none { return print_count(snapshot, findings, selection) }

  today = SavedCount(snapshot, findings, began)
  exit = match take earlier {
    some(count) => print_changes(snapshot, today, count, selection)
    none => print_count(snapshot, findings, selection)
  }

  // The file only moves on once all that it would move past has been reported.
  if exit is not :output_lost and target is some(file) {
    file.save(today) catch e {
      say(e.message)
      return :output_lost
    }
  }

  exit
}

fn main() -> u8 {
  // Nothing reaches standard output but one report, or the help.
  claim never uses Stdout except [run, cli.read, cli.report]
  claim io.write_stdout.calls.size <= 1
  claim cli.read<Options> failed _ or any run(_) returned exit { result == exit.code }

  claim never uses json.decode except [exact_json.decode]

  options = cli.read<Options>("stockcount") catch e { return cli.report(e) }
  run(options).code
}

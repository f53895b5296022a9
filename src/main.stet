// The steps of a run: read the files, take a snapshot, print a report and save the count.
import cli
import io
import json
import /share/exact_json
import ./audit { Audit }
import ./changes { hides_nothing }
import ./inputs { Inputs, Refusal, read_inputs }
import ./names { show }
import ./options { Options, selection_of }
import ./outcome { Exit, say }
import ./printing { print_changes, print_count }
import ./retries { Taken, take_snapshot }
import ./save_file { InUse, SaveFile }
import ./saved { SavedCount }
import ./saving { Target }
import ./session { Limits }

fn main() -> u8 {
  // Nothing reaches standard output but one report, or the help.
  claim never uses Stdout except [report_and_save, cli.read, cli.report]
  claim io.write_stdout.calls.size <= 1
  claim cli.read<Options> failed _ or any run(_) returned exit { result == exit.code }

  claim never uses SaveFile.replace except [report_and_save]
  claim never uses json.decode except [exact_json.decode]

  options = cli.read<Options>("stockcount") catch e { return cli.report(e) }
  run(options).code
}

fn run(options: Options) -> Exit {
  // The last step gets just what the first two gave, and no server of the fleet file is missing.
  claim before report_and_save(given, taken) {
    any read_inputs(asked) returned found { identical(asked, options) and identical(found, given) }
      and last take_snapshot returned some(accepted)
      and identical(accepted, taken)
      and every server in given.servers { taken.snapshot.pieces.has(server.name) }
  }

  // The count that's replaced never has a change or a server that the report couldn't show.
  claim before SaveFile.replace(_, today) {
    every save_file.open returned opened {
      if opened.count is some(replaced) { hides_nothing(replaced, today, selection_of(options)) }
    }
  }

  claim if save_file.open failed InUse { .. } {
    result.code == 3 and take_snapshot never called and has_no_output()
  } else if inputs.open_to_save failed _
      or inputs.read_fleet failed _
      or inputs.read_earlier failed _ {
    result.code == 2 and take_snapshot never called and has_no_output()
  } else if take_snapshot returned none {
    result.code == 3 and has_no_output()
  } else {
    report_and_save returned result
  }

  given = read_inputs(options) catch e {
    return match e {
      Refusal(refusal) => refuse(refusal)
      InUse(in_use) => give_up(in_use)
    }
  }

  limits = Limits { timeout: options.timeout, max_reply: options.max_reply }
  taken = take_snapshot(given.servers, options.rounds, limits) else {
    say("no count was taken")
    return :no_count
  }

  report_and_save(given, taken)
}

spec fn has_no_output() -> Bool {
  io.write_stdout never called and SaveFile.replace never called
}

fn refuse(refusal: Refusal) -> Exit {
  for problem in refusal.problems { say(problem) }
  :bad_input
}

fn give_up(in_use: InUse) -> Exit {
  say("another run has {show(in_use.name.text())}, so no count was taken (see --wait)")
  :no_count
}

// This takes its arguments, so that the snapshot and the earlier count are freed before the save.
fn report_and_save(take given: Inputs, take taken: Taken) -> Exit {
  proved require if given.earlier is some(earlier) {
    every server, _ in earlier.servers { taken.snapshot.pieces.has(server) }
  }

  // The report is of the accepted round and the chosen products, and compares only if asked to.
  claim never uses Stdout except [print_count, print_changes]
  claim before print_count(snapshot, _, selection) {
    identical((snapshot, selection), (taken.snapshot, given.selection)) and given.earlier is none
  }

  claim before print_changes(snapshot, _, earlier, selection) {
    identical((snapshot, selection), (taken.snapshot, given.selection))
      and identical(some(earlier), given.earlier)
  }

  // What's saved is the accepted round, once its report has been written.
  claim before SaveFile.replace(_, today) {
    io.write_stdout returned _ and today.is_of(taken.snapshot)
  }

  claim before Target.save(target, today) {
    identical(some(target), given.target) and today.is_of(taken.snapshot)
  }

  claim if Target.save failed _ {
    result.code == 4
  } else {
    (print_count returned result or print_changes returned result)
      and (result.code == 4 or (old given).target is none or Target.save returned _)
  }

  Inputs { selection, target, earlier, .. } = take given
  Taken { snapshot, began } = take taken
  findings = Audit(snapshot).findings()

  // This copies every server's figures, so a count that isn't compared or saved does without it.
  is_plain = earlier is none and target is none
  today = if is_plain { none } else { some(SavedCount(snapshot, findings, began)) }

  exit = match take earlier {
    some(before) if today is some(now) => print_changes(snapshot, now, before, selection)
    else => print_count(snapshot, findings, selection)
  }

  // The file only moves on once all that it would move past has been reported.
  if exit is not :output_lost and target is some(file) and today is some(count) {
    file.save(count) catch e {
      say(e.message)
      return :output_lost
    }
  }

  exit
}

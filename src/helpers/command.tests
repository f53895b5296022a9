// Ways to run the command, and to read what it printed and saved.
import file_details
import io
import server/scenarios { CommandResult, main_host, read_file, start_command }
import ../saved { SavedCount }
import ../saved_json

pub const regular_check = "fleet --since count.json --save count.json"

// Nobody reads this run's standard output.
pub fn run_unread(arguments: Str) -> CommandResult {
  process = start_command(arguments, has_piped_output: true)
  process.close_output()
  exit_code = process.wait_for_exit(10s) else panic("it's still running")
  CommandResult { exit_code, stderr: process.stderr() }
}

// The report without its first line, which names the round.
pub fn below_heading(count: CommandResult) -> Text { count.stdout.cut('\n').1 else "" }

// Checks all that follows the "Since" line. Unless `exit_code` is given, it has to be 1 if there
// are rows, and 0 if not.
pub fn expect_changes(
  count: CommandResult,
  rows: [Str],
  findings: Int,
  exit_code: Int? = none,
  header: Str = "product  units  what happened",
) {
  table = if rows.is_empty() {
    "Nothing appeared, vanished or fell."
  } else {
    "{header}\n{rows.join("\n")}"
  }

  expect count.stdout.cut_text("Z:\n\n").1 == "{table}\n\nFindings in all: {findings}\n"
  expect count.exit_code == (exit_code else Int(not rows.is_empty()))
}

// The result of a run whose rounds were all spoiled. Each line is such as "round 1: …".
pub fn no_count(lines: [Str]) -> CommandResult {
  problems = lines.map(line => "stockcount: {line}\n").join("")
  CommandResult { exit_code: 3, stderr: "{problems}stockcount: no count was taken\n" }
}

pub fn stalled(from: Str, to: Str) -> Text {
  "the link from {from} to {to} is stalled: either server may have stopped, or the link may be blocked"
}

pub fn saved_text(path: Str = "count.json") -> Text {
  read_file(path) else panic("nothing was saved")
}

pub fn saved_count(path: Str = "count.json") -> SavedCount { saved_json.decode(saved_text(path)) }

pub fn make_link(target: Path, link: Path) {
  main_host().run_function(() => {
    file_details.make_symlink(target, link) catch e { panic("{e}") }
  })
}

pub fn remove_link(link: Path) {
  main_host().run_function(() => {
    io.remove(link) catch e { panic("{e}") }
  })
}

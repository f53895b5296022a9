// Checks which file is refused when several are wrong. The `--save` file is read first, then the
// fleet file, and then the `--since` file.
import server/scenarios { CommandResult, run_command, write_file }
import ./helpers/samples { saved_sample }
import ./helpers/scripted { with_servers }

fn refused(problem: Str) -> CommandResult {
  CommandResult { exit_code: 2, stderr: "stockcount: {problem}\n" }
}

test "a bad --save file is refused before a bad fleet file" with scenarios {
  (path, reason) = each(
    ("notes.txt", "must be JSON, but has a syntax error at byte 0"),
    ("counts", "it isn't a regular file"),
  )
  fleet = each(`{}`, `{"east": "127.0.0.1:1", "west": "127.0.0.1:2"}`)
  with_servers([], () => {
    write_file("fleet", fleet)
    write_file("notes.txt", "order more tea\n")
    write_file("counts/count.json", saved_sample)
    expect run_command("fleet --rounds 1 --timeout 1s --save {path}")
      == refused("{path} isn't a saved count, so it won't be replaced: {reason}")
  })
}

test "a bad fleet file is refused before a bad --since file" with scenarios {
  with_servers([], () => {
    write_file("fleet", `{"east": "nowhere"}`)
    expect run_command("fleet --rounds 1 --timeout 1s --since absent.json")
      == refused(`"east"'s address isn't HOST:PORT`)
  })
}

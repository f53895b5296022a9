// Follows README.md's steps for retiring a server, where east has passed 3 tea to west.
import server/scenarios { host, read_file, run_command, write_file }
import ./helpers/command { regular_check }
import ./helpers/pair { set_books, with_pair }
import ./helpers/scripted { Answer, fleet_file, set_answers }

test "a dropped link shows as a finding, which a fresh save takes as known" with scenarios {
  (kept, retired, (stocked, held, sold), finding) = each(
    ("east", "west", (100, 77, 20), "3  vanished at east"),
    ("west", "east", (50, 44, 9), "3  appeared at west"),
  )
  with_pair(() => {
    set_books((100, 77, 20), (50, 44, 9), :arrived)
    expect run_command("fleet --save count.json").exit_code == 0
    expect run_command(regular_check).exit_code == 0
    last = read_file("count.json")

    host(retired).kill()
    write_file("fleet", fleet_file([kept]))
    linked = run_command("fleet --save count.json --rounds 1")
    expect linked.exit_code == 3 and linked.stderr.contains("{retired} is missing")

    without_links = """
      \{"type":"state","round":"ROUND","server":"{kept}","sent":\{},"received":\{},
      "stocked":\{"tea":{stocked}},"held":\{"tea":{held}},"sold":\{"tea":{sold}}}
      """.replace("\n", "")
    set_answers(kept, [Answer { text: "{without_links}\n" }])

    // Only `--save` alone can begin again.
    expect run_command(regular_check).exit_code == 2
    expect run_command("fleet --save count.json --product tea").exit_code == 4
    expect read_file("count.json") == last

    fresh = run_command("fleet --save count.json")
    expect fresh.exit_code == 1 and fresh.stdout.ends_with("happened\ntea          {finding}\n")

    check = run_command(regular_check)
    expect check.exit_code == 0 and check.stdout.ends_with("Findings in all: 1\n")
  })
}

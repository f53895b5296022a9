// A fleet of just west, whose replies a test writes out as JSON.
import file_details
import io
import server/scenarios { main_host, run_command }
import ./scripted { Answer, rounds_asked_at, set_answers, set_delay_at, with_servers }

pub const regular_check = "fleet --since count.json --save count.json"

// In these lines, ROUND stands for the round that west is asked for.
pub fn set_replies(lines: Str) { set_answers("west", [Answer { text: "{lines}\n" }]) }

pub fn set_figures(
  stocked: Str = `{"tea":50,"mug":10}`,
  held: Str = `{"tea":50,"mug":10}`,
  sold: Str = `{}`,
) {
  set_replies(
    `{"type":"state","round":"ROUND","server":"west","sent":{},"received":{},`
      + "\"stocked\":{stocked},\"held\":{held},\"sold\":{sold}}"
  )
}

pub fn times_asked() -> Int { rounds_asked_at("west").size }

pub fn make_link(target: Path, link: Path) {
  main_host().run_function(() => {
    file_details.make_symlink(target, link) catch e { panic("{e}") }
  })
}

pub fn remove_link(link: Path) {
  main_host().run_function(() => {
    io.remove(link) catch e { panic("{e}") }
  })
}

// West has stocked and holds 50 tea and 10 of mug, and that's saved in count.json.
pub fn with_west(scene: fn()) {
  with_servers(["west"], () => {
    set_delay_at("west", 10ms)
    set_figures()
    expect run_command("fleet --save count.json").exit_code == 0
    scene()
  })
}

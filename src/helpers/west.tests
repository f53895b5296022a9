// A fleet of just west, whose replies a test writes out as JSON.
import server/scenarios { run_command }
import ./scripted { Answer, rounds_asked_at, set_answers, set_delay_at, with_servers }

// In these lines, ROUND stands for the round that west is asked for.
pub fn set_replies(lines: Str) { set_answers("west", [Answer { text: "{lines}\n" }]) }

pub fn set_figures(
  stocked: Str = `{"tea":50,"mug":10}`,
  held: Str = `{"tea":50,"mug":10}`,
  sold: Str = `{}`,
) {
  set_replies(
    `{"type":"state","round":"ROUND","server":"west","sent":{},"received":{},`
      + "\"stocked\":{stocked},\"held\":{held},\"sold\":{sold}}"
  )
}

pub fn times_asked() -> Int { rounds_asked_at("west").size }

// West has stocked and holds 50 tea and 10 of mug, and that's saved in count.json.
pub fn with_west(scene: fn()) {
  with_servers(["west"], () => {
    set_delay_at("west", 10ms)
    set_figures()
    expect run_command("fleet --save count.json").exit_code == 0
    scene()
  })
}

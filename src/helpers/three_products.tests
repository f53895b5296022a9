// East and west, with three products. West has lost 7 tea and gained 2 teapots.
import server/scenarios { run_command }
import ./pair { Books, set_books, with_pair }

pub const east_books: Books = (100, 77, 20)

pub fn set_west(tea: Books = (50, 38, 5), mug: Books = (40, 30, 10)) {
  set_books(east_books, tea, :in_transit, [("teapot-large", (9, 11, 0)), ("mug", mug)])
}

pub fn with_shop(scene: fn()) {
  with_pair(() => {
    set_west()
    scene()
  })
}

// That count is also saved in count.json.
pub fn with_saved_shop(scene: fn()) {
  with_shop(() => {
    expect run_command("fleet --product mug --save count.json").exit_code == 0
    scene()
  })
}

// The report on mugs alone, below its first line.
pub const only_mug = """
  Showing only: mug

  product  held  sold  in transit  total  stocked
  mug        30    10           0     40       40

  No units appeared or vanished.

  """

// The rows for 2 more tea lost, and for 5 fewer of mug stocked.
pub const tea_lost = "tea          2  vanished at west"
pub const mugs_fell = "mug          5  fewer stocked at west"

// A small round that other tests start from.
import /share/protocol { Counts, Flow, LinkLog, State, Transfer }
import ../snapshot { Piece, Snapshot }

pub fn tea(units: Int) -> Counts { Map.of_pairs([("tea", units)]) }

// East was stocked with 100 tea, sold 10 and sent three transfers to west, of 20, 5 and 7. West has
// the first and sold 2 of it, and the other two are on their way. West also has 3 mugs.
pub fn sample_pieces(round: Str = "r") -> Map<Text, Piece> {
  east = State {
    round,
    server: "east",
    stocked: tea(100),
    held: tea(58),
    sold: tea(10),
    sent: Map.of_pairs([("west", Flow { last: 3, units: tea(32) })]),
    received: Map(),
  }

  west = State {
    round,
    server: "west",
    stocked: Map.of_pairs([("mug", 3)]),
    held: Map.of_pairs([("tea", 18), ("mug", 3)]),
    sold: tea(2),
    sent: Map(),
    received: Map.of_pairs([("east", Flow { last: 1, units: tea(20) })]),
  }

  log = LinkLog {
    round,
    from: "east",
    last_sent: 3,
    transfers: [
      Transfer { number: 2, product: "tea", units: 5 },
      Transfer { number: 3, product: "tea", units: 7 },
    ],
  }

  Map.of_pairs([
    ("east", Piece { state: east, logs: Map() }),
    ("west", Piece { state: west, logs: Map.of_pairs([("east", log)]) }),
  ])
}

// Assembles the sample round after a change to its pieces.
pub fn sample_with(change: fn(edit Map<Text, Piece>)) -> Snapshot {
  var pieces = sample_pieces()
  change(edit pieces)
  snapshot.assemble("r", ["east", "west"], pieces)
}

// A saved count in which west has lost 7 tea.
pub const saved_sample = """
  \{"round":"R","taken":"2027-01-09T10:00:00Z",
   "servers":\{"east":\{"stocked":\{"tea":100},"held":\{"tea":77},"sold":\{"tea":20}},
              "west":\{"stocked":\{"tea":50},"held":\{"tea":38},"sold":\{"tea":5}}},
   "in_transit":\{"tea":3},
   "findings":[\{"product":"tea","at":"west","units":-7}]}
  """

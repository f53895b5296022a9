table Symbol | text: Str {
  letter     | "a"
  cr         | "\r"
  lf         | "\n"
}

type Chunk = List<Symbol> where it.size <= 4
type Limit = Int where 0 <= it <= 3

data Outcome { lines: List<Text> = [], is_refused: Bool = false, chunks_read: Int = 0 }

fn read_all(chunks: [Text], max_bytes: Size) -> Outcome {
  var reader = Reader(), outcome = Outcome {}
  loop {
    has_line = reader.next(max_bytes, () => {
      chunk = try chunks.get(outcome.chunks_read)
      outcome.chunks_read += 1
      copy chunk.bytes
    }) catch _ {
      return Outcome { ..outcome, is_refused: true }
    }

    if not has_line { return outcome }
    outcome.lines.push(reader.line().utf8_lossy())
  }
}

// Looks at the whole stream afresh after each chunk. Its last part has no line break yet.
fn model(chunks: [Text], max_bytes: Size) -> Outcome {
  var outcome = Outcome {}
  for chunks_read in 1..=chunks.size {
    stream = chunks[..chunks_read].join("")
    parts = stream.split('\n').map(part => "{part.strip_suffix("\r") else part}")
    if parts.find_where(part => part.size > max_bytes) is some(long) {
      return Outcome { lines: parts[..long], is_refused: true, chunks_read }
    }

    outcome = Outcome { lines: parts[..parts.size - 1], chunks_read }
  }

  outcome
}

test "however a stream is cut up, its lines are read until the chunk that makes one too long" (
  drawn: List<Chunk>,
  max_bytes: Limit,
) {
  chunks = drawn.map(chunk => chunk.map(symbol => symbol.text).join(""))
  expect read_all(chunks, max_bytes) == model(chunks, max_bytes)
}

test "a line break may be cut between its CR and its LF" {
  expect read_all(["ab\r", "\ncd\n"], 2) == Outcome { lines: ["ab", "cd"], chunks_read: 2 }
  expect read_all(["ab\r", "c", "\n"], 2) == Outcome { is_refused: true, chunks_read: 2 }
}

// Splits a stream into lines, and refuses one as soon as it's too long. streams.LineReader counts
// the line break in its limit, so that can't be exact for both LF and CR LF.

pub data TooLong {}

// The current line is `buffer[from..to]`, and the next begins at `rest`.
pub type Reader { buffer: List<u8> = [], from: Size = 0, to: Size = 0, rest: Size = 0 }
  where from <= to <= rest <= buffer.size

pub fn Reader.new() -> Reader { Reader {} }

// The current line, without its line break.
pub fn Reader.line(self) -> [u8] { @buffer[@from..@to] }

// Moves to the next line. Returns false if `source` ends before that line does.
pub fn Reader.next<E>(
  edit self,
  max_bytes: Size,
  source: fn() -> List<u8>? fails E | TooLong,
) -> Bool fails E | TooLong {
  claim if succeeds and result { @line().size <= max_bytes }

  var end = @rest
  loop {
    end += @buffer[end..].find_or_end('\n')
    size = end - @rest - Int(@buffer[@rest..end].ends_with("\r"))
    if size > max_bytes { fail TooLong {} }
    if end < @buffer.size {
      (@from, @to, @rest) = (@rest, @rest + size, end + 1)
      return true
    }

    end -= @rest
    @drop_read_lines()

    // While it waits, it holds only a line within the limit, and perhaps the CR of its line break.
    prove @buffer.size <= max_bytes + 1
    @buffer.extend(source() else return false)
  }
}

fn Reader.drop_read_lines(edit self) {
  read_bytes = @rest
  (@from, @to, @rest) = (0, 0, 0)
  @buffer.remove_range(0, read_bytes)
}

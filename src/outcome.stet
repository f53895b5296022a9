// What a run gives besides its report: an exit code, and lines on standard error.
import system

pub table Exit | code: u8 {
  balanced     | 0
  unbalanced   | 1
  bad_input    | 2
  no_count     | 3
  output_lost  | 4
}

// Servers' words end up in messages, so control characters are escaped.
pub fn say(message: Str) { Log.line("stockcount: {system.unquoted_line(message)}") }

// Prints the name of a product or a server, so that a reader can tell it from any other.
import json
import unicode

// A name that could be misread as it stands is shown as a JSON string, with its invisible
// characters escaped.
pub fn show(name: Str) -> Text {
  if is_plain(name) { return name }

  var shown = ""
  for c in json.quote(name).chars {
    if is_visible(c) { shown.push_char(c) } else { shown.add(escaped(c)) }
  }

  shown
}

fn is_plain(name: Str) -> Bool {
  not name.is_empty()
    and name == name.trim()
    and not name.starts_with("\"")
    and name.chars.all(is_visible)
}

fn is_visible(c: Char) -> Bool {
  unicode.is_printable(c) and not unicode.is_default_ignorable(c)
}

// JSON writes a character above U+FFFF as a surrogate pair.
fn escaped(c: Char) -> Text {
  above = Int(c) - 0x10000
  if above < 0 { return "\\u{Int(c).hex(4)}" }
  "\\u{(0xd800 + above / 0x400).hex(4)}\\u{(0xdc00 + above % 0x400).hex(4)}"
}

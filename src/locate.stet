// Finds the value that a JSON error is about. A json.Error's own path won't do, as it cuts long
// names short, and can't give the value's neighbors.
import json

// A value, the one that holds it and the whole document, as they're written. In `path`, a list's
// item has no name.
pub data Located { path: List<Text>, value: Str, parent: Str, root: Str }

const byte_order_mark = "\u{feff}"

// Returns what `describe` does, or none if `error` isn't about a value within `max_depth`.
pub fn with_refused_value(
  source: [u8],
  error: json.Error,
  max_depth: Int,
  describe: fn(Located) -> Text?,
) -> Text? {
  offset = try error.offset

  // This puts a NaN in quotes, so that it can be found too. It also drops a byte-order mark.
  root = try json.make_strict(source, :text).into_text()
  dropped = if source.starts_with(byte_order_mark) { byte_order_mark.size } else { 0 }
  found = try find(root, offset - dropped, max_depth)
  if error.cause is not :missing { return describe(found) }

  // A member that's missing is reported at its object.
  name = error.path.cut_last('.').1 else error.path
  describe(Located { path: found.path + [name], value: "", parent: found.value, root })
}

// Finds the value that begins at this byte.
fn find(root: Str, offset: Int, max_depth: Int) -> Located? {
  var found = Located { path: [], value: root, parent: "", root }, start = 0
  while start < offset and found.path.size < max_depth {
    (name, value, within) = try part_at(found.value, offset - start)
    found = Located { path: found.path + [name], value, parent: found.value, root }
    start += within
  }

  if start == offset { found } else { none }
}

// Returns the name, the text and the start of the first member or item that ends after this byte.
fn part_at(value: Str, offset: Int) -> (Text, Str, Int)? {
  is_list = value.starts_with("[")
  var parts = json.Parts.of(value)
  loop {
    (name, part) = if is_list { ("", try parts.next_item()) } else { try parts.next_member() }
    end = value.size - parts.bytes_left()
    if end > offset { return (name, part, end - part.size) }
  }
}

// Returns none unless the object has this member, and it's a string.
pub fn member(object: Str, name: Str) -> Text? {
  var parts = json.Parts.of(object)
  loop {
    (found, value) = try parts.next_member()
    if found == name { return json.unquote(value) }
  }
}

// Says what to mend in a reply or a saved count that's refused. A json.Error's own path won't do,
// as it cuts long names short, and can't say which product a transfer or a finding is of.
import json
import ./names { show }

// Returns none unless `error` is about a product's units, or a null in place of a map or a list.
pub fn explain(source: [u8], error: json.Error) -> Text? {
  offset = try error.offset

  // This puts a NaN in quotes, so that it can be found too. It also drops a byte-order mark.
  text = try json.make_strict(source, :text).into_text()
  dropped = if source.starts_with(byte_order_mark) { byte_order_mark.size } else { 0 }

  var refused = try find(text, offset - dropped)

  // A member that's missing is reported at its object.
  if error.cause is :missing {
    refused = Located {
      path: refused.path + [error.path.cut_last('.').1 else error.path],
      parent: refused.value,
      value: "",
    }
  }

  if units_at(refused, text) is some(units) {
    if refused.value == "null" { return "{units}: is null" }
    if error.cause is :not_json { return "{units}: must be a whole number" }
    return "{units}: {error.reason}"
  }

  if refused.value != "null" or error.cause is not :invalid { return none }
  (field, empty) = try collection_at(refused, text)
  "{field}: is null, so write {empty} if it's empty"
}

const byte_order_mark = "\u{feff}"

// Names a field, with whichever of these are known.
pub fn subject(
  field: Str,
  of: Text? = none,
  within: Str? = none,
  at: Text? = none,
  from: Text? = none,
  to: Text? = none,
) -> Text {
  var words = json.quote(field)
  if of is some(product) { words.add(" of {show(product)}") }
  if within is some(outer) { words.add(" in {json.quote(outer)}") }
  if at is some(server) { words.add(" at {show(server)}") }
  if from is some(server) { words.add(" from {show(server)}") }
  if to is some(server) { words.add(" to {show(server)}") }
  words
}

// Replies and saved counts have no such field in common, so these two serve for both.
fn units_at(refused: Located, root: Str) -> Text? {
  match refused.path {
    ["stocked" | "held" | "sold" | "in_transit", product] => subject(refused.path[0], of: product)
    ["sent", to, "units", product] => subject("units", of: product, within: "sent", to: to)
    ["received", from, "units", product] =>
      subject("units", of: product, within: "received", from: from)
    ["transfers", _, "units"] => subject(
      "units",
      of: member(refused.parent, "product"),
      within: "transfers",
      from: member(root, "from"),
    )
    ["servers", server, "stocked" | "held" | "sold", product] =>
      subject(refused.path[2], of: product, at: server)
    ["findings", _, "units"] => subject(
      "units",
      of: member(refused.parent, "product"),
      within: "findings",
      at: member(refused.parent, "at"),
      from: member(refused.parent, "from"),
      to: member(refused.parent, "to"),
    )
    else => none
  }
}

// Names a map or a list, and says how an empty one is written.
fn collection_at(refused: Located, root: Str) -> (Text, Text)? {
  match refused.path {
    ["stocked" | "held" | "sold" | "sent" | "received" | "servers" | "in_transit"] =>
      (subject(refused.path[0]), `{}`)
    ["sent", to, "units"] => (subject("units", within: "sent", to: to), `{}`)
    ["received", from, "units"] => (subject("units", within: "received", from: from), `{}`)
    ["transfers"] => (subject("transfers", from: member(root, "from")), "[]")
    ["servers", server, field] => (subject(field, at: server), `{}`)
    ["findings"] => (subject("findings"), "[]")
    else => none
  }
}

// A value and the one that holds it, as they're written. In `path`, a list's item has no name.
data Located { path: List<Text>, parent: Str, value: Str }

// No units are deeper than this.
const max_depth = 4

// Finds the value that begins at this byte.
fn find(root: Str, offset: Int) -> Located? {
  var found = Located { path: [], parent: "", value: root }, start = 0
  while start < offset and found.path.size < max_depth {
    (name, value, within) = try part_at(found.value, offset - start)
    found = Located { path: found.path + [name], parent: found.value, value }
    start += within
  }

  if start == offset { found } else { none }
}

// Returns the name, the text and the start of the first member or item that ends after this byte.
fn part_at(value: Str, offset: Int) -> (Text, Str, Int)? {
  is_list = value.starts_with("[")
  var parts = json.Parts.of(value)
  loop {
    (name, part) = if is_list { ("", try parts.next_item()) } else { try parts.next_member() }
    end = value.size - parts.bytes_left()
    if end > offset { return (name, part, end - part.size) }
  }
}

fn member(object: Str, name: Str) -> Text? {
  var parts = json.Parts.of(object)
  loop {
    (found, value) = try parts.next_member()
    if found == name { return json.unquote(value) }
  }
}

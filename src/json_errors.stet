// Puts into words why a reply or a saved count is refused, so that its writer can put it right.
import json
import ./audit { Place }
import ./locate { Located, member }
import ./names { show }

// No units are deeper than this.
const max_depth = 4

// Returns none unless `error` is about a product's units, or a null in place of a map or a list.
pub fn explain(source: [u8], error: json.Error) -> Text? {
  locate.with_refused_value(source, error, max_depth, refused => {
    if units_at(refused) is some(units) {
      if refused.value == "null" { return "{units}: is null" }
      if error.cause is :not_json { return "{units}: must be a whole number" }
      return "{units}: {error.reason}"
    }

    if refused.value != "null" or error.cause is not :invalid { return none }
    collection = try collection_at(refused.path, refused.root)
    "{collection.text()}: is null, so write {collection.kind.empty} if it's empty"
  })
}

// These two name the sums that a saved count checks for itself, once its JSON has been read.
pub fn units_in_transit(product: Str) -> Text {
  Collection { name: "in_transit", kind: :units_by_product }.units_of(product)
}

pub fn units_of_finding(product: Str, place: Place) -> Text {
  whose = match place {
    :server(server) => clause("at", server)
    :link(link) => clause("from", link.from) + clause("to", link.to)
  }

  Collection { name: "findings", kind: :list_with_units, whose }.units_of(product)
}

// A map or a list. `whose` has the words that follow its name, such as " at west".
data Collection { name: Text, kind: Kind, whose: Text = "" }

table Kind         | empty: Str {
  units_by_product | `{}`
  other_map        | `{}`
  list_with_units  | "[]"  // Each item has a "product" and its "units".
}

fn Collection.text(self) -> Text { "{json.quote(@name)}{@whose}" }

// As in `"held" of tea at west`, or `"units" of tea in "findings" at west`.
fn Collection.units_of(self, product: Text?) -> Text {
  of = clause("of", product)
  if @kind is :list_with_units { return "\"units\"{of} in {@text()}" }
  "{json.quote(@name)}{of}{@whose}"
}

// A name that's absent, or isn't a string, is left out.
fn clause(word: Str, name: Text?) -> Text {
  if name is some(known) { " {word} {show(known)}" } else { "" }
}

// Replies and saved counts have no such field in common, so this serves for both. A finding says
// for itself where it is, so `item` is the one in question, if any.
fn collection_at(path: [Text], root: Str, item: Str = `{}`) -> Collection? {
  (kind, whose): (Kind, Text) = match path {
    ["stocked" | "held" | "sold" | "in_transit"] => (:units_by_product, "")
    ["sent" | "received" | "servers"] => (:other_map, "")
    ["sent", to, "units"] => (:units_by_product, ` in "sent"` + clause("to", to))
    ["received", from, "units"] => (:units_by_product, ` in "received"` + clause("from", from))
    ["servers", server, "stocked" | "held" | "sold"] => (:units_by_product, clause("at", server))
    ["servers", server, _] => (:other_map, clause("at", server))
    ["transfers"] => (:list_with_units, clause("from", member(root, "from")))
    ["findings"] => (:list_with_units, place_of(item))
    else => return none
  }

  Collection { name: path[path.size - 1], kind, whose }
}

fn place_of(finding: Str) -> Text {
  ["at", "from", "to"].map(word => clause(word, member(finding, word))).join("")
}

// Names the refused value, if it's a product's units.
fn units_at(refused: Located) -> Text? {
  Located { path, parent, root, .. } = refused
  if path is [_, _, "units"]
      and collection_at(path[..1], root, item: parent) is some(list)
      and list.kind is :list_with_units {
    return list.units_of(member(parent, "product"))
  }

  product = try path.last()
  map = try collection_at(path[..path.size - 1], root)
  if map.kind is :units_by_product { map.units_of(product) } else { none }
}

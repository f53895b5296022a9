// The products that a report is about.

// With no names, that's every product.
pub type Selection { pub readonly names: Set<Text> }

pub fn Selection.new(names: [Text]) -> Selection {
  claim every product: Text {
    result.shows(product) == (names.is_empty() or names.has(product))
  }

  Selection { names: Set.of(names) }
}

pub fn Selection.shows(self, product: Str) -> Bool { @names.is_empty() or @names.has(product) }

pub fn Selection.sorted_names(self) -> List<Text> {
  claim every name: Text { result.count_of(name) == Int(@names.has(name)) }

  @names.keys().sorted()
}

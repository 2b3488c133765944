// Terms for claims about the user's own split, and the rows that it invents.

part of normalform

// The parts have all of the record's fields and no others, and none has a field twice.
spec fn Schema.is_divided_by(self, parts: [List<Text>]) -> Bool {
  (every part in parts { are_distinct(part) and are_among(part, @fields) })
    and every name in @fields {
      any part in parts { part.has(name) }
    }
}

// For each part, one of the rows has the same values as `whole`, so rejoining them gives it.
spec fn Schema.is_pieced_together<V: Exact + Equal>(
  self,
  whole: [V],
  parts: [List<Text>],
  rows: [List<V>],
) -> Bool {
  whole.size == @fields.size and every part in parts {
    any row in rows { agree_on(@fields, row, whole, part) }
  }
}

spec fn Schema.is_invented<V: Exact + Equal>(
  self,
  whole: List<V>,
  parts: [List<Text>],
  rows: [List<V>],
) -> Bool {
  @is_pieced_together(whole, parts, rows) and not rows.has(whole)
}

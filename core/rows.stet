// Cuts rows into pieces, and finds those that break a rule. A row has one value for each field.

import ./rules { Rule }

pub fn project<V: Key + Copy>(row: [V], fields: [Size]) -> List<V> {
  fields.map(field => row[field])
}

// Keeps just these fields of each row, and then each distinct row once.
pub fn projection<V: Key + Copy + Owned>(rows: [List<V>], fields: [Size]) -> List<List<V>> {
  piece_set(rows, fields).into_list()
}

// Returns the position of a piece that none of the rows has in these fields.
pub fn find_unused<V: Key + Copy + Owned>(
  pieces: [List<V>],
  rows: [List<V>],
  fields: [Size],
) -> Int? {
  used = piece_set(rows, fields)
  pieces.find_where(piece => not used.has(piece))
}

fn piece_set<V: Key + Copy + Owned>(rows: [List<V>], fields: [Size]) -> Set<List<V>> {
  var pieces = Set<List<V>>()
  for row in rows { pieces.put(project(row, fields)) }
  pieces
}

// Pairs each row with the first one that has its values on the rule's left, if the two differ on
// its right. Listing every such pair would take quadratic space, and show no other mistakes.
pub fn conflicts<V: Key + Copy + Owned>(rows: [List<V>], rule: Rule) -> List<(Size, Size)> {
  var firsts = Map<List<V>, Size>(), pairs = List<(Size, Size)>()
  for at, row in rows {
    first = firsts.get_or_insert(project(row, rule.from), at)
    if rule.to.any(field => rows[first][field] != row[field]) { pairs.push((first, at)) }
  }

  pairs
}

// Cuts rows into pieces, and finds those that break a rule. A row has one value for each field.

import ./meaning { are_below }
import ./rules { Rule }

pub spec fn agree<V: Exact + Equal>(a: [V], b: [V], fields: [Size]) -> Bool {
  every field in fields { a.get(field) == b.get(field) }
}

pub spec fn contradict<V: Exact + Equal>(rule: Rule, a: [V], b: [V]) -> Bool {
  agree(a, b, rule.from) and not agree(a, b, rule.to)
}

pub spec fn obey<V: Exact + Equal>(rows: [List<V>], rule: Rule) -> Bool {
  every a in rows {
    every b in rows { not contradict(rule, a, b) }
  }
}

pub spec fn are_compatible<V: Exact + Equal>(rules: [Rule], a: [V], b: [V]) -> Bool {
  every rule in rules { not contradict(rule, a, b) }
}

// The piece has the row's values for these fields.
pub spec fn is_piece<V: Exact + Equal>(piece: [V], row: [V], fields: [Size]) -> Bool {
  piece.size == fields.size and every column, field in fields { row.get(field) == piece[column] }
}

pub spec fn has_piece<V: Exact + Equal>(pieces: [List<V>], row: [V], fields: [Size]) -> Bool {
  any piece in pieces { is_piece(piece, row, fields) }
}

// These are the pieces that the rows have in these fields, and no others.
pub spec fn is_projection<V: Exact + Equal>(
  pieces: [List<V>],
  rows: [List<V>],
  fields: [Size],
) -> Bool {
  (every row in rows { has_piece(pieces, row, fields) }) and are_used(pieces, rows, fields)
}

pub spec fn are_used<V: Exact + Equal>(pieces: [List<V>], rows: [List<V>], fields: [Size]) -> Bool {
  every piece in pieces {
    any row in rows { is_piece(piece, row, fields) }
  }
}

pub spec fn have_size<V: Exact>(rows: [List<V>], size: Int) -> Bool {
  every row in rows { row.size == size }
}

// There's a table for each part, and its rows have a value for each of that part's fields.
pub spec fn have_shape<V: Exact>(tables: [[List<V>]], parts: [List<Size>]) -> Bool {
  tables.size == parts.size and every at, part in parts { have_size(tables[at], part.size) }
}

pub spec fn all_differ<V: Exact + Equal>(rows: [List<V>]) -> Bool {
  every j in 0..rows.size {
    every i in 0..j { rows[i] != rows[j] }
  }
}

pub spec fn have_fields<V: Exact>(rows: [List<V>], fields: [Size]) -> Bool {
  every row in rows { are_below(fields, row.size) }
}

pub spec fn are_row_numbers(numbers: [Int], count: Int) -> Bool {
  every number in numbers { 0 <= number < count }
}

// The rows that have these numbers.
pub spec fn rows_at<V: Exact + Equal>(rows: [List<V>], numbers: [Int]) -> [List<V>] {
  numbers.map(number => rows.get(number) else [])
}

pub fn project<V: Key + Copy>(row: [V], fields: [Size]) -> List<V> {
  proved require are_below(fields, row.size)
  claim is_piece(result, row, fields)

  fields.map(field => row[field])
}

// Keeps just these fields of each row, and then each distinct row once.
pub fn projection<V: Key + Copy + Owned>(rows: [List<V>], fields: [Size]) -> List<List<V>> {
  proved require have_fields(rows, fields)
  claim is_projection(result, rows, fields) and all_differ(result)

  piece_set(rows, fields).into_list()
}

// Returns the position of a piece that none of the rows has in these fields.
pub fn find_unused<V: Key + Copy + Owned>(
  pieces: [List<V>],
  rows: [List<V>],
  fields: [Size],
) -> Int? {
  proved require have_fields(rows, fields)
  claim (result is none) == are_used(pieces, rows, fields)
  claim if result is some(at) {
    0 <= at < pieces.size and every row in rows { not is_piece(pieces[at], row, fields) }
  }

  used = piece_set(rows, fields)
  pieces.find_where(piece => not used.has(piece))
}

pub fn piece_set<V: Key + Copy + Owned>(rows: [List<V>], fields: [Size]) -> Set<List<V>> {
  proved require have_fields(rows, fields)
  claim every row in rows {
    any piece in result { is_piece(piece, row, fields) }
  }

  claim every piece: List<V> {
    result.has(piece) == any row in rows { is_piece(piece, row, fields) }
  }

  var pieces = Set<List<V>>()
  for row in rows { pieces.put(project(row, fields)) }

  // A row has only one piece in these fields.
  prove every row in rows {
    every known in pieces {
      every piece: List<V> {
        if is_piece(known, row, fields) and is_piece(piece, row, fields) { piece == known }
      }
    }
  }

  pieces
}

// Groups the rows by their values for these fields.
pub fn by_piece<V: Key + Copy + Owned>(
  rows: [List<V>],
  fields: [Size],
) -> Map<List<V>, List<List<V>>> {
  proved require have_fields(rows, fields)
  claim every piece, group in result {
    every row in group { rows.has(row) and is_piece(piece, row, fields) }
  }

  claim every row in rows {
    any _, group in result { group.has(row) }
  }

  claim if all_differ(rows) {
    every _, group in result { all_differ(group) }
  }

  // With `group_by`, the proof takes a long search, which every user would have to repeat.
  var groups = Map<List<V>, List<List<V>>>()
  for at, row in rows {
    invariant every _, group in groups {
      every each in group { rows[..at].has(each) }
    }

    groups.get_or_insert(project(row, fields), []).push(row)
  }

  groups
}

// Pairs each row with the first one that has its values on the rule's left, if the two differ on
// its right. Listing every such pair would take quadratic space, and show no other mistakes.
pub fn conflicts<V: Key + Copy + Owned>(rows: [List<V>], rule: Rule) -> List<(Size, Size)> {
  proved require have_fields(rows, rule.from) and have_fields(rows, rule.to)
  claim every pair in result {
    pair.0 < pair.1 < rows.size and contradict(rule, rows[pair.0], rows[pair.1])
  }

  claim every i, a in rows {
    every j, b in rows {
      if contradict(rule, a, b) {
        any pair in result { pair.1 == i or pair.1 == j }
      }
    }
  }

  var firsts = Map<List<V>, Size>(), pairs = List<(Size, Size)>()
  spec var keys = List<List<V>>()
  for at, row in rows {
    invariant every seen, i in firsts { i < at and is_piece(seen, rows[i], rule.from) }

    invariant keys.size == at and every i, seen in keys {
      is_piece(seen, rows[i], rule.from)
        and firsts.get(seen) is some(j)
        and j < at
        and (agree(rows[j], rows[i], rule.to) or any pair in pairs { pair.1 == i })
    }

    key = project(row, rule.from)
    spec keys = keys + [key]
    first = firsts.get_or_insert(key, at)
    if rule.to.any(field => rows[first][field] != row[field]) { pairs.push((first, at)) }
  }

  prove every i, a in rows {
    every j, b in rows {
      if agree(a, b, rule.from) { keys[i] == keys[j] }
    }
  }

  pairs
}

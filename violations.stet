// Checks rows against dependencies.

part of normalform

// A dependency, and pairs of rows that agree on its `from` but not on its `to`. Rows are counted
// from 0.
pub data Violation { dependency: Dependency, pairs: List<(Size, Size)> } where pairs.size > 0

Violation is Shown {
  fn text(self) -> Text {
    (first, second) = @pairs[0]
    others = @pairs.size - 1
    more = if others == 0 { "" } else { " (and {others.with_noun("more pair", "more pairs")})" }
    "rows {first} and {second} break {@dependency}{more}"
  }
}

// A row that doesn't have one value for each field.
pub data WrongSize { row: Size, size: Size, expected: Size }

WrongSize is Shown {
  fn text(self) -> Text {
    "row {@row} has {@size.with_noun("value", "values")}, but needs {@expected}"
  }
}

// Returns each declared dependency that the rows break. A row is reported if it contradicts the
// first row that has the same values in `from`, and is paired with that one.
pub fn Schema.violations<V: Key + Copy + Owned>(self, rows: [List<V>]) -> List<Violation>
    fails WrongSize {
  claim never panics
  claim succeeds == have_size(rows, @fields.size)
  claim if fails WrongSize(wrong) { wrong.is_true_of(rows, @fields.size) }
  claim if succeeds { result.is_empty() == @accepts(rows) }
  claim if succeeds { are_violations(@fields, @dependencies, rows, result) }

  if wrong_size(rows, @fields.size) is some(wrong) { fail wrong }
  find_violations(proof_only(@fields), @dependencies, @rules, rows)
}

// `rules` are the dependencies again, by the positions that their fields have in these rows.
fn find_violations<V: Key + Copy + Owned>(
  fields: ProofOnly<List<Text>>,
  dependencies: [Dependency],
  rules: [Rule],
  rows: [List<V>],
) -> List<Violation> {
  proved require are_distinct(fields) and are_named(fields, rules, dependencies)
  proved require have_size(rows, fields.size)
  claim result.is_empty() == are_obeyed(fields, dependencies, rows)
  claim are_violations(fields, dependencies, rows, result)

  var found = List<Violation>()
  proof named_rows_agree(fields, rules, dependencies, rows)
  for at, rule in rules {
    invariant every violation in found { violation.is_true_of(fields, dependencies, rows) }
    invariant every dependency in dependencies[..at] {
      is_reported(fields, dependency, rows, found)
    }

    pairs = conflicts(rows, rule)
    if not pairs.is_empty() {
      found.push(Violation { dependency: dependencies[at], pairs })
    }
  }

  found
}

fn wrong_size<V: Key + Copy>(rows: [List<V>], expected: Size) -> WrongSize? {
  claim (result is none) == have_size(rows, expected)
  claim if result is some(wrong) { wrong.is_true_of(rows, expected) }

  row = try rows.find_where(values => values.size != expected)
  WrongSize { row, size: rows[row].size, expected }
}

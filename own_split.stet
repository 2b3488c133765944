// Tests a split that the user proposes. It's given as `parts`, which list each record type's
// fields.

part of normalform

pub type Verdict = lossless(Decomposition) | lossy(Counterexample)

// Made-up rows that obey every dependency. Splitting and rejoining them also gives `invented`,
// which isn't one of them. The numbers only show which values in a column are the same.
pub data Counterexample { fields: List<Text>, rows: List<List<Int>>, invented: List<Int> }
  where invented.size == fields.size and rows.all(row => row.size == fields.size)

Counterexample is Shown {
  fn text(self) -> Text {
    rows = @rows.map(row => labeled(@fields, row)).join(" and ")
    "rejoining {rows} would invent {labeled(@fields, @invented)}"
  }
}

fn labeled(fields: [Text], row: [Int]) -> Text {
  require row.size == fields.size

  "({List.filled_by(fields.size, at => "{fields[at]}={row[at]}").join(", ")})"
}

// Says whether all rows that obey the dependencies would survive this split. If so, the result can
// split and rejoin them, and its types have the fields of `parts`, in the same order.
pub fn Schema.check(self, parts: [List<Text>]) -> Verdict fails FieldError {
  claim never panics
  claim succeeds == @is_divided_by(parts)
  claim if fails FieldError(problem) { problem.is_true_of_parts(@fields, parts) }
  claim if succeeds and result is :lossless(own) {
    own.schema == self and own.types.map(each => each.fields) == parts
  }

  // A dependency is only lost if no choice of the types' dependencies would keep it.
  claim if succeeds and result is :lossless(own) { own.enforces_all_it_could() }

  // The example's rows obey the dependencies, and rejoining them really gives a new row.
  claim if succeeds and result is :lossy(example) {
    example.fields == @fields
      and @accepts(example.rows)
      and @is_invented(example.invented, parts, example.rows)
  }

  placed = @part_positions(parts)
  rows = chase(@fields.size, @rules, placed)
  invented = List.filled(@fields.size, 0)
  if rows.has(invented) {
    proof zero_row_is_lossless(@fields.size, @rules, placed, rows, invented)
    kept = kept_rules(@fields.size, @rules, placed)
    own = @decomposition(placed, kept, unmet(@fields.size, kept, @rules))
    proof most_is_enforced(own)
    return :lossless(own)
  }

  var seen = Set<List<Int>>(), distinct = List<List<Int>>()
  for row in rows {
    if seen.add(row) { distinct.push(row) }
  }

  prove (every row in rows { distinct.has(row) }) and every row in distinct { rows.has(row) }
  proof named_rows_agree(@fields, @rules, @dependencies, distinct)
  prove every at, part in placed { agree(rows[at], invented, part) }
  proof named_pieces_agree(self, placed, parts, distinct, invented)

  // allow(slow-guard): it tests one size for each part.
  :lossy(Counterexample { fields: @fields, rows: distinct, invented })
}

// Splits these rows and rejoins them, and returns the rows that weren't there before. There can be
// vastly more of those than of the real ones, so it stops at `limit`. Finding none says nothing
// about other rows, for which there's `check`.
pub fn Schema.invented_rows<V: Key + Copy + Owned>(
  self,
  parts: [List<Text>],
  rows: [List<V>],
  limit: Size,
) -> List<List<V>> fails FieldError | WrongSize | Contradictions {
  claim never panics
  claim succeeds == (@is_divided_by(parts) and @accepts(rows))
  claim if fails FieldError(problem) { problem.is_true_of_parts(@fields, parts) }
  claim if fails Contradictions(found) { found.violations == @violations(rows) }
  claim if fails WrongSize(wrong) { wrong.is_true_of(rows, @fields.size) }
  claim if succeeds {
    result.size <= limit and every row in result { @is_invented(row, parts, rows) }
  }

  // It only leaves one out if it has found `limit` different ones.
  claim if succeeds { all_differ(result) }
  claim if succeeds and result.size < limit {
    every row: List<V> {
      if @is_invented(row, parts, rows) { result.has(row) }
    }
  }

  placed = @part_positions(parts)
  @refuse_contradictions(rows)
  inventions(@fields.size, @rules, placed, rows, limit)
}

fn Schema.part_positions(self, parts: [List<Text>]) -> List<List<Size>> fails FieldError {
  claim succeeds == @is_divided_by(parts)
  claim if fails FieldError(problem) { problem.is_true_of_parts(@fields, parts) }
  claim if succeeds { is_split(@fields.size, result) and result.size == parts.size }
  claim if succeeds {
    every at, part in result { is_named(@fields, part, parts[at]) }
  }

  for part in parts { refuse_repeats(part) }
  placed = parts.map(part => positions(@fields, part))
  for field, name in @fields {
    prove every at, part in parts {
      if part.has(name) { placed[at].has(field) }
    }

    if not placed.any(part => part.has(field)) { fail :left_out(name) }
  }

  placed
}

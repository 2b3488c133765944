// Why the chase ends, and why a split is lossless if one of its rows is then all 0.

part of chase

pub spec fn start_at_zero(width: Size, parts: [List<Size>], rows: [List<Int>]) -> Bool {
  rows.size == parts.size and every at, row in rows {
    row.size == width and every field, value in row {
      value >= 0 and if parts[at].has(field) { value == 0 }
    }
  }
}

// A row that a join made, and for each part, the real row that gave it that part.
spec data Joined { whole: List<Text>, sources: List<List<Text>> }

spec fn Joined.is_possible(self, width: Size, rules: [Rule], parts: [List<Size>]) -> Bool {
  @sources.size == parts.size
    and have_size(@sources, width)
    and obey_all(@sources, rules)
    and every at, part in parts { agree(@sources[at], @whole, part) }
}

// Where the chase's values are the same, so are the real ones, and 0 stands for the joined row's.
spec fn Joined.is_like(self, width: Size, rows: [List<Int>]) -> Bool {
  @sources.size == rows.size
    and have_size(rows, width)
    and have_size(@sources, width)
    and (every i in 0..rows.size {
      every field in 0..width {
        if rows[i][field] == 0 { @whole.get(field) == @sources[i][field] }
      }
    })
    and every i in 0..rows.size {
      every j in 0..rows.size {
        every field in 0..width {
          if rows[i][field] == rows[j][field] { @sources[i][field] == @sources[j][field] }
        }
      }
    }
}

// The chase has only made values the same if they're the same in every real join.
pub spec fn holds_in_every_join(
  width: Size,
  rules: [Rule],
  parts: [List<Size>],
  rows: [List<Int>],
) -> Bool {
  every joined: Joined {
    if joined.is_possible(width, rules, parts) { joined.is_like(width, rows) }
  }
}

spec fn must_agree(
  width: Size,
  rules: [Rule],
  parts: [List<Size>],
  first: Size,
  second: Size,
  fields: [Size],
) -> Bool {
  first < parts.size and second < parts.size and every joined: Joined {
    if joined.is_possible(width, rules, parts) {
      agree(joined.sources[first], joined.sources[second], fields)
    }
  }
}

spec fn is_equated(
  before: [List<Int>],
  after: [List<Int>],
  field: Size,
  first: Size,
  second: Size,
) -> Bool {
  a = before.get(first)?.get(field) else return false
  b = before.get(second)?.get(field) else return false
  after.size == before.size and every at, row in before {
    after[at].size == row.size and every each, value in row {
      after[at][each] == if each == field and value == max(a, b) { min(a, b) } else { value }
    }
  }
}

// Each change lowers a value, and none goes below 0, so the chase ends.
spec fn total(rows: [List<Int>]) -> Int {
  claim if every row in rows {
    every value in row { value >= 0 }
  } {
    result >= 0
  }

  rows.sum(row => row.sum())
}

proof fn equating_lowers_the_total(
  before: [List<Int>],
  after: [List<Int>],
  field: Size,
  first: Size,
  second: Size,
) {
  require every row in before { field < row.size }
  require is_equated(before, after, field, first, second)
    and before[first][field] != before[second][field]
  claim total(after) < total(before)

  prove every at, row in before { after[at].sum() == row.sum() - row[field] + after[at][field] }
}

proof fn equating_holds_in_every_join(
  width: Size,
  rules: [Rule],
  parts: [List<Size>],
  before: [List<Int>],
  after: [List<Int>],
  field: Size,
  first: Size,
  second: Size,
  fields: [Size],
) {
  require start_at_zero(width, parts, before) and holds_in_every_join(width, rules, parts, before)
  require must_agree(width, rules, parts, first, second, fields) and fields.has(field)
  require is_equated(before, after, field, first, second)
  claim start_at_zero(width, parts, after) and holds_in_every_join(width, rules, parts, after)
}

pub proof fn zero_row_is_lossless(
  width: Size,
  rules: [Rule],
  parts: [List<Size>],
  chased: [List<Int>],
  zeros: List<Int>,
) {
  require chased.size == parts.size
    and have_size(chased, width)
    and holds_in_every_join(width, rules, parts, chased)
  require chased.has(zeros) and every value in zeros { value == 0 }
  claim is_lossless(width, rules, parts)

  prove every rows: List<List<Text>> {
    every whole: List<Text> {
      if have_size(rows, width)
          and obey_all(rows, rules)
          and whole.size == width
          and is_pieced_from(rows, parts, whole) {
        rows.has(whole)
      }
    }
  } by {
    sources = parts.map(part => rows.first_where(row => agree(row, whole, part)) else whole)
    joined = Joined { whole, sources }
    prove every row in sources { rows.has(row) }
    prove joined.is_possible(width, rules, parts)
  }
}

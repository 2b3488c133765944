// What sifting means, for claims to use. It looks only at the rows' values, and never at their
// numbers. None of this is built.

import ./contests { clash, concur, precedes }
import ./rows { agree, all_differ, contradict }
import ./rules { Rule }
import ./rulings { Step }

pub spec fn have_same_rows<V: Exact + Equal>(these: [List<V>], those: [List<V>]) -> Bool {
  (every row in these { those.has(row) }) and every row in those { these.has(row) }
}

pub spec fn without_repeats<V: Exact + Equal>(rows: [List<V>]) -> [List<V>] {
  claim all_differ(result) and have_same_rows(result, rows)

  last = rows.last() else return []
  earlier = without_repeats(rows[..rows.size - 1])
  if earlier.has(last) { earlier } else { earlier + [last] }
}

// The rows that vote for this row's value. Those that are `left` are all different.
pub spec fn backers<V: Exact + Equal>(
  left: [List<V>],
  row: [V],
  from: [Size],
  field: Size,
) -> [List<V>] {
  claim every other in result { left.has(other) and concur(row, other, from, field) }
  claim every other in left { result.has(other) == concur(row, other, from, field) }
  claim if all_differ(left) { all_differ(result) }

  left.filter(other => concur(row, other, from, field))
}

pub spec fn beats<V: Exact + Equal>(
  step: Step,
  trusted_rows: [List<V>],
  left: [List<V>],
  winner: List<V>,
  loser: List<V>,
  from: [Size],
  field: Size,
) -> Bool {
  clash(loser, winner, from, field) and match step {
    :overruled => trusted_rows.has(winner)
    :outvoted => backers(left, winner, from, field).size > backers(left, loser, from, field).size
    :undecided => true
  }
}

pub spec fn loses<V: Exact + Equal>(
  step: Step,
  rules: [Rule],
  trusted_rows: [List<V>],
  left: [List<V>],
  row: List<V>,
) -> Bool {
  any rule in rules {
    any field in rule.to {
      any other in left {
        beats(step, trusted_rows, left, other, row, rule.from, field)
      }
    }
  }
}

pub spec fn survivors<V: Exact + Equal>(
  step: Step,
  rules: [Rule],
  trusted_rows: [List<V>],
  left: [List<V>],
) -> [List<V>] {
  claim every row in result { left.has(row) }
  claim every row in left {
    result.has(row) == not loses(step, rules, trusted_rows, left, row)
  }

  claim if all_differ(left) { all_differ(result) }

  left.filter(row => not loses(step, rules, trusted_rows, left, row))
}

// The step that sets one of the rows aside, or none if it's kept.
pub spec fn fate<V: Exact + Equal>(
  rules: [Rule],
  trusted_rows: [List<V>],
  rows: [List<V>],
  row: List<V>,
) -> Step? {
  second = survivors(:overruled, rules, trusted_rows, without_repeats(rows))
  if not second.has(row) { return :overruled }
  third = survivors(:outvoted, rules, trusted_rows, second)
  if not third.has(row) { return :outvoted }
  if not survivors(:undecided, rules, trusted_rows, third).has(row) { return :undecided }
  none
}

// The rows that are left when this step begins.
pub spec fn left_before<V: Exact + Equal>(
  step: Step,
  rules: [Rule],
  trusted_rows: [List<V>],
  rows: [List<V>],
) -> [List<V>] {
  second = survivors(:overruled, rules, trusted_rows, without_repeats(rows))
  match step {
    :overruled => without_repeats(rows)
    :outvoted => second
    :undecided => survivors(:outvoted, rules, trusted_rows, second)
  }
}

pub spec fn is_beaten<V: Exact + Equal>(
  step: Step,
  trusted_rows: [List<V>],
  left: [List<V>],
  row: List<V>,
  from: [Size],
  field: Size,
) -> Bool {
  any other in left { beats(step, trusted_rows, left, other, row, from, field) }
}

// This is the first rule and field in which the row is beaten.
pub spec fn loses_first<V: Exact + Equal>(
  step: Step,
  rules: [Rule],
  trusted_rows: [List<V>],
  left: [List<V>],
  row: List<V>,
  rule: Int,
  field: Size,
) -> Bool {
  0 <= rule < rules.size
    and rules[rule].to.has(field)
    and is_beaten(step, trusted_rows, left, row, rules[rule].from, field)
    and every at, other in rules {
      every each in other.to {
        if precedes(rules, at, each, rule, field) {
          not is_beaten(step, trusted_rows, left, row, other.from, each)
        }
      }
    }
}

// The row's value is the only one in its group that isn't beaten.
pub spec fn wins<V: Exact + Equal>(
  step: Step,
  trusted_rows: [List<V>],
  left: [List<V>],
  row: List<V>,
  from: [Size],
  field: Size,
) -> Bool {
  left.has(row) and every other in left {
    if agree(row, other, from) {
      is_beaten(step, trusted_rows, left, other, from, field) == clash(row, other, from, field)
    }
  }
}

pub proof fn same_rows_are_as_many<V: Exact + Equal>(these: [List<V>], those: [List<V>]) {
  require all_differ(these) and all_differ(those) and have_same_rows(these, those)
  claim these.size == those.size

  pigeonhole(these, row => row, those)
  pigeonhole(those, row => row, these)
}

pub proof fn same_rows_survive<V: Exact + Equal>(
  step: Step,
  rules: [Rule],
  trusted_rows: [List<V>],
  left: [List<V>],
  other_trusted_rows: [List<V>],
  other_left: [List<V>],
) {
  require all_differ(left) and all_differ(other_left)
  require have_same_rows(left, other_left) and have_same_rows(trusted_rows, other_trusted_rows)
  claim have_same_rows(
    survivors(step, rules, trusted_rows, left),
    survivors(step, rules, other_trusted_rows, other_left),
  )

  prove every rule in rules {
    every field in rule.to {
      every row in left {
        backers(left, row, rule.from, field).size == backers(other_left, row, rule.from, field).size
      }
    }
  } by {
    same_rows_are_as_many(
      backers(left, row, rule.from, field),
      backers(other_left, row, rule.from, field),
    )
  }

  prove every row in left {
    loses(step, rules, trusted_rows, left, row)
      == loses(step, rules, other_trusted_rows, other_left, row)
  }
}

// Reordering or repeating the rows, or the trusted ones, changes no row's fate.
pub proof fn same_rows_have_same_fates<V: Exact + Equal>(
  rules: [Rule],
  trusted_rows: [List<V>],
  rows: [List<V>],
  other_trusted_rows: [List<V>],
  other_rows: [List<V>],
) {
  require have_same_rows(rows, other_rows) and have_same_rows(trusted_rows, other_trusted_rows)
  claim every row in rows {
    fate(rules, trusted_rows, rows, row) == fate(rules, other_trusted_rows, other_rows, row)
  }

  (first, other_first) = (without_repeats(rows), without_repeats(other_rows))
  same_rows_survive(:overruled, rules, trusted_rows, first, other_trusted_rows, other_first)
  second = survivors(:overruled, rules, trusted_rows, first)
  other_second = survivors(:overruled, rules, other_trusted_rows, other_first)
  same_rows_survive(:outvoted, rules, trusted_rows, second, other_trusted_rows, other_second)
  third = survivors(:outvoted, rules, trusted_rows, second)
  other_third = survivors(:outvoted, rules, other_trusted_rows, other_second)
  same_rows_survive(:undecided, rules, trusted_rows, third, other_trusted_rows, other_third)
}

// Two rows that are kept don't contradict each other.
pub proof fn kept_rows_agree<V: Exact + Equal>(
  rules: [Rule],
  trusted_rows: [List<V>],
  rows: [List<V>],
  a: List<V>,
  b: List<V>,
) {
  require fate(rules, trusted_rows, rows, a) is none and fate(rules, trusted_rows, rows, b) is none
  claim every rule in rules { not contradict(rule, a, b) }
}

// The first step takes away all that contradicts a trusted row, so nothing is left to put it out.
pub proof fn trusted_row_is_kept<V: Exact + Equal>(
  rules: [Rule],
  trusted_rows: [List<V>],
  rows: [List<V>],
  row: List<V>,
) {
  require rows.has(row) and trusted_rows.has(row)
  require every rule in rules {
    every other in trusted_rows { not contradict(rule, row, other) }
  }

  claim fate(rules, trusted_rows, rows, row) is none

  first = without_repeats(rows)
  second = survivors(:overruled, rules, trusted_rows, first)
  prove second.has(row)
  prove every rule in rules {
    every field in rule.to {
      every other in second {
        not beats(:overruled, trusted_rows, first, row, other, rule.from, field)
          and not clash(row, other, rule.from, field)
      }
    }
  }
}

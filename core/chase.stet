// Tests whether a split can invent rows, by the chase.

part proofs/chase

import ./lossless { is_lossless, is_pieced_from, obey_all }
import ./meaning { are_within }
import ./rows { agree, conflicts, have_size, obey }
import ./rules { Rule, reach }

// Returns a row for each part, which has 0 in that part's fields, so that rejoining them makes a
// row that's all 0. Their other values are as different as the rules allow. So the split is
// lossless if one of them is all 0, and otherwise they show that it isn't.
pub fn chase(width: Size, rules: [Rule], parts: [List<Size>]) -> List<List<Int>> {
  proved require are_within(rules, width)
  claim result.size == parts.size and have_size(result, width) and obey_all(result, rules)
  claim start_at_zero(width, parts, result)
  claim holds_in_every_join(width, rules, parts, result)

  var rows = first_rows(width, parts)
  ordered = upstream_first(width, rules)
  loop {
    invariant start_at_zero(width, parts, rows) and holds_in_every_join(width, rules, parts, rows)
    decreases total(rows)

    spec at_first = total(rows)
    var has_changed = false
    for at, rule in ordered {
      invariant start_at_zero(width, parts, rows) and holds_in_every_join(width, rules, parts, rows)
      invariant has_changed or obey_all(rows, ordered[..at])

      // A pass that changes anything lowers the total.
      invariant 0 <= total(rows) <= at_first - Int(has_changed)

      if apply(edit rows, rule, proof_only(width), proof_only(rules), proof_only(parts)) {
        has_changed = true
      }
    }

    if not has_changed { return rows }
  }
}

// Gives each part a row with 0 in its fields, and elsewhere a number that no other row has.
fn first_rows(width: Size, parts: [List<Size>]) -> List<List<Int>> {
  claim result.size == parts.size and every at, row in result {
    row.size == width and every field, value in row {
      value == if parts[at].has(field) { 0 } else { at + 1 }
    }
  }

  List.filled_by(parts.size, at => {
    List.filled_by(width, field => if parts[at].has(field) { 0 } else { at + 1 })
  })
}

// Makes the rows that agree on a rule's left agree on its right, and returns whether any didn't.
fn apply(
  edit rows: List<List<Int>>,
  rule: Rule,
  width: ProofOnly<Size>,
  rules: ProofOnly<List<Rule>>,
  parts: ProofOnly<List<List<Size>>>,
) -> Bool {
  proved require are_within(rules, width) and rules.has(rule)
  proved require start_at_zero(width, parts, rows)
    and holds_in_every_join(width, rules, parts, rows)
  claim start_at_zero(width, parts, rows) and holds_in_every_join(width, rules, parts, rows)
  claim if result { total(rows) < total(old rows) } else { rows == old rows and obey(rows, rule) }

  pairs = conflicts(rows, rule)
  prove every pair in pairs {
    pair.0 < pair.1 < parts.size and must_agree(width, rules, parts, pair.0, pair.1, rule.to)
  }

  spec before = rows
  for done, (first, second) in pairs {
    invariant if done == 0 { rows == before } else { total(rows) < total(before) }

    for column, field in rule.to {
      invariant total(rows) < total(before)
        or (rows == before and agree(before[first], before[second], rule.to[..column]))

      spec was = rows
      equate(edit rows, field, first, second)
      proof equating_holds_in_every_join(
        width, rules, parts, was, rows, field, first, second, rule.to,
      )
    }
  }

  not pairs.is_empty()
}

// Puts each rule before those that it leads to, so that one pass follows a whole chain of them.
fn upstream_first(width: Size, rules: [Rule]) -> List<Rule> {
  proved require are_within(rules, width)
  claim (every rule in rules { result.has(rule) }) and every rule in result { rules.has(rule) }

  var ranked = rules.map(rule => (reach(width, rules, rule.from), rule))
  ranked.sort_by_int(each => -each.0)
  ranked.map(each => each.1)
}

// Makes two rows' values for a field the same, wherever they appear. The smaller one stays, so a 0
// is never replaced.
fn equate(edit rows: List<List<Int>>, field: Size, first: Size, second: Size) {
  proved require first < rows.size and second < rows.size and every row in rows { field < row.size }
  claim is_equated(old rows, rows, field, first, second)
  claim total(rows) < total(old rows)
    or (rows == old rows and rows[first][field] == rows[second][field])

  kept = min(rows[first][field], rows[second][field])
  replaced = max(rows[first][field], rows[second][field])
  if kept == replaced { return }
  for edit row in rows {
    if row[field] == replaced { row[field] = kept }
  }

  proof equating_lowers_the_total(old rows, rows, field, first, second)
}

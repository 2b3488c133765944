// What correcting means, for claims to use. Like fates.stet, it looks only at the rows' values.
// None of this is built.

part proofs/drafts

import ./compatible { are_uncontradicted }
import ./fates {
  backers, fate, have_same_rows, is_beaten, kept_rows_agree, left_before, same_rows_are_as_many,
  same_rows_have_same_fates, same_rows_survive, survivors, wins, without_repeats,
}
import ./meaning { agreement_follows, are_within, follows, max_items }
import ./rows { agree, all_differ, are_compatible }
import ./rules { Rule }
import ./rulings { Step }

// The fields that change in a row that's beaten in this one. Only a trusted rival has been checked,
// so only that gives all that `from` determines.
pub spec fn is_taken(step: Step, rules: [Rule], from: [Size], lost: Size, at: Int) -> Bool {
  // With a call such as `Size.of` here, an importer couldn't prove `must not panic`.
  if step == :overruled { 0 <= at < max_items and follows(rules, from, [at]) } else { at == lost }
}

// The row, but with its rival's values in the fields that it takes.
pub spec fn with_values_of<V: Exact + Equal>(
  row: List<V>,
  rival: [V],
  step: Step,
  rules: [Rule],
  from: [Size],
  lost: Size,
) -> List<V> {
  claim result.size == row.size and every field, value in result {
    value
      == if field < rival.size and is_taken(step, rules, from, lost, field) {
        rival[field]
      } else {
        row[field]
      }
  }

  own = row.last() else return []
  last = row.size - 1
  value = if last < rival.size and is_taken(step, rules, from, lost, last) {
    rival[last]
  } else {
    own
  }

  with_values_of(row[..last], rival, step, rules, from, lost) + [value]
}

// Any two of these rows that agree on a rule's left also agree on all that it determines.
pub spec fn speak_as_one<V: Exact + Equal>(rules: [Rule], trusted_rows: [List<V>]) -> Bool {
  every a in trusted_rows {
    every b in trusted_rows {
      every rule in rules {
        every field: Size {
          if agree(a, b, rule.from) and follows(rules, rule.from, [field]) {
            a.get(field) == b.get(field)
          }
        }
      }
    }
  }
}

// The row, but corrected by one that wins in this field of its group, if one does.
spec fn with_winner_in<V: Exact + Equal>(
  step: Step,
  rules: [Rule],
  trusted_rows: [List<V>],
  left: [List<V>],
  row: List<V>,
  from: [Size],
  field: Size,
) -> List<V>? {
  winner = try left.find_where(other => {
    agree(row, other, from)
      and wins(step, trusted_rows, left, other, from, field)
      and (step != :overruled or trusted_rows.has(other))
  })

  with_values_of(row, left[winner], step, rules, from, field)
}

// The row, but corrected by one that wins in the first field where it's beaten.
pub spec fn with_winner<V: Exact + Equal>(
  step: Step,
  rules: [Rule],
  trusted_rows: [List<V>],
  left: [List<V>],
  row: List<V>,
) -> List<V>? {
  claim if result is some(changed) { changed.size == row.size }

  // In the last step, a value that beats another is beaten by it too.
  claim if step == :undecided and left.has(row) { result is none }

  rule = rules[
    try rules.find_where(
      each => each.to.any(field => is_beaten(step, trusted_rows, left, row, each.from, field))
    )
  ]
  field = rule.to[
    try rule.to.find_where(each => is_beaten(step, trusted_rows, left, row, rule.from, each))
  ]
  with_winner_in(step, rules, trusted_rows, left, row, rule.from, field)
}

// What a row would become, if that contradicted nothing.
pub spec fn draft_of<V: Exact + Equal>(
  rules: [Rule],
  trusted_rows: [List<V>],
  rows: [List<V>],
  row: List<V>,
) -> List<V>? {
  claim if fate(rules, trusted_rows, rows, row) == Step.undecided { result is none }

  step = try fate(rules, trusted_rows, rows, row)
  with_winner(step, rules, trusted_rows, left_before(step, rules, trusted_rows, rows), row)
}

pub spec fn all_drafts<V: Exact + Equal>(
  rules: [Rule],
  trusted_rows: [List<V>],
  rows: [List<V>],
) -> [List<V>] {
  claim every changed in result {
    any row in rows { draft_of(rules, trusted_rows, rows, row) == changed }
  }

  claim every row in rows {
    if draft_of(rules, trusted_rows, rows, row) is some(changed) { result.has(changed) }
  }

  rows.filter_map(row => draft_of(rules, trusted_rows, rows, row))
}

// The rows that survive all three steps.
pub spec fn all_surviving<V: Exact + Equal>(
  rules: [Rule],
  trusted_rows: [List<V>],
  rows: [List<V>],
) -> [List<V>] {
  claim every row in result { rows.has(row) }
  claim every row in rows {
    result.has(row) == (fate(rules, trusted_rows, rows, row) is none)
  }

  rows.filter(row => fate(rules, trusted_rows, rows, row) is none)
}

pub spec fn compatible_with<V: Exact + Equal>(
  rules: [Rule],
  rows: [List<V>],
  others: [List<V>],
) -> [List<V>] {
  claim are_uncontradicted(result, rows, others, rules)

  rows.filter(row => every other in others { are_compatible(rules, row, other) })
}

// A draft fits if it contradicts no surviving row, and is safe if it also contradicts none that
// fits.
pub spec fn all_safe<V: Exact + Equal>(
  rules: [Rule],
  drafts: [List<V>],
  surviving: [List<V>],
) -> [List<V>] {
  fitting = compatible_with(rules, drafts, surviving)
  compatible_with(rules, fitting, fitting)
}

pub spec fn is_safe<V: Exact + Equal>(
  rules: [Rule],
  trusted_rows: [List<V>],
  rows: [List<V>],
  changed: List<V>,
) -> Bool {
  all_safe(rules, all_drafts(rules, trusted_rows, rows), all_surviving(rules, trusted_rows, rows))
    .has(changed)
}

// What the row is corrected to, if anything.
pub spec fn correction_of<V: Exact + Equal>(
  rules: [Rule],
  trusted_rows: [List<V>],
  rows: [List<V>],
  row: List<V>,
) -> List<V>? {
  changed = try draft_of(rules, trusted_rows, rows, row)
  if is_safe(rules, trusted_rows, rows, changed) { changed } else { none }
}

// It survives all three steps, or else it's what some row is corrected to.
pub spec fn is_kept_when_correcting<V: Exact + Equal>(
  rules: [Rule],
  trusted_rows: [List<V>],
  rows: [List<V>],
  row: List<V>,
) -> Bool {
  (rows.has(row) and fate(rules, trusted_rows, rows, row) is none)
    or any each in rows { correction_of(rules, trusted_rows, rows, each) == row }
}

pub proof fn rows_kept_when_correcting_agree<V: Exact + Equal>(
  rules: [Rule],
  trusted_rows: [List<V>],
  rows: [List<V>],
  a: List<V>,
  b: List<V>,
) {
  require is_kept_when_correcting(rules, trusted_rows, rows, a)
    and is_kept_when_correcting(rules, trusted_rows, rows, b)
  claim are_compatible(rules, a, b)

  if is_safe(rules, trusted_rows, rows, b) {
    prove are_compatible(rules, b, a)
  } else if not is_safe(rules, trusted_rows, rows, a) {
    kept_rows_agree(rules, trusted_rows, rows, a, b)
  }
}

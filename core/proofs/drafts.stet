// Why reordering or repeating rows changes no correction.

part of drafts

pub proof fn same_drafts_are_safe<V: Exact + Equal>(
  rules: [Rule],
  drafts: [List<V>],
  surviving: [List<V>],
  other_drafts: [List<V>],
  other_surviving: [List<V>],
) {
  require have_same_rows(drafts, other_drafts) and have_same_rows(surviving, other_surviving)
  claim have_same_rows(
    all_safe(rules, drafts, surviving),
    all_safe(rules, other_drafts, other_surviving),
  )

  // The same drafts fit.
  same_rows_are_compatible(rules, drafts, surviving, other_drafts, other_surviving)
  fitting = compatible_with(rules, drafts, surviving)
  other_fitting = compatible_with(rules, other_drafts, other_surviving)

  // So the same ones contradict none that fits.
  same_rows_are_compatible(rules, fitting, fitting, other_fitting, other_fitting)
}

proof fn same_rows_are_compatible<V: Exact + Equal>(
  rules: [Rule],
  rows: [List<V>],
  others: [List<V>],
  same_rows: [List<V>],
  same_others: [List<V>],
) {
  require have_same_rows(rows, same_rows) and have_same_rows(others, same_others)
  claim have_same_rows(
    compatible_with(rules, rows, others),
    compatible_with(rules, same_rows, same_others),
  )
}

proof fn same_rows_are_left<V: Exact + Equal>(
  step: Step,
  rules: [Rule],
  trusted_rows: [List<V>],
  rows: [List<V>],
  other_trusted_rows: [List<V>],
  other_rows: [List<V>],
) {
  require have_same_rows(rows, other_rows) and have_same_rows(trusted_rows, other_trusted_rows)
  claim all_differ(left_before(step, rules, trusted_rows, rows))
  claim all_differ(left_before(step, rules, other_trusted_rows, other_rows))
  claim have_same_rows(
    left_before(step, rules, trusted_rows, rows),
    left_before(step, rules, other_trusted_rows, other_rows),
  )

  (first, other_first) = (without_repeats(rows), without_repeats(other_rows))
  same_rows_survive(:overruled, rules, trusted_rows, first, other_trusted_rows, other_first)
  second = survivors(:overruled, rules, trusted_rows, first)
  other_second = survivors(:overruled, rules, other_trusted_rows, other_first)
  same_rows_survive(:outvoted, rules, trusted_rows, second, other_trusted_rows, other_second)
}

proof fn same_rows_are_beaten<V: Exact + Equal>(
  step: Step,
  trusted_rows: [List<V>],
  left: [List<V>],
  other_trusted_rows: [List<V>],
  other_left: [List<V>],
  from: [Size],
  field: Size,
) {
  require all_differ(left) and all_differ(other_left)
  require have_same_rows(left, other_left) and have_same_rows(trusted_rows, other_trusted_rows)
  claim every row in left {
    is_beaten(step, trusted_rows, left, row, from, field)
      == is_beaten(step, other_trusted_rows, other_left, row, from, field)
  }

  prove every row in left {
    backers(left, row, from, field).size == backers(other_left, row, from, field).size
  } by {
    same_rows_are_as_many(backers(left, row, from, field), backers(other_left, row, from, field))
  }
}

pub proof fn compatible_rows_speak_as_one<V: Exact + Equal>(
  width: Size,
  rules: [Rule],
  trusted_rows: [List<V>],
) {
  require are_within(rules, width) and width <= max_items
  require every a in trusted_rows {
    every b in trusted_rows { are_compatible(rules, a, b) }
  }

  claim speak_as_one(rules, trusted_rows)

  prove every a in trusted_rows {
    every b in trusted_rows {
      every rule in rules {
        every field: Size {
          if agree(a, b, rule.from) and follows(rules, rule.from, [field]) {
            a.get(field) == b.get(field)
          }
        }
      }
    }
  } by {
    agreed = range_list(0, width).map(each => a.get(each) == b.get(each))
    agreement_follows(rules, rule.from, [field], agreed)
  }
}

pub proof fn winners_give_same_values<V: Exact + Equal>(
  step: Step,
  rules: [Rule],
  trusted_rows: [List<V>],
  left: [List<V>],
  row: List<V>,
  rule: Rule,
  lost: Size,
  a: List<V>,
  b: List<V>,
) {
  require rules.has(rule) and speak_as_one(rules, trusted_rows) and agree(a, b, rule.from)
  require wins(step, trusted_rows, left, a, rule.from, lost)
    and wins(step, trusted_rows, left, b, rule.from, lost)
  require step != :overruled or (trusted_rows.has(a) and trusted_rows.has(b))
  claim with_values_of(row, a, step, rules, rule.from, lost)
    == with_values_of(row, b, step, rules, rule.from, lost)

  // Only one value can win.
  prove a.get(lost) == b.get(lost)

  // Trusted rows agree on all else that's taken.
  prove every at in 0..row.size {
    if is_taken(step, rules, rule.from, lost, at) { a.get(at) == b.get(at) }
  }
}

proof fn same_value_wins<V: Exact + Equal>(
  step: Step,
  rules: [Rule],
  trusted_rows: [List<V>],
  left: [List<V>],
  other_trusted_rows: [List<V>],
  other_left: [List<V>],
  row: List<V>,
  rule: Rule,
  field: Size,
) {
  require all_differ(left) and all_differ(other_left)
  require have_same_rows(left, other_left) and have_same_rows(trusted_rows, other_trusted_rows)
  require rules.has(rule) and speak_as_one(rules, trusted_rows)
  claim with_winner_in(step, rules, trusted_rows, left, row, rule.from, field)
    == with_winner_in(step, rules, other_trusted_rows, other_left, row, rule.from, field)

  from = rule.from
  same_rows_are_beaten(step, trusted_rows, left, other_trusted_rows, other_left, from, field)
  prove every each in left {
    wins(step, trusted_rows, left, each, from, field)
      == wins(step, other_trusted_rows, other_left, each, from, field)
  }

  prove every a in left {
    every b in left {
      if agree(a, b, from)
          and wins(step, trusted_rows, left, a, from, field)
          and wins(step, trusted_rows, left, b, from, field)
          and (step != :overruled or (trusted_rows.has(a) and trusted_rows.has(b))) {
        with_values_of(row, a, step, rules, from, field)
          == with_values_of(row, b, step, rules, from, field)
      }
    }
  } by {
    winners_give_same_values(step, rules, trusted_rows, left, row, rule, field, a, b)
  }
}

proof fn same_field_is_lost<V: Exact + Equal>(
  step: Step,
  rules: [Rule],
  trusted_rows: [List<V>],
  left: [List<V>],
  other_trusted_rows: [List<V>],
  other_left: [List<V>],
  row: List<V>,
) {
  require all_differ(left) and all_differ(other_left)
  require have_same_rows(left, other_left) and have_same_rows(trusted_rows, other_trusted_rows)
  require left.has(row) and speak_as_one(rules, trusted_rows)
  claim with_winner(step, rules, trusted_rows, left, row)
    == with_winner(step, rules, other_trusted_rows, other_left, row)

  prove every rule in rules {
    every field in rule.to {
      is_beaten(step, trusted_rows, left, row, rule.from, field)
          == is_beaten(step, other_trusted_rows, other_left, row, rule.from, field)
        and with_winner_in(step, rules, trusted_rows, left, row, rule.from, field)
          == with_winner_in(step, rules, other_trusted_rows, other_left, row, rule.from, field)
    }
  } by {
    same_rows_are_beaten(step, trusted_rows, left, other_trusted_rows, other_left, rule.from, field)
    same_value_wins(
      step, rules, trusted_rows, left, other_trusted_rows, other_left, row, rule, field,
    )
  }
}

proof fn same_rows_have_same_draft<V: Exact + Equal>(
  rules: [Rule],
  trusted_rows: [List<V>],
  rows: [List<V>],
  other_trusted_rows: [List<V>],
  other_rows: [List<V>],
  row: List<V>,
) {
  require have_same_rows(rows, other_rows) and have_same_rows(trusted_rows, other_trusted_rows)
  require rows.has(row) and speak_as_one(rules, trusted_rows)
  claim draft_of(rules, trusted_rows, rows, row)
    == draft_of(rules, other_trusted_rows, other_rows, row)

  same_rows_have_same_fates(rules, trusted_rows, rows, other_trusted_rows, other_rows)
  step = fate(rules, trusted_rows, rows, row) else return
  same_rows_are_left(step, rules, trusted_rows, rows, other_trusted_rows, other_rows)
  left = left_before(step, rules, trusted_rows, rows)
  other_left = left_before(step, rules, other_trusted_rows, other_rows)
  same_field_is_lost(step, rules, trusted_rows, left, other_trusted_rows, other_left, row)
}

pub proof fn same_rows_have_same_corrections<V: Exact + Equal>(
  rules: [Rule],
  trusted_rows: [List<V>],
  rows: [List<V>],
  other_trusted_rows: [List<V>],
  other_rows: [List<V>],
) {
  require have_same_rows(rows, other_rows) and have_same_rows(trusted_rows, other_trusted_rows)
  require speak_as_one(rules, trusted_rows)
  claim every row in rows {
    correction_of(rules, trusted_rows, rows, row)
      == correction_of(rules, other_trusted_rows, other_rows, row)
  }

  (surviving, other_surviving) =
    (all_surviving(rules, trusted_rows, rows), all_surviving(rules, other_trusted_rows, other_rows))
  prove have_same_rows(surviving, other_surviving) by {
    same_rows_have_same_fates(rules, trusted_rows, rows, other_trusted_rows, other_rows)
  }

  prove every row in rows {
    draft_of(rules, trusted_rows, rows, row) == draft_of(rules, other_trusted_rows, other_rows, row)
  } by {
    same_rows_have_same_draft(rules, trusted_rows, rows, other_trusted_rows, other_rows, row)
  }

  (drafts, other_drafts) =
    (all_drafts(rules, trusted_rows, rows), all_drafts(rules, other_trusted_rows, other_rows))
  same_drafts_are_safe(rules, drafts, surviving, other_drafts, other_surviving)
}

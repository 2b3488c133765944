// Why the rows that are corrected are those that their values call for.

part of corrections

spec fn are_unruled<V: Exact + Equal>(
  surviving: [List<V>],
  rows: [List<V>],
  rulings: [Frozen<Ruling>?],
) -> Bool {
  rows.size == rulings.size
    and (every at, row in rows {
      if rulings[at] is none { surviving.has(row) }
    })
    and every each in surviving {
      any at, row in rows { rulings[at] is none and row == each }
    }
}

// The outcome has the row's ruling, and has its draft exactly when that ruling has a winner.
spec fn is_drafted<V: Key + Copy + Owned>(
  outcome: Outcome<V>,
  row: List<V>,
  ruling: Frozen<Ruling>?,
  rows: [List<V>],
  rules: [Rule],
) -> Bool {
  match outcome {
    :kept => ruling is none
    :set_aside(own) => ruling == own and not own.has_winner
    :corrected((own, changed)) => {
      ruling == own and own.has_winner and drafted(row, own, rows, rules) == changed
    }
  }
}

spec fn are_determined(fields: [Size], width: Size, rules: [Rule], from: [Size]) -> Bool {
  are_below(fields, width)
    and every field in 0..width { fields.has(field) == follows(rules, from, [field]) }
}

// A row has only one first loss, and only one value can win there. The trusted rows that hold it
// agree on all else that the row takes.
proof fn rival_is_winner<V: Exact + Equal>(
  ruling: Ruling,
  row: List<V>,
  rows: [List<V>],
  rules: [Rule],
  trusted_rows: [List<V>],
  left: [List<V>],
) {
  require ruling.is_true_of(row, rows, rules)
    and ruling.is_grounded(row, rows, rules, trusted_rows, left)
  require speak_as_one(rules, trusted_rows)
  claim with_winner(ruling.step, rules, trusted_rows, left, row)
    == if ruling.has_winner { drafted(row, ruling, rows, rules) } else { none }

  (step, rule) = (ruling.step, rules[ruling.rule])
  prove rules.find_where(
    each => each.to.any(field => is_beaten(step, trusted_rows, left, row, each.from, field))
  ) == ruling.rule
  prove rule.to.find_where(each => is_beaten(step, trusted_rows, left, row, rule.from, each))
    == rank(rule.to, ruling.field)
  prove every winner in left {
    if agree(row, winner, rule.from)
        and wins(step, trusted_rows, left, winner, rule.from, ruling.field)
        and (step != :overruled or trusted_rows.has(winner)) {
      ruling.has_winner
        and drafted(row, ruling, rows, rules)
          == with_values_of(row, winner, step, rules, rule.from, ruling.field)
    }
  } by {
    winners_give_same_values(
      step,
      rules,
      trusted_rows,
      left,
      row,
      rule,
      ruling.field,
      winner,
      rows[ruling.rival],
    )
  }
}

proof fn ruling_gives_draft<V: Exact + Equal>(
  rows: [List<V>],
  rules: [Rule],
  trusted_rows: [List<V>],
  rulings: [Frozen<Ruling>?],
  at: Int,
) {
  require are_rulings(rulings, rows, rules, trusted_rows) and 0 <= at < rows.size
  require speak_as_one(rules, trusted_rows)
  claim if rulings[at] is some(ruling) and ruling.has_winner {
    draft_of(rules, trusted_rows, rows, rows[at]) == drafted(rows[at], ruling, rows, rules)
  } else {
    draft_of(rules, trusted_rows, rows, rows[at]) is none
  }

  if rulings[at] is some(ruling) {
    rival_is_winner(
      ruling,
      rows[at],
      rows,
      rules,
      trusted_rows,
      left_before(ruling.step, rules, trusted_rows, rows),
    )
  }
}

// A draft always differs from its row in the field that was lost, and only where it has the rival's
// value.
pub proof fn draft_differs<V: Exact + Equal>(
  row: List<V>,
  ruling: Ruling,
  rows: [List<V>],
  rules: [Rule],
  changed: List<V>,
  fields: [Size],
) {
  require ruling.is_true_of(row, rows, rules) and have_size(rows, row.size)
  require drafted(row, ruling, rows, rules) == changed and differ_in_just(row, changed, fields)
  claim fields.has(ruling.field)
  claim every field in fields {
    changed[field] == rows[ruling.rival][field]
      and follows(rules, rules[ruling.rule].from, [field])
      and (ruling.step == :overruled or field == ruling.field)
  }
}

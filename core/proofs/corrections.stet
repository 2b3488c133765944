// Why the rows that are corrected are those that their values call for.

part of corrections

// All that `find_rulings` claims.
spec fn are_rulings<V: Exact + Equal>(
  rulings: [Ruling?],
  rows: [List<V>],
  rules: [Rule],
  trusted: [List<V>],
) -> Bool {
  rulings.size == rows.size
    and are_grounded(rulings, rows, rules, trusted)
    and (every at, row in rows { rulings[at]?.step == fate(rules, trusted, rows, row) })
    and every at, row in rows {
      if rulings[at] is some(ruling) { ruling.is_true_of(row, rows, rules) }
    }
}

spec fn are_unruled<V: Exact + Equal>(
  sound: [List<V>],
  rows: [List<V>],
  rulings: [Ruling?],
) -> Bool {
  rows.size == rulings.size
    and (every at, row in rows {
      if rulings[at] is none { sound.has(row) }
    })
    and every each in sound {
      any at, row in rows { rulings[at] is none and row == each }
    }
}

spec fn have_drafts<V: Key + Copy + Owned>(rulings: [Ruling?], drafts: Map<Size, List<V>>) -> Bool {
  every at, each in rulings {
    if each is some(ruling) and ruling.has_winner { drafts.has(at) }
  }
}

// A row has only one first loss, and only one value can win there.
proof fn rival_is_winner<V: Exact + Equal>(
  ruling: Ruling,
  row: List<V>,
  rows: [List<V>],
  rules: [Rule],
  trusted: [List<V>],
  left: [List<V>],
) {
  require ruling.is_true_of(row, rows, rules)
    and ruling.is_grounded(row, rows, rules, trusted, left)
  claim with_winner(ruling.step, rules, trusted, left, row)
    == if ruling.has_winner { with_value_of(row, rows[ruling.rival], ruling.field) } else { none }

  (step, rule) = (ruling.step, rules[ruling.rule])
  prove rules.find_where(
    each => each.to.any(field => is_beaten(step, trusted, left, row, each.from, field))
  ) == ruling.rule
  prove rule.to.find_where(each => is_beaten(step, trusted, left, row, rule.from, each))
    == rank(rule.to, ruling.field)
  prove every winner in left {
    if agree(row, winner, rule.from)
        and wins(step, trusted, left, winner, rule.from, ruling.field) {
      ruling.has_winner and winner.get(ruling.field) == rows[ruling.rival].get(ruling.field)
    }
  }
}

proof fn ruling_gives_draft<V: Exact + Equal>(
  rows: [List<V>],
  rules: [Rule],
  trusted: [List<V>],
  rulings: [Ruling?],
  at: Int,
) {
  require are_rulings(rulings, rows, rules, trusted) and 0 <= at < rows.size
  claim if rulings[at] is some(ruling) and ruling.has_winner {
    draft_of(rules, trusted, rows, rows[at])
      == with_value_of(rows[at], rows[ruling.rival], ruling.field)
  } else {
    draft_of(rules, trusted, rows, rows[at]) is none
  }

  if rulings[at] is some(ruling) {
    rival_is_winner(
      ruling,
      rows[at],
      rows,
      rules,
      trusted,
      left_before(ruling.step, rules, trusted, rows),
    )
  }
}

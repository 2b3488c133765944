// Carries what core/ proves about each row's fate over to what `sift` returns.

part of normalform

// The row that has this number is kept, whether or not it's corrected.
spec fn is_kept<V: Key + Copy + Owned>(at: Int, outcomes: [Outcome<V>]) -> Bool {
  0 <= at < outcomes.size and outcomes[at] is not :set_aside(_)
}

spec fn are_kept_before<V: Key + Copy + Owned>(
  end: Int,
  kept: [List<V>],
  rows: [List<V>],
  outcomes: [Outcome<V>],
) -> Bool {
  numbers = range_list(0, end).filter(at => is_kept(at, outcomes))
  outcomes.size == rows.size and kept.size == numbers.size and every place, at in numbers {
    0 <= at < rows.size and kept[place] == (outcomes[at].corrected_row() else rows[at])
  }
}

spec fn are_entries_before<V: Key + Copy + Owned>(
  end: Int,
  entries: [SetAside],
  outcomes: [Outcome<V>],
) -> Bool {
  end <= outcomes.size
    and is_ascending(entries.map(entry => entry.row))
    and (every entry in entries {
      entry.row < end and outcomes[entry.row] is :set_aside(ruling) and ruling.step == entry.step
    })
    and every at in 0..end {
      is_kept(at, outcomes) or any entry in entries { entry.row == at }
    }
}

spec fn are_corrections_before<V: Key + Copy + Owned>(
  end: Int,
  corrections: [Correction<V>],
  outcomes: [Outcome<V>],
) -> Bool {
  end <= outcomes.size
    and (every each in corrections {
      each.row < end and outcomes[each.row] is :corrected((ruling, _)) and ruling.step == each.step
    })
    and every at in 0..end {
      outcomes[at] is not :corrected(_) or any each in corrections { each.row == at }
    }
}

// Each row is kept, set aside or corrected as its outcome says, and no other row is kept.
spec fn Sifted.reports<V: Key + Copy + Owned>(
  self,
  rows: [List<V>],
  outcomes: [Outcome<V>],
) -> Bool {
  outcomes.size == rows.size
    and are_entries_before(rows.size, @set_aside, outcomes)
    and are_corrections_before(rows.size, @corrections, outcomes)
    and (every at, row in rows {
      if is_kept(at, outcomes) { @kept.has(outcomes[at].corrected_row() else row) }
    })
    and every each in @kept {
      any at, row in rows {
        is_kept(at, outcomes) and each == (outcomes[at].corrected_row() else row)
      }
    }
}

proof fn taken_fields_are_determined(schema: Schema, ruling: Ruling, fields: [Size]) {
  require ruling.rule < schema.rules.size and are_below(fields, schema.fields.size)
  require every field in fields {
    follows(schema.rules, schema.rules[ruling.rule].from, [field])
  }

  claim every field in fields {
    entail(schema.dependencies, schema.dependencies[ruling.rule].from, [schema.fields[field]])
  } by {
    (rule, dependency) = (schema.rules[ruling.rule], schema.dependencies[ruling.rule])
    same_fields_follow(schema, rule.from, dependency.from, [field], [schema.fields[field]])
  }
}

proof fn rows_are_divided<V: Key + Copy + Owned>(
  schema: Schema,
  rows: [List<V>],
  outcomes: [Outcome<V>],
  sifted: Sifted<V>,
) {
  require are_kept_before(rows.size, sifted.kept, rows, outcomes)
  require are_entries_before(rows.size, sifted.set_aside, outcomes)
  require are_corrections_before(rows.size, sifted.corrections, outcomes)
  require every at, row in rows {
    if outcomes[at] is :corrected((_, changed)) {
      turn(sifted.corrections, schema.fields, at, row, changed)
    }
  }

  claim sifted.divides(schema.fields, rows)
  claim sifted.reports(rows, outcomes)

  numbers = range_list(0, rows.size).filter(at => is_kept(at, outcomes))
  prove numbers == range_list(0, rows.size).filter(at => not sifted.sets_aside(at))
  prove every at in 0..rows.size { numbers.has(at) == is_kept(at, outcomes) }
}

proof fn outcomes_give_fates<V: Key + Copy + Owned>(
  schema: Schema,
  rows: [List<V>],
  trusted_rows: [List<V>],
  outcomes: [Outcome<V>],
  sifted: Sifted<V>,
) {
  require sifted.reports(rows, outcomes)
  require every at, row in rows {
    outcomes[at].step() == fate(schema.rules, trusted_rows, rows, row)
  }

  claim schema.gives_fates(sifted, rows, trusted_rows)
  claim if every each in outcomes { each.corrected_row() is none } {
    sifted.corrections.is_empty() and schema.all_survive(sifted.kept, rows, trusted_rows)
  }
}

proof fn kept_rows_obey<V: Key + Copy + Owned>(
  schema: Schema,
  rows: [List<V>],
  trusted_rows: [List<V>],
  kept: [List<V>],
) {
  require have_size(rows, schema.fields.size)
  require every row in kept {
    is_kept_when_correcting(schema.rules, trusted_rows, rows, row)
  }

  claim schema.accepts(kept)

  prove every a in kept {
    every b in kept { are_compatible(schema.rules, a, b) }
  } by {
    rows_kept_when_correcting_agree(schema.rules, trusted_rows, rows, a, b)
  }

  named_rows_agree(schema.fields, schema.rules, schema.dependencies, kept)
}

proof fn trusted_rows_survive<V: Key + Copy + Owned>(
  schema: Schema,
  rows: [List<V>],
  trusted_rows: [List<V>],
) {
  require have_size(rows, schema.fields.size) and every row in trusted_rows { rows.has(row) }
  require are_obeyed(schema.fields, schema.dependencies, trusted_rows)
  claim every row in trusted_rows { fate(schema.rules, trusted_rows, rows, row) is none }

  named_rows_agree(schema.fields, schema.rules, schema.dependencies, trusted_rows)
  prove every row in trusted_rows { fate(schema.rules, trusted_rows, rows, row) is none } by {
    trusted_row_is_kept(schema.rules, trusted_rows, rows, row)
  }
}

proof fn trusted_rows_speak_as_one<V: Key + Copy + Owned>(schema: Schema, trusted_rows: [List<V>]) {
  require are_obeyed(schema.fields, schema.dependencies, trusted_rows)
  claim speak_as_one(schema.rules, trusted_rows)

  named_rows_agree(schema.fields, schema.rules, schema.dependencies, trusted_rows)
  compatible_rows_speak_as_one(schema.fields.size, schema.rules, trusted_rows)
}

// What `sift` claims about which rows go where.
spec fn Schema.sifts_to(
  self,
  sifted: Sifted<Text>,
  rows: [List<Text>],
  trusted_rows: [List<Text>],
  correct: Bool,
) -> Bool {
  sifted.is_in_order(@fields)
    and @gives_fates(sifted, rows, trusted_rows)
    and if correct {
      @corrects_all_it_can(sifted, rows, trusted_rows)
    } else {
      sifted.corrections.is_empty() and @all_survive(sifted.kept, rows, trusted_rows)
    }
}

internal proof fn same_rows_are_kept(
  schema: Schema,
  one: Sifted<Text>,
  rows: [List<Text>],
  trusted_rows: [List<Text>],
  other: Sifted<Text>,
  other_rows: [List<Text>],
  other_trusted_rows: [List<Text>],
  correct: Bool,
) {
  require are_obeyed(schema.fields, schema.dependencies, trusted_rows)
  require schema.sifts_to(one, rows, trusted_rows, correct)
  require schema.sifts_to(other, other_rows, other_trusted_rows, correct)
  claim if have_same_rows(rows, other_rows) and have_same_rows(trusted_rows, other_trusted_rows) {
    are_sifted_alike(one, rows, other, other_rows)
  }

  if have_same_rows(rows, other_rows) and have_same_rows(trusted_rows, other_trusted_rows) {
    trusted_rows_speak_as_one(schema, trusted_rows)
    same_rows_have_same_corrections(
      schema.rules, trusted_rows, rows, other_trusted_rows, other_rows,
    )
    same_rows_have_same_fates(schema.rules, trusted_rows, rows, other_trusted_rows, other_rows)
  }
}

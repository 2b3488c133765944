// Carries what core/ proves about each row's fate over to what `sift` returns.

part of normalform

spec fn is_kept<V: Key + Copy + Owned>(
  at: Int,
  found: [Ruling?],
  corrected: Map<Size, List<V>>,
) -> Bool {
  0 <= at < found.size and (found[at] is none or corrected.has(at))
}

spec fn are_kept_before<V: Key + Copy + Owned>(
  end: Int,
  kept: [List<V>],
  rows: [List<V>],
  found: [Ruling?],
  corrected: Map<Size, List<V>>,
) -> Bool {
  numbers = range_list(0, end).filter(at => is_kept(at, found, corrected))
  kept.size == numbers.size and every place, at in numbers {
    0 <= at < rows.size
      and if corrected.has(at) { corrected.get(at) == kept[place] } else { rows[at] == kept[place] }
  }
}

spec fn are_entries_before<V: Key + Copy + Owned>(
  end: Int,
  entries: [SetAside],
  found: [Ruling?],
  corrected: Map<Size, List<V>>,
) -> Bool {
  end <= found.size
    and is_ascending(entries.map(entry => entry.row))
    and (every entry in entries {
      entry.row < end and found[entry.row]?.step == entry.step and not corrected.has(entry.row)
    })
    and every at in 0..end {
      is_kept(at, found, corrected) or any entry in entries { entry.row == at }
    }
}

spec fn are_corrections_before<V: Key + Copy + Owned>(
  end: Int,
  corrections: [Correction<V>],
  found: [Ruling?],
  corrected: Map<Size, List<V>>,
) -> Bool {
  end <= found.size
    and (every each in corrections {
      each.row < end and found[each.row]?.step == each.step and corrected.has(each.row)
    })
    and every at, _ in corrected {
      at >= end or any each in corrections { each.row == at }
    }
}

// The rows that have a ruling are corrected or set aside in its step, and the others are kept.
spec fn Sifted.follows<V: Key + Copy + Owned>(
  self,
  rows: [List<V>],
  found: [Ruling?],
  corrected: Map<Size, List<V>>,
) -> Bool {
  found.size == rows.size
    and are_entries_before(rows.size, @set_aside, found, corrected)
    and are_corrections_before(rows.size, @corrections, found, corrected)
    and (every at, row in rows { found[at] is not none or @kept.has(row) })
    and (every _, changed in corrected { @kept.has(changed) })
    and every row in @kept {
      any at, each in rows {
        (each == row and found[at] is none) or corrected.get(at) == row
      }
    }
}

proof fn taken_fields_are_determined(schema: Schema, ruling: Ruling, fields: [Size]) {
  require ruling.rule < schema.rules.size and are_below(fields, schema.fields.size)
  require every field in fields {
    follows(schema.rules, schema.rules[ruling.rule].from, [field])
  }

  claim every field in fields {
    entail(schema.dependencies, schema.dependencies[ruling.rule].from, [schema.fields[field]])
  } by {
    (rule, dependency) = (schema.rules[ruling.rule], schema.dependencies[ruling.rule])
    same_fields_follow(schema, rule.from, dependency.from, [field], [schema.fields[field]])
  }
}

proof fn rows_are_divided<V: Key + Copy + Owned>(
  schema: Schema,
  rows: [List<V>],
  found: [Ruling?],
  corrected: Map<Size, List<V>>,
  sifted: Sifted<V>,
) {
  require are_drafts(corrected, rows, schema.rules, found)
  require are_kept_before(rows.size, sifted.kept, rows, found, corrected)
  require are_entries_before(rows.size, sifted.set_aside, found, corrected)
  require are_corrections_before(rows.size, sifted.corrections, found, corrected)
  require every at, changed in corrected {
    turn(sifted.corrections, schema.fields, at, rows[at], changed)
  }

  claim sifted.divides(schema.fields, rows)
  claim sifted.follows(rows, found, corrected)

  numbers = range_list(0, rows.size).filter(at => is_kept(at, found, corrected))
  prove numbers == range_list(0, rows.size).filter(at => not sifted.sets_aside(at))
  prove every at in 0..rows.size { numbers.has(at) == is_kept(at, found, corrected) }
}

proof fn rulings_give_fates<V: Key + Copy + Owned>(
  schema: Schema,
  rows: [List<V>],
  trusted_rows: [List<V>],
  found: [Ruling?],
  corrected: Map<Size, List<V>>,
  sifted: Sifted<V>,
) {
  require sifted.follows(rows, found, corrected)
  require every at, row in rows {
    found[at]?.step == fate(schema.rules, trusted_rows, rows, row)
  }

  claim schema.gives_fates(sifted, rows, trusted_rows)
  claim if corrected.is_empty() {
    sifted.corrections.is_empty() and schema.all_survive(sifted.kept, rows, trusted_rows)
  }
}

proof fn kept_rows_obey<V: Key + Copy + Owned>(
  schema: Schema,
  rows: [List<V>],
  trusted_rows: [List<V>],
  kept: [List<V>],
) {
  require have_size(rows, schema.fields.size)
  require every row in kept { is_outcome(schema.rules, trusted_rows, rows, row) }
  claim schema.accepts(kept)

  prove every a in kept {
    every b in kept { are_compatible(schema.rules, a, b) }
  } by {
    outcomes_agree(schema.rules, trusted_rows, rows, a, b)
  }

  named_rows_agree(schema.fields, schema.rules, schema.dependencies, kept)
}

proof fn trusted_rows_survive<V: Key + Copy + Owned>(
  schema: Schema,
  rows: [List<V>],
  trusted_rows: [List<V>],
) {
  require have_size(rows, schema.fields.size) and every row in trusted_rows { rows.has(row) }
  require are_obeyed(schema.fields, schema.dependencies, trusted_rows)
  claim every row in trusted_rows { fate(schema.rules, trusted_rows, rows, row) is none }

  named_rows_agree(schema.fields, schema.rules, schema.dependencies, trusted_rows)
  prove every row in trusted_rows { fate(schema.rules, trusted_rows, rows, row) is none } by {
    trusted_row_is_kept(schema.rules, trusted_rows, rows, row)
  }
}

proof fn trusted_rows_speak_as_one<V: Key + Copy + Owned>(schema: Schema, trusted_rows: [List<V>]) {
  require are_obeyed(schema.fields, schema.dependencies, trusted_rows)
  claim speak_as_one(schema.rules, trusted_rows)

  named_rows_agree(schema.fields, schema.rules, schema.dependencies, trusted_rows)
  compatible_rows_speak_as_one(schema.fields.size, schema.rules, trusted_rows)
}

// What `sift` claims about which rows go where.
spec fn Schema.sifts_to(
  self,
  sifted: Sifted<Text>,
  rows: [List<Text>],
  trusted_rows: [List<Text>],
  correct: Bool,
) -> Bool {
  sifted.is_in_order(@fields)
    and @gives_fates(sifted, rows, trusted_rows)
    and if correct {
      @corrects_all_it_can(sifted, rows, trusted_rows)
    } else {
      sifted.corrections.is_empty() and @all_survive(sifted.kept, rows, trusted_rows)
    }
}

internal proof fn same_rows_are_kept(
  schema: Schema,
  one: Sifted<Text>,
  rows: [List<Text>],
  trusted_rows: [List<Text>],
  other: Sifted<Text>,
  other_rows: [List<Text>],
  other_trusted_rows: [List<Text>],
  correct: Bool,
) {
  require are_obeyed(schema.fields, schema.dependencies, trusted_rows)
  require schema.sifts_to(one, rows, trusted_rows, correct)
  require schema.sifts_to(other, other_rows, other_trusted_rows, correct)
  claim if have_same_rows(rows, other_rows) and have_same_rows(trusted_rows, other_trusted_rows) {
    are_sifted_alike(one, rows, other, other_rows)
  }

  if have_same_rows(rows, other_rows) and have_same_rows(trusted_rows, other_trusted_rows) {
    trusted_rows_speak_as_one(schema, trusted_rows)
    same_rows_have_same_corrections(
      schema.rules, trusted_rows, rows, other_trusted_rows, other_rows,
    )
    same_rows_have_same_fates(schema.rules, trusted_rows, rows, other_trusted_rows, other_rows)
  }
}

// Carries what core/ proves about each row's fate over to what `sift` returns.

part of normalform

// The flags that are set are those at these positions.
spec fn are_flags_of(flags: [Bool], numbers: [Int]) -> Bool {
  are_row_numbers(numbers, flags.size) and every at, flag in flags { flag == numbers.has(at) }
}

// The rows that have a ruling are set aside in its step, and the others are kept.
spec fn Sifted.follows<V: Key + Copy + Owned>(self, rows: [List<V>], found: [Ruling?]) -> Bool {
  found.size == rows.size
    and (every entry in @set_aside {
      entry.row < rows.size and found[entry.row]?.step == entry.step
    })
    and (every at, row in rows { found[at] is not none or @kept.has(row) })
    and every row in @kept {
      any at, each in rows { each == row and found[at] is none }
    }
}

// The kept rows obey the dependencies, and include the trusted ones.
proof fn fates_are_safe<V: Key + Copy + Owned>(
  schema: Schema,
  rows: [List<V>],
  trusted: [List<V>],
  sifted: Sifted<V>,
) {
  require have_size(rows, schema.fields.size) and schema.gives_fates(sifted, rows, trusted)
  require are_obeyed(schema.fields, schema.dependencies, trusted)
    and every row in trusted { rows.has(row) }
  claim schema.accepts(sifted.kept)
  claim every row in trusted { sifted.kept.has(row) }

  named_rows_agree(schema.fields, schema.rules, schema.dependencies, sifted.kept)
  prove every a in sifted.kept {
    every b in sifted.kept {
      every rule in schema.rules { not contradict(rule, a, b) }
    }
  } by {
    kept_rows_agree(schema.rules, trusted, rows, a, b)
  }

  named_rows_agree(schema.fields, schema.rules, schema.dependencies, trusted)
  prove every row in trusted { fate(schema.rules, trusted, rows, row) is none } by {
    trusted_row_is_kept(schema.rules, trusted, rows, row)
  }
}

internal proof fn same_rows_are_kept(
  schema: Schema,
  one: Sifted<Text>,
  rows: [List<Text>],
  trusted: [List<Text>],
  other: Sifted<Text>,
  other_rows: [List<Text>],
  other_trusted: [List<Text>],
) {
  require schema.gives_fates(one, rows, trusted)
    and schema.gives_fates(other, other_rows, other_trusted)
  claim if have_same_rows(rows, other_rows) and have_same_rows(trusted, other_trusted) {
    have_same_rows(one.kept, other.kept)
  }

  if have_same_rows(rows, other_rows) and have_same_rows(trusted, other_trusted) {
    same_rows_have_same_fates(schema.rules, trusted, rows, other_trusted, other_rows)
  }
}

// Terms for claims about which rows are kept, set aside or corrected.

part of normalform

spec fn NoSuchRow.is_first_in(self, numbers: [Int], count: Int) -> Bool {
  numbers.first_where(number => not 0 <= number < count) == @row
}

// There's a violation, and each of its pairs is two trusted rows that really break its dependency.
spec fn Schema.are_among_trusted<V: Exact + Equal>(
  self,
  violations: [Violation],
  rows: [List<V>],
  trusted: [Int],
) -> Bool {
  violations.size > 0 and every each in violations {
    each.is_true_of(@fields, @dependencies, rows)
      and every pair in each.pairs { trusted.has(pair.0) and trusted.has(pair.1) }
  }
}

// The row really contradicts its rival, in the dependency and field that are named.
spec fn SetAside.is_true_of<V: Exact + Equal>(
  self,
  fields: [Text],
  dependencies: [Dependency],
  rows: [List<V>],
) -> Bool {
  dependencies.has(@dependency)
    and @row < rows.size
    and @rival < rows.size
    and clash_on(fields, @dependency, @field, rows[@row], rows[@rival])
}

internal spec fn Sifted.sets_aside<V: Key + Copy + Owned>(self, row: Int) -> Bool {
  any entry in @set_aside { entry.row == row }
}

// The row had the old value, and really contradicted a rival that has the new one. The dependency's
// left determines the field, and unless the row was overruled, the field is on its right.
spec fn Correction.is_true_of<V: Key + Copy + Owned>(
  self,
  fields: [Text],
  dependencies: [Dependency],
  rows: [List<V>],
) -> Bool {
  dependencies.has(@dependency.value)
    and @row < rows.size
    and @rival < rows.size
    and violate(fields, @dependency.value, rows[@row], rows[@rival])
    and fields.has(@field)
    and entail(dependencies, @dependency.from, [@field])
    and (@step == :overruled or @dependency.to.has(@field))
    and @old_value != @new_value
    and has_value(fields, rows[@row], @field, @old_value)
    and has_value(fields, rows[@rival], @field, @new_value)
}

// `changed` has the new value of each correction for the row of this number, and the row's own in
// all the other fields.
spec fn turn<V: Key + Copy + Owned>(
  corrections: [Correction<V>],
  fields: [Text],
  number: Int,
  row: [V],
  changed: [V],
) -> Bool {
  changed.size == row.size == fields.size
    and (every each in corrections {
      if each.row == number { has_value(fields, changed, each.field, each.new_value) }
    })
    and every at, name in fields {
      changed[at] == row[at]
        or any each in corrections { each.row == number and each.field == name }
    }
}

internal spec fn Sifted.corrects<V: Key + Copy + Owned>(self, row: Int) -> Bool {
  any each in @corrections { each.row == row }
}

// Corrections come by row, and then by field. Only an overruled row has several, and they all name
// the same dependency and rival.
spec fn Correction.precedes<V: Key + Copy + Owned>(
  self,
  later: Correction<V>,
  fields: [Text],
) -> Bool {
  if @row != later.row { return @row < later.row }
  @step == :overruled
    and @dependency.value == later.dependency.value
    and @rival == later.rival
    and any at, name in fields { name == later.field and fields[..at].has(@field) }
}

spec fn come_in_order<V: Key + Copy + Owned>(fields: [Text], corrections: [Correction<V>]) -> Bool {
  every j in 0..corrections.size {
    every i in 0..j { corrections[i].precedes(corrections[j], fields) }
  }
}

// No row has two entries, or an entry and a correction, and both lists are in order.
spec fn Sifted.is_in_order<V: Key + Copy + Owned>(self, fields: [Text]) -> Bool {
  is_ascending(@set_aside.map(entry => entry.row))
    and come_in_order(fields, @corrections)
    and every each in @corrections { not @sets_aside(each.row) }
}

// The kept rows are those that have no entry, in their order. Each is changed just as its
// corrections say, or else not at all.
spec fn Sifted.divides<V: Key + Copy + Owned>(self, fields: [Text], rows: [List<V>]) -> Bool {
  numbers = range_list(0, rows.size).filter(at => not @sets_aside(at))
  @kept.size == numbers.size and every place, at in numbers {
    rows.get(at) is some(row)
      and if @corrects(at) {
        turn(@corrections, fields, at, row, @kept[place])
      } else {
        @kept[place] == row
      }
  }
}

// A row is kept as it is if it survives all three steps, as core/fates.stet defines them. Otherwise
// it has an entry or a correction, which names the step that put it out.
spec fn Schema.gives_fates<V: Key + Copy + Owned>(
  self,
  sifted: Sifted<V>,
  rows: [List<V>],
  trusted_rows: [List<V>],
) -> Bool {
  (every at, row in rows {
    if fate(@rules, trusted_rows, rows, row) is none {
      sifted.kept.has(row)
    } else {
      sifted.sets_aside(at) or sifted.corrects(at)
    }
  })
    and (every entry in sifted.set_aside {
      entry.row < rows.size and fate(@rules, trusted_rows, rows, rows[entry.row]) == entry.step
    })
    and every each in sifted.corrections {
      each.row < rows.size and fate(@rules, trusted_rows, rows, rows[each.row]) == each.step
    }
}

// Each of the kept rows is one of those that survive all three steps.
spec fn Schema.all_survive<V: Exact + Equal>(
  self,
  kept: [List<V>],
  rows: [List<V>],
  trusted_rows: [List<V>],
) -> Bool {
  every row in kept {
    rows.has(row) and fate(@rules, trusted_rows, rows, row) is none
  }
}

// Just the rows that core/drafts.stet calls for are corrected and kept, and none was undecided.
spec fn Schema.corrects_all_it_can<V: Key + Copy + Owned>(
  self,
  sifted: Sifted<V>,
  rows: [List<V>],
  trusted_rows: [List<V>],
) -> Bool {
  (every row in sifted.kept { is_kept_when_correcting(@rules, trusted_rows, rows, row) })
    and (every at, row in rows {
      match correction_of(@rules, trusted_rows, rows, row) {
        some(changed) => sifted.corrects(at) and sifted.kept.has(changed)
        none => not sifted.corrects(at)
      }
    })
    and every each in sifted.corrections { each.step != :undecided }
}

// The same rows are set aside, and the kept ones have the same values.
internal spec fn are_sifted_alike(
  one: Sifted<Text>,
  rows: [List<Text>],
  other: Sifted<Text>,
  other_rows: [List<Text>],
) -> Bool {
  have_same_rows(one.kept, other.kept) and every i, a in rows {
    every j, b in other_rows {
      if a == b { one.sets_aside(i) == other.sets_aside(j) }
    }
  }
}

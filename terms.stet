// The terms that the package's claims use, in the user's own field names. None of this is built.

part of normalform

spec fn are_among(names: [Text], others: [Text]) -> Bool {
  every name in names { others.has(name) }
}

spec fn are_distinct(names: [Text]) -> Bool {
  every j in 0..names.size {
    every i in 0..j { names[i] != names[j] }
  }
}

spec fn is_repeated(name: Text, names: [Text]) -> Bool {
  any j, later in names { later == name and names[..j].has(name) }
}

// The problem names one of `names` that isn't a field.
spec fn FieldError.is_unknown_in(self, names: [Text], fields: [Text]) -> Bool {
  self is :unknown(name) and names.has(name) and not fields.has(name)
}

spec fn FieldError.is_true_of_schema(self, fields: [Text], dependencies: [Dependency]) -> Bool {
  match self {
    :no_fields => fields.is_empty()
    :repeated(name) => is_repeated(name, fields)
    :unknown(_) => any each in dependencies {
      @is_unknown_in(each.from, fields) or @is_unknown_in(each.to, fields)
    }
    :left_out(_) => false
  }
}

spec fn FieldError.is_true_of_parts(self, fields: [Text], parts: [List<Text>]) -> Bool {
  match self {
    :no_fields => false
    :repeated(name) => any part in parts { is_repeated(name, part) }
    :unknown(_) => any part in parts { @is_unknown_in(part, fields) }
    :left_out(name) => fields.has(name) and every part in parts { not part.has(name) }
  }
}

// Two rows can agree on just the `agreed` fields, without breaking one of these dependencies.
spec fn permit(dependencies: [Dependency], agreed: [Text]) -> Bool {
  every dependency in dependencies {
    if are_among(dependency.from, agreed) { are_among(dependency.to, agreed) }
  }
}

// Any two rows that obey the dependencies and agree on `from` also agree on `to`.
spec fn entail(dependencies: [Dependency], from: [Text], to: [Text]) -> Bool {
  every agreed: List<Text> {
    if permit(dependencies, agreed) and are_among(from, agreed) { are_among(to, agreed) }
  }
}

// The dependencies would say the same without this name on the right of the one at `at`.
spec fn is_spare(dependencies: [Dependency], at: Int, name: Text) -> Bool {
  every agreed: List<Text> {
    if permit_except(dependencies, at, name, agreed) { permit(dependencies, agreed) }
  }
}

spec fn permit_except(dependencies: [Dependency], at: Int, left_out: Text, agreed: [Text]) -> Bool {
  every i, dependency in dependencies {
    if are_among(dependency.from, agreed) {
      every name in dependency.to { agreed.has(name) or (i == at and name == left_out) }
    }
  }
}

// It takes every one of the fields in `from` to determine this one.
spec fn takes_all(dependencies: [Dependency], from: [Text], name: Text) -> Bool {
  every each in from {
    not entail(dependencies, from.filter(other => other != each), [name])
  }
}

// Each field on the right of one of these is needed, and takes all of the fields on its left.
spec fn Schema.has_none_to_spare(self, kept: [Dependency]) -> Bool {
  every at, each in kept {
    every name in each.to {
      takes_all(@dependencies, each.from, name) and not is_spare(kept, at, name)
    }
  }
}

// The key is among these fields and determines them all, but wouldn't without any one of its own.
spec fn Schema.is_key_of(self, key: [Text], names: [Text]) -> Bool {
  are_among(key, names) and entail(@dependencies, key, names) and every name in key {
    not entail(@dependencies, key.filter(other => other != name), names)
  }
}

spec fn Schema.is_in_key_of(self, name: Text, names: [Text]) -> Bool {
  any key: List<Text> { key.has(name) and @is_key_of(key, names) }
}

// Each of these fields is in one of their keys, or else any others that determine it determine all.
spec fn Schema.has_third_normal_form(self, names: [Text]) -> Bool {
  every name in names {
    @is_in_key_of(name, names) or every from: List<Text> {
      if are_among(from, names) and not from.has(name) and entail(@dependencies, from, [name]) {
        entail(@dependencies, from, names)
      }
    }
  }
}

spec fn all_permit(types: [RecordType], agreed: [Text]) -> Bool {
  every each in types { permit(each.dependencies, agreed) }
}

// The dependency follows from those of all the types together.
spec fn enforce(types: [RecordType], from: [Text], to: [Text]) -> Bool {
  every agreed: List<Text> {
    if all_permit(types, agreed) and are_among(from, agreed) { are_among(to, agreed) }
  }
}

// Two rows can agree on just the `agreed` fields, without breaking any dependency that follows from
// the declared ones and names only this part's fields.
spec fn Schema.permits_in(self, part: [Text], agreed: [Text]) -> Bool {
  every name in part {
    if entail(@dependencies, part.filter(each => agreed.has(each)), [name]) { agreed.has(name) }
  }
}

// The types would enforce this, if each had all the dependencies that hold among its fields.
spec fn Decomposition.could_enforce(self, from: [Text], name: Text) -> Bool {
  every agreed: List<Text> {
    if are_among(from, agreed)
        and every each in @types { @schema.permits_in(each.fields, agreed) } {
      agreed.has(name)
    }
  }
}

spec fn Decomposition.enforces_all_it_could(self) -> Bool {
  every declared in @schema.dependencies {
    every name in declared.to {
      if @could_enforce(declared.from, name) { enforce(@types, declared.from, [name]) }
    }
  }
}

// `lost` is the declared dependency, with just the fields of its `to` that the types don't enforce.
spec fn is_lost_part_of(types: [RecordType], lost: Dependency, declared: Dependency) -> Bool {
  lost.from == declared.from and are_among(lost.to, declared.to) and every name in declared.to {
    lost.to.has(name) == not enforce(types, declared.from, [name])
  }
}

// The two rows have the same values for these names. A row has its values in the order of `fields`.
spec fn agree_on<V: Exact + Equal>(fields: [Text], a: [V], b: [V], names: [Text]) -> Bool {
  every at, name in fields {
    if names.has(name) { a.get(at) == b.get(at) }
  }
}

spec fn violate<V: Exact + Equal>(fields: [Text], dependency: Dependency, a: [V], b: [V]) -> Bool {
  agree_on(fields, a, b, dependency.from) and not agree_on(fields, a, b, dependency.to)
}

// No two rows break one of these dependencies.
spec fn are_obeyed<V: Exact + Equal>(
  fields: [Text],
  dependencies: [Dependency],
  rows: [List<V>],
) -> Bool {
  every dependency in dependencies {
    every a in rows {
      every b in rows { not violate(fields, dependency, a, b) }
    }
  }
}

// Each row has a value for every field, and no two rows break a declared dependency.
pub spec fn Schema.accepts<V: Exact + Equal>(self, rows: [List<V>]) -> Bool {
  have_size(rows, @fields.size) and are_obeyed(@fields, @dependencies, rows)
}

spec fn WrongSize.is_true_of<V: Exact>(self, rows: [List<V>], width: Int) -> Bool {
  @row < rows.size and @size == rows[@row].size and @expected == width and @size != width
}

// Each pair that's reported really breaks one of the dependencies. Of any two rows that break one,
// at least one is reported for it.
spec fn are_violations<V: Exact + Equal>(
  fields: [Text],
  dependencies: [Dependency],
  rows: [List<V>],
  violations: [Violation],
) -> Bool {
  (every violation in violations { violation.is_true_of(fields, dependencies, rows) })
    and every dependency in dependencies { is_reported(fields, dependency, rows, violations) }
}

spec fn Violation.is_true_of<V: Exact + Equal>(
  self,
  fields: [Text],
  dependencies: [Dependency],
  rows: [List<V>],
) -> Bool {
  dependencies.has(@dependency) and every pair in @pairs {
    pair.0 < pair.1 < rows.size and violate(fields, @dependency, rows[pair.0], rows[pair.1])
  }
}

spec fn is_reported<V: Exact + Equal>(
  fields: [Text],
  dependency: Dependency,
  rows: [List<V>],
  violations: [Violation],
) -> Bool {
  every i, a in rows {
    every j, b in rows {
      if violate(fields, dependency, a, b) {
        any violation in violations {
          violation.dependency == dependency
            and any pair in violation.pairs { pair.1 == i or pair.1 == j }
        }
      }
    }
  }
}

// The row has this value in the field of this name.
spec fn has_value<V: Exact + Equal>(fields: [Text], row: [V], name: Text, value: V) -> Bool {
  every at, each in fields {
    if each == name { row.get(at) == value }
  }
}

spec fn has_values<V: Exact + Equal>(fields: [Text], row: [V], names: [Text], values: [V]) -> Bool {
  names.size == values.size and every at, name in names { has_value(fields, row, name, values[at]) }
}

// The rows agree on the dependency's `from`, but differ in this field of its `to`.
spec fn clash_on<V: Exact + Equal>(
  fields: [Text],
  dependency: Dependency,
  name: Text,
  a: [V],
  b: [V],
) -> Bool {
  dependency.to.has(name)
    and agree_on(fields, a, b, dependency.from)
    and not agree_on(fields, a, b, [name])
}

// Counts the rows with these numbers that don't repeat an earlier row.
spec fn count_different<V: Exact + Equal>(rows: [List<V>], numbers: [Size]) -> Int {
  numbers.count(at => at < rows.size and not rows[..at].has(rows[at]))
}

// It lists just the rows that have the shared values and its own, and each different one votes.
spec fn Candidate.is_true_of<V: Key + Copy + Owned>(
  self,
  fields: [Text],
  from: [Text],
  shared: [V],
  name: Text,
  rows: [List<V>],
) -> Bool {
  @rows.size > 0
    and is_ascending(@rows)
    and are_below(@rows, rows.size)
    and @votes == count_different(rows, @rows)
    and every at, row in rows {
      @rows.has(at)
        == (has_values(fields, row, from, shared) and has_value(fields, row, name, @value))
    }
}

spec fn Dispute.lists<V: Key + Copy + Owned>(self, row: Int) -> Bool {
  any each in @candidates { each.rows.has(row) }
}

// It lists a whole group of rows, under two or more different values that come by most votes.
spec fn Dispute.is_true_of<V: Key + Copy + Owned>(
  self,
  fields: [Text],
  dependencies: [Dependency],
  rows: [List<V>],
) -> Bool {
  dependencies.has(@dependency.value)
    and @dependency.to.has(@field)
    and @candidates.size > 1
    and (every each in @candidates {
      each.is_true_of(fields, @dependency.from, @shared, @field, rows)
    })
    and (every j, later in @candidates {
      every earlier in @candidates[..j] {
        earlier.value != later.value and earlier.votes >= later.votes
      }
    })
    and every at, row in rows {
      if has_values(fields, row, @dependency.from, @shared) { @lists(at) }
    }
}

// A row that clashes with another is listed in a dispute over that dependency and field.
spec fn show_every_clash<V: Key + Copy + Owned>(
  fields: [Text],
  dependencies: [Dependency],
  rows: [List<V>],
  disputes: [Dispute<V>],
) -> Bool {
  every dependency in dependencies {
    every name in dependency.to {
      every at, a in rows {
        if any b in rows { clash_on(fields, dependency, name, a, b) } {
          any each in disputes {
            each.dependency.value == dependency and each.field == name and each.lists(at)
          }
        }
      }
    }
  }
}

spec fn NoSuchRow.is_first_in(self, numbers: [Int], count: Int) -> Bool {
  numbers.first_where(number => not 0 <= number < count) == @row
}

// There's a violation, and each of its pairs is two trusted rows that really break its dependency.
spec fn Schema.are_among_trusted<V: Exact + Equal>(
  self,
  violations: [Violation],
  rows: [List<V>],
  trusted: [Int],
) -> Bool {
  violations.size > 0 and every each in violations {
    each.is_true_of(@fields, @dependencies, rows)
      and every pair in each.pairs { trusted.has(pair.0) and trusted.has(pair.1) }
  }
}

// The row really contradicts its rival, in the dependency and field that are named.
spec fn SetAside.is_true_of<V: Exact + Equal>(
  self,
  fields: [Text],
  dependencies: [Dependency],
  rows: [List<V>],
) -> Bool {
  dependencies.has(@dependency)
    and @row < rows.size
    and @rival < rows.size
    and clash_on(fields, @dependency, @field, rows[@row], rows[@rival])
}

internal spec fn Sifted.sets_aside<V: Key + Copy + Owned>(self, row: Int) -> Bool {
  any entry in @set_aside { entry.row == row }
}

// The row had the old value, and really contradicted a rival that has the new one. The dependency's
// left determines the field, and unless the row was overruled, the field is on its right.
spec fn Correction.is_true_of<V: Key + Copy + Owned>(
  self,
  fields: [Text],
  dependencies: [Dependency],
  rows: [List<V>],
) -> Bool {
  dependencies.has(@dependency.value)
    and @row < rows.size
    and @rival < rows.size
    and violate(fields, @dependency.value, rows[@row], rows[@rival])
    and fields.has(@field)
    and entail(dependencies, @dependency.from, [@field])
    and (@step == :overruled or @dependency.to.has(@field))
    and @old_value != @new_value
    and has_value(fields, rows[@row], @field, @old_value)
    and has_value(fields, rows[@rival], @field, @new_value)
}

// `changed` has the new value of each correction for the row of this number, and the row's own in
// all the other fields.
spec fn turn<V: Key + Copy + Owned>(
  corrections: [Correction<V>],
  fields: [Text],
  number: Int,
  row: [V],
  changed: [V],
) -> Bool {
  changed.size == row.size == fields.size
    and (every each in corrections {
      if each.row == number { has_value(fields, changed, each.field, each.new_value) }
    })
    and every at, name in fields {
      changed[at] == row[at]
        or any each in corrections { each.row == number and each.field == name }
    }
}

internal spec fn Sifted.corrects<V: Key + Copy + Owned>(self, row: Int) -> Bool {
  any each in @corrections { each.row == row }
}

// Corrections come by row, and then by field. Only an overruled row has several, and they all name
// the same dependency and rival.
spec fn Correction.precedes<V: Key + Copy + Owned>(
  self,
  later: Correction<V>,
  fields: [Text],
) -> Bool {
  if @row != later.row { return @row < later.row }
  @step == :overruled
    and @dependency.value == later.dependency.value
    and @rival == later.rival
    and any at, name in fields { name == later.field and fields[..at].has(@field) }
}

spec fn come_in_order<V: Key + Copy + Owned>(fields: [Text], corrections: [Correction<V>]) -> Bool {
  every j in 0..corrections.size {
    every i in 0..j { corrections[i].precedes(corrections[j], fields) }
  }
}

// No row has two entries, or an entry and a correction, and both lists are in order.
spec fn Sifted.is_in_order<V: Key + Copy + Owned>(self, fields: [Text]) -> Bool {
  is_ascending(@set_aside.map(entry => entry.row))
    and come_in_order(fields, @corrections)
    and every each in @corrections { not @sets_aside(each.row) }
}

// The kept rows are those that have no entry, in their order. Each is changed just as its
// corrections say, or else not at all.
spec fn Sifted.divides<V: Key + Copy + Owned>(self, fields: [Text], rows: [List<V>]) -> Bool {
  numbers = range_list(0, rows.size).filter(at => not @sets_aside(at))
  @kept.size == numbers.size and every place, at in numbers {
    rows.get(at) is some(row)
      and if @corrects(at) {
        turn(@corrections, fields, at, row, @kept[place])
      } else {
        @kept[place] == row
      }
  }
}

// A row is kept as it is if it survives all three steps, as core/fates.stet defines them. Otherwise
// it has an entry or a correction, which names the step that put it out.
spec fn Schema.gives_fates<V: Key + Copy + Owned>(
  self,
  sifted: Sifted<V>,
  rows: [List<V>],
  trusted_rows: [List<V>],
) -> Bool {
  (every at, row in rows {
    if fate(@rules, trusted_rows, rows, row) is none {
      sifted.kept.has(row)
    } else {
      sifted.sets_aside(at) or sifted.corrects(at)
    }
  })
    and (every entry in sifted.set_aside {
      entry.row < rows.size and fate(@rules, trusted_rows, rows, rows[entry.row]) == entry.step
    })
    and every each in sifted.corrections {
      each.row < rows.size and fate(@rules, trusted_rows, rows, rows[each.row]) == each.step
    }
}

// Each of the kept rows is one of those that survive all three steps.
spec fn Schema.all_survive<V: Exact + Equal>(
  self,
  kept: [List<V>],
  rows: [List<V>],
  trusted_rows: [List<V>],
) -> Bool {
  every row in kept {
    rows.has(row) and fate(@rules, trusted_rows, rows, row) is none
  }
}

// Just the rows that core/drafts.stet calls for are corrected and kept, and none was undecided.
spec fn Schema.corrects_all_it_can<V: Key + Copy + Owned>(
  self,
  sifted: Sifted<V>,
  rows: [List<V>],
  trusted_rows: [List<V>],
) -> Bool {
  (every row in sifted.kept { is_kept_when_correcting(@rules, trusted_rows, rows, row) })
    and (every at, row in rows {
      match correction_of(@rules, trusted_rows, rows, row) {
        some(changed) => sifted.corrects(at) and sifted.kept.has(changed)
        none => not sifted.corrects(at)
      }
    })
    and every each in sifted.corrections { each.step != :undecided }
}

// The same rows are set aside, and the kept ones have the same values.
internal spec fn are_sifted_alike(
  one: Sifted<Text>,
  rows: [List<Text>],
  other: Sifted<Text>,
  other_rows: [List<Text>],
) -> Bool {
  have_same_rows(one.kept, other.kept) and every i, a in rows {
    every j, b in other_rows {
      if a == b { one.sets_aside(i) == other.sets_aside(j) }
    }
  }
}

// There's a table for each record type, and its rows have that type's fields.
spec fn Decomposition.fit<V: Key + Copy + Owned>(self, tables: [Table<V>]) -> Bool {
  tables.size == @types.size and every at, each in tables {
    each.fields == @types[at].fields and have_size(each.rows, each.fields.size)
  }
}

// The tables really have this problem.
spec fn Decomposition.is_misfit<V: Key + Copy + Owned>(
  self,
  problem: TableError,
  tables: [Table<V>],
) -> Bool {
  match problem {
    :wrong_count(count) => count == tables.size and count != @types.size
    :wrong_fields(at) => at < tables.size == @types.size and tables[at].fields != @types[at].fields
    :wrong_size(at, wrong) => {
      at < tables.size and wrong.is_true_of(tables[at].rows, tables[at].fields.size)
    }
  }
}

// No two of a table's rows break a dependency that its type lists.
spec fn RecordType.is_obeyed_by<V: Exact + Equal>(self, rows: [List<V>]) -> Bool {
  are_obeyed(@fields, @dependencies, rows)
}

spec fn Decomposition.are_sound<V: Key + Copy + Owned>(self, tables: [Table<V>]) -> Bool {
  tables.size == @types.size and every at, each in @types { each.is_obeyed_by(tables[at].rows) }
}

// The table that's named is the first that isn't sound, and these are its violations.
spec fn Decomposition.is_first_unsound<V: Key + Copy + Owned>(
  self,
  found: TableContradictions,
  tables: [Table<V>],
) -> Bool {
  own = @types.get(found.table) else return false
  named = tables.get(found.table) else return false
  not own.is_obeyed_by(named.rows)
    and are_violations(own.fields, own.dependencies, named.rows, found.violations)
    and every at in 0..found.table { @types[at].is_obeyed_by(tables[at].rows) }
}

// Each table has the pieces that the rows have in its type's fields, and no others.
spec fn Decomposition.are_split_from<V: Key + Copy + Owned>(
  self,
  tables: [Table<V>],
  rows: [List<V>],
) -> Bool {
  tables.size == @parts.size
    and every at, part in @parts { is_projection(tables[at].rows, rows, part) }
}

// This wide row has a piece in every table.
spec fn Decomposition.hold<V: Key + Copy + Owned>(self, tables: [Table<V>], row: [V]) -> Bool {
  row.size == @schema.fields.size
    and tables.size == @parts.size
    and every at, part in @parts { has_piece(tables[at].rows, row, part) }
}

// No two of the wide rows that the tables hold break a declared dependency.
spec fn Decomposition.hold_no_conflict<V: Key + Copy + Owned>(self, tables: [Table<V>]) -> Bool {
  every a: List<V> {
    every b: List<V> {
      if @hold(tables, a) and @hold(tables, b) {
        every dependency in @schema.dependencies { not violate(@schema.fields, dependency, a, b) }
      }
    }
  }
}

// Each row of each table is a piece of a wide row that the tables hold.
spec fn Decomposition.all_match<V: Key + Copy + Owned>(self, tables: [Table<V>]) -> Bool {
  tables.size == @parts.size and every at, part in @parts {
    every piece in tables[at].rows {
      any row: List<V> { @hold(tables, row) and is_piece(piece, row, part) }
    }
  }
}

// The row that's named is there, and isn't a piece of any wide row that the tables hold.
spec fn Decomposition.is_unmatched<V: Key + Copy + Owned>(
  self,
  found: Unmatched,
  tables: [Table<V>],
) -> Bool {
  part = @parts.get(found.table) else return false
  named = tables.get(found.table) else return false
  piece = named.rows.get(found.row) else return false
  every row: List<V> {
    if @hold(tables, row) { not is_piece(piece, row, part) }
  }
}

// The parts have all of the record's fields and no others, and none has a field twice.
spec fn Schema.is_divided_by(self, parts: [List<Text>]) -> Bool {
  (every part in parts { are_distinct(part) and are_among(part, @fields) })
    and every name in @fields {
      any part in parts { part.has(name) }
    }
}

// For each part, one of the rows has the same values as `whole`, so rejoining them gives it.
spec fn Schema.is_pieced_together<V: Exact + Equal>(
  self,
  whole: [V],
  parts: [List<Text>],
  rows: [List<V>],
) -> Bool {
  whole.size == @fields.size and every part in parts {
    any row in rows { agree_on(@fields, row, whole, part) }
  }
}

spec fn Schema.is_invented<V: Exact + Equal>(
  self,
  whole: List<V>,
  parts: [List<Text>],
  rows: [List<V>],
) -> Bool {
  @is_pieced_together(whole, parts, rows) and not rows.has(whole)
}

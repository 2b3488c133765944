// Splits wide rows into a table for each record type, and joins those tables again.

part of normalform

// The rows of one record type. Each has a value for each of `fields`, in that order.
pub data Table<V: Owned> { fields: List<Text>, rows: List<List<V>> }

// Every dependency that the rows break, as `Schema.violations` reports them.
pub data Contradictions { violations: List<Violation> }

Contradictions is Shown {
  fn text(self) -> Text { @violations.map(violation => "{violation}").join("; ") }
}

// Returns a table for each of the types, in their order, with no row repeated. It first checks the
// rows against all of the declared dependencies.
pub fn Decomposition.split<V: Key + Copy + Owned>(self, rows: [List<V>]) -> List<Table<V>>
    fails WrongSize | Contradictions {
  claim never panics
  claim succeeds == @schema.accepts(rows)
  claim if have_size(rows, @schema.fields.size) { succeeds or fails Contradictions }
  claim if fails Contradictions(found) { found.violations == @schema.violations(rows) }
  claim if fails WrongSize(wrong) { wrong.is_true_of(rows, @schema.fields.size) }
  claim if succeeds { @fit(result) and @are_split_from(result, rows) }
  claim if succeeds {
    every each in result { all_differ(each.rows) }
  }

  @schema.refuse_contradictions(rows)
  @parts.map(part => Table { fields: @schema.names(part), rows: projection(rows, part) })
}

fn Schema.refuse_contradictions<V: Key + Copy + Owned>(self, rows: [List<V>])
    fails WrongSize | Contradictions {
  claim succeeds == @accepts(rows)
  claim if have_size(rows, @fields.size) { succeeds or fails Contradictions }
  claim if fails Contradictions(found) { found.violations == @violations(rows) }
  claim if fails WrongSize(wrong) { wrong.is_true_of(rows, @fields.size) }

  violations = @violations(rows)
  if not violations.is_empty() { fail Contradictions { violations } }
}

// Tables that aren't like those that `split` returns. A Size is a table's position.
pub type TableError = wrong_count(Size) | wrong_fields(Size) | wrong_size(Size, WrongSize)

TableError is Shown {
  fn text(self) -> Text {
    match self {
      :wrong_count(count) => "there has to be one table for each record type, and not {count}"
      :wrong_fields(at) => "table {at} doesn't have the fields of record type {at}, in their order"
      :wrong_size(at, wrong) => "in table {at}, {wrong}"
    }
  }
}

// A table's row that isn't a piece of any wide row, such as an order whose customer is missing.
pub data Unmatched { table: Size, row: Size }

Unmatched is Shown {
  fn text(self) -> Text {
    "in table {@table}, row {@row} has no match in the other tables"
  }
}

// Each of a record type's dependencies that its table breaks, in the type's order. The rows are
// numbered within that table.
pub data TableContradictions { table: Size, violations: List<Violation> }

TableContradictions is Shown {
  fn text(self) -> Text {
    "in table {@table}, {Contradictions { violations: @violations }}"
  }
}

// Returns the wide rows that the tables hold, each once. The tables may have been edited since they
// were split, so it fails with the first of these that applies:
// - TableError, if they have the wrong shape.
// - TableContradictions, for the first table that breaks a dependency of its own type.
// - Unmatched, if one of their rows would be left out.
// - Contradictions, if the wide rows break one of the `lost_dependencies`. Those rows are numbered
//   as `rejoin_matched` returns them.
pub fn Decomposition.rejoin<V: Key + Copy + Owned>(self, tables: [Table<V>]) -> List<List<V>>
    fails TableError | TableContradictions | Unmatched | Contradictions {
  claim never panics
  claim succeeds
    == (@fit(tables) and @are_sound(tables) and @all_match(tables) and @hold_no_conflict(tables))

  claim if succeeds {
    all_differ(result) and every row: List<V> { result.has(row) == @hold(tables, row) }
  }

  // However the tables were edited, the rows obey every declared dependency.
  claim if succeeds { @schema.accepts(result) }

  claim if fails TableError(problem) { @is_misfit(problem, tables) }
  claim if fails TableContradictions(found) { @fit(tables) and @is_first_unsound(found, tables) }
  claim if fails Unmatched(found) {
    @fit(tables) and @are_sound(tables) and @is_unmatched(found, tables)
  }

  claim if fails Contradictions(found) {
    @fit(tables)
      and @are_sound(tables)
      and @all_match(tables)
      and found.violations == @schema.violations(@rejoin_matched(tables))
  }

  // These come before the join, since contradictions multiply its rows.
  @refuse_misfits(tables)
  @refuse_unsound(tables)

  rows = @rejoin_matched(tables)
  for at, part in @parts {
    if find_unused(tables[at].rows, rows, part) is some(row) { fail Unmatched { table: at, row } }
  }

  // The rows of sound tables can only break a dependency that the split has lost.
  proof only_lost_can_break(self, tables, rows)
  if @lost.any(rule => not conflicts(rows, rule).is_empty()) {
    @schema.refuse_contradictions(rows) catch WrongSize(_) { never }
  }

  rows
}

// Joins the tables as an inner join does in SQL, so it leaves out any row that has no match. It
// checks no dependency, and tables that contradict themselves can give vastly many rows.
pub fn Decomposition.rejoin_matched<V: Key + Copy + Owned>(
  self,
  tables: [Table<V>],
) -> List<List<V>> fails TableError {
  claim never panics
  claim succeeds == @fit(tables)
  claim if fails TableError(problem) { @is_misfit(problem, tables) }
  claim if succeeds {
    all_differ(result) and every row: List<V> { result.has(row) == @hold(tables, row) }
  }

  @refuse_misfits(tables)
  join(
    @schema.fields.size,
    @schema.rules,
    @parts,
    tables.map(each => each.rows[..]),
    Int.max_value(),
  )
}

fn Decomposition.refuse_misfits<V: Key + Copy + Owned>(self, tables: [Table<V>]) fails TableError {
  claim succeeds == @fit(tables)
  claim if fails TableError(problem) { @is_misfit(problem, tables) }

  if tables.size != @parts.size { fail :wrong_count(tables.size) }
  for at, part in @parts {
    if tables[at].fields != @schema.names(part) { fail :wrong_fields(at) }
    if wrong_size(tables[at].rows, part.size) is some(wrong) { fail :wrong_size(at, wrong) }
  }
}

fn Decomposition.refuse_unsound<V: Key + Copy + Owned>(self, tables: [Table<V>])
    fails TableContradictions {
  proved require @fit(tables)
  claim succeeds == @are_sound(tables)
  claim if fails TableContradictions(found) { @is_first_unsound(found, tables) }

  for at, each in @types {
    violations =
      find_violations(proof_only(each.fields), each.dependencies, @table_rules[at], tables[at].rows)
    if not violations.is_empty() { fail TableContradictions { table: at, violations } }
  }
}

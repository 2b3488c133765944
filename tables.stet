// Splits wide rows into a table for each record type, and joins those tables again.

part of normalform

// The rows of one record type. Each has a value for each of `fields`, in that order.
pub data Table<V: Owned> { fields: List<Text>, rows: List<List<V>> }

// Every dependency that the rows break, as `Schema.violations` reports them.
pub data Contradictions { violations: List<Violation> }

Contradictions is Shown {
  fn text(self) -> Text { @violations.map(violation => "{violation}").join("; ") }
}

// Returns a table for each of the types, in their order, with no row repeated. It first checks the
// rows against all of the declared dependencies.
pub fn Decomposition.split<V: Key + Copy + Owned>(self, rows: [List<V>]) -> List<Table<V>>
    fails WrongSize | Contradictions {
  claim never panics
  claim succeeds == @schema.accepts(rows)
  claim if have_size(rows, @schema.fields.size) { succeeds or fails Contradictions }
  claim if fails Contradictions(found) { found.violations == @schema.violations(rows) }
  claim if fails WrongSize(wrong) { wrong.is_true_of(rows, @schema.fields.size) }
  claim if succeeds { @fit(result) and @are_split_from(result, rows) }
  claim if succeeds {
    every each in result { all_differ(each.rows) }
  }

  @schema.refuse_contradictions(rows)
  @parts.map(part => Table { fields: @schema.names(part), rows: projection(rows, part) })
}

fn Schema.refuse_contradictions<V: Key + Copy + Owned>(self, rows: [List<V>])
    fails WrongSize | Contradictions {
  claim succeeds == @accepts(rows)
  claim if have_size(rows, @fields.size) { succeeds or fails Contradictions }
  claim if fails Contradictions(found) { found.violations == @violations(rows) }
  claim if fails WrongSize(wrong) { wrong.is_true_of(rows, @fields.size) }

  violations = @violations(rows)
  if not violations.is_empty() { fail Contradictions { violations } }
}

// Tables that aren't like those that `split` returns. A Size is a table's position.
pub type TableError = wrong_count(Size) | wrong_fields(Size) | wrong_size(Size, WrongSize)

TableError is Shown {
  fn text(self) -> Text {
    match self {
      :wrong_count(count) => "there has to be one table for each record type, and not {count}"
      :wrong_fields(at) => "table {at} doesn't have the fields of record type {at}, in their order"
      :wrong_size(at, wrong) => "in table {at}, {wrong}"
    }
  }
}

// A table's row that isn't a piece of any wide row, such as an order whose customer is missing.
pub data Unmatched { table: Size, row: Size }

Unmatched is Shown {
  fn text(self) -> Text {
    "in table {@table}, row {@row} has no match in the other tables"
  }
}

// Returns the wide rows that the tables hold, each once. The tables may have been edited since they
// were split, so it fails if one of their rows would be left out. It doesn't check them against the
// dependencies, which `Schema.violations` can do on the result.
pub fn Decomposition.rejoin<V: Key + Copy + Owned>(self, tables: [Table<V>]) -> List<List<V>>
    fails TableError | Unmatched {
  claim never panics
  claim succeeds == (@fit(tables) and @all_match(tables))
  claim if succeeds {
    all_differ(result) and every row: List<V> { result.has(row) == @hold(tables, row) }
  }

  // However the tables were edited, the rows obey every declared dependency.
  claim if succeeds { @schema.accepts(result) }

  claim if fails TableError(problem) { @is_misfit(problem, tables) }
  claim if fails Unmatched(found) { @fit(tables) and @is_unmatched(found, tables) }

  rows = @rejoin_matched(tables)
  for at, part in @parts {
    if find_unused(tables[at].rows, rows, part) is some(row) { fail Unmatched { table: at, row } }
  }

  rows
}

// Like `rejoin`, but leaves out any row that has no match, as an inner join does in SQL.
pub fn Decomposition.rejoin_matched<V: Key + Copy + Owned>(
  self,
  tables: [Table<V>],
) -> List<List<V>> fails TableError {
  claim never panics
  claim succeeds == @fit(tables)
  claim if fails TableError(problem) { @is_misfit(problem, tables) }
  claim if succeeds {
    all_differ(result) and every row: List<V> { result.has(row) == @hold(tables, row) }
  }

  if tables.size != @parts.size { fail :wrong_count(tables.size) }
  for at, part in @parts {
    if tables[at].fields != @schema.names(part) { fail :wrong_fields(at) }
    if wrong_size(tables[at].rows, part.size) is some(wrong) { fail :wrong_size(at, wrong) }
  }

  join(
    @schema.fields.size,
    @schema.rules,
    @parts,
    tables.map(each => each.rows[..]),
    Int.max_value(),
  )
}

// Terms for claims about tables, and the wide rows that they hold.

part of normalform

// There's a table for each record type, and its rows have that type's fields.
spec fn Decomposition.fit<V: Key + Copy + Owned>(self, tables: [Table<V>]) -> Bool {
  tables.size == @types.size and every at, each in tables {
    each.fields == @types[at].fields and have_size(each.rows, each.fields.size)
  }
}

// The tables really have this problem.
spec fn Decomposition.is_misfit<V: Key + Copy + Owned>(
  self,
  problem: TableError,
  tables: [Table<V>],
) -> Bool {
  match problem {
    :wrong_count(count) => count == tables.size and count != @types.size
    :wrong_fields(at) => at < tables.size == @types.size and tables[at].fields != @types[at].fields
    :wrong_size(at, wrong) => {
      at < tables.size and wrong.is_true_of(tables[at].rows, tables[at].fields.size)
    }
  }
}

// No two of a table's rows break a dependency that its type lists.
spec fn RecordType.is_obeyed_by<V: Exact + Equal>(self, rows: [List<V>]) -> Bool {
  are_obeyed(@fields, @dependencies, rows)
}

spec fn Decomposition.are_sound<V: Key + Copy + Owned>(self, tables: [Table<V>]) -> Bool {
  tables.size == @types.size and every at, each in @types { each.is_obeyed_by(tables[at].rows) }
}

// The table that's named is the first that isn't sound, and these are its violations.
spec fn Decomposition.is_first_unsound<V: Key + Copy + Owned>(
  self,
  found: TableContradictions,
  tables: [Table<V>],
) -> Bool {
  own = @types.get(found.table) else return false
  named = tables.get(found.table) else return false
  not own.is_obeyed_by(named.rows)
    and are_violations(own.fields, own.dependencies, named.rows, found.violations)
    and every at in 0..found.table { @types[at].is_obeyed_by(tables[at].rows) }
}

// Each table has the pieces that the rows have in its type's fields, and no others.
spec fn Decomposition.are_split_from<V: Key + Copy + Owned>(
  self,
  tables: [Table<V>],
  rows: [List<V>],
) -> Bool {
  tables.size == @parts.size
    and every at, part in @parts { is_projection(tables[at].rows, rows, part) }
}

// This wide row has a piece in every table.
spec fn Decomposition.hold<V: Key + Copy + Owned>(self, tables: [Table<V>], row: [V]) -> Bool {
  row.size == @schema.fields.size
    and tables.size == @parts.size
    and every at, part in @parts { has_piece(tables[at].rows, row, part) }
}

// No two of the wide rows that the tables hold break a declared dependency.
spec fn Decomposition.hold_no_conflict<V: Key + Copy + Owned>(self, tables: [Table<V>]) -> Bool {
  every a: List<V> {
    every b: List<V> {
      if @hold(tables, a) and @hold(tables, b) {
        every dependency in @schema.dependencies { not violate(@schema.fields, dependency, a, b) }
      }
    }
  }
}

// Each row of each table is a piece of a wide row that the tables hold.
spec fn Decomposition.all_match<V: Key + Copy + Owned>(self, tables: [Table<V>]) -> Bool {
  tables.size == @parts.size and every at, part in @parts {
    every piece in tables[at].rows {
      any row: List<V> { @hold(tables, row) and is_piece(piece, row, part) }
    }
  }
}

// The row that's named is there, and isn't a piece of any wide row that the tables hold.
spec fn Decomposition.is_unmatched<V: Key + Copy + Owned>(
  self,
  found: Unmatched,
  tables: [Table<V>],
) -> Bool {
  part = @parts.get(found.table) else return false
  named = tables.get(found.table) else return false
  piece = named.rows.get(found.row) else return false
  every row: List<V> {
    if @hold(tables, row) { not is_piece(piece, row, part) }
  }
}

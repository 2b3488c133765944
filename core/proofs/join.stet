// Why a join finds just the rows that have a piece in every table.

part of join

// A piece is kept under its own values for the shared fields.
spec fn is_keyed<V: Exact + Equal>(fields: [Size], shared: [Size], key: [V], piece: [V]) -> Bool {
  piece.size == fields.size and key.size == shared.size and every at, field in shared {
    every column in 0..fields.size {
      if fields[column] == field { key[at] == piece[column] }
    }
  }
}

spec fn Index.matches(self, row: [V]) -> Bool {
  any _, group in @groups { has_piece(group, row, @fields) }
}

// The index matches each row that has a piece in the step's table. If it has all of that table's
// columns, it matches no others.
spec fn Index.stands_for(self, step: Step, parts: [List<Size>], tables: [[List<V>]]) -> Bool {
  step.table < parts.size
    and tables.size == parts.size
    and (if step.is_whole(parts) { @fields == parts[step.table] })
    and every row: List<V> {
      if has_piece(tables[step.table], row, parts[step.table]) {
        @matches(row)
      } else {
        not (step.is_whole(parts) and @matches(row))
      }
    }
}

spec fn is_filled<V: Key + Copy + Owned>(indexes: [Index<V>], depth: Int, field: Int) -> Bool {
  any at, index in indexes { at < depth and index.fields.has(field) }
}

// Each index is looked up by just those of its fields that the ones before it have filled.
spec fn is_chain<V: Key + Copy + Owned>(indexes: [Index<V>]) -> Bool {
  every depth, index in indexes {
    every field in index.fields { index.shared.has(field) == is_filled(indexes, depth, field) }
  }
}

spec fn start_alike<V: Key + Copy + Owned>(
  indexes: [Index<V>],
  depth: Int,
  a: [V],
  b: [V],
) -> Bool {
  a.size == b.size and every field in 0..a.size {
    if is_filled(indexes, depth, field) { a[field] == b[field] }
  }
}

// `whole` is one way to fill in the rest of the row.
spec fn completes<V: Key + Copy + Owned>(
  indexes: [Index<V>],
  depth: Int,
  row: [V],
  whole: [V],
) -> Bool {
  start_alike(indexes, depth, row, whole) and every at, index in indexes {
    if at >= depth { index.matches(whole) }
  }
}

// Every way to finish the row has a piece in the group that the row's own values lead to.
proof fn group_is_found<V: Key + Copy + Owned>(
  indexes: [Index<V>],
  depth: Size,
  row: [V],
  key: List<V>,
  whole: [V],
) {
  require is_chain(indexes) and depth < indexes.size and is_piece(key, row, indexes[depth].shared)
  require completes(indexes, depth, row, whole)
  claim indexes[depth].groups.get(key) is some(group)
    and has_piece(group, whole, indexes[depth].fields)

  index = indexes[depth]
  prove is_piece(key, whole, index.shared)
  prove every other, group in index.groups {
    every piece in group {
      if is_piece(piece, whole, index.fields) { other == key }
    }
  } by {
    if is_piece(piece, whole, index.fields) { prove is_piece(other, whole, index.shared) }
  }
}

// Writing a piece of that group leaves the filled fields as they were, and then the ways to finish
// the row are those that have this piece.
proof fn piece_is_written<V: Key + Copy + Owned>(
  indexes: [Index<V>],
  depth: Size,
  row: [V],
  key: List<V>,
  piece: List<V>,
  next: [V],
) {
  require is_chain(indexes) and depth < indexes.size and is_piece(key, row, indexes[depth].shared)
  require indexes[depth].groups.get(key) is some(group) and group.has(piece)
  require next.size == row.size and is_piece(piece, next, indexes[depth].fields)
  require every field in 0..row.size {
    if is_filled(indexes, depth, field) and not indexes[depth].fields.has(field) {
      next[field] == row[field]
    }
  }

  claim start_alike(indexes, depth, row, next)
  claim every whole: List<V> {
    completes(indexes, depth + 1, next, whole)
      == (completes(indexes, depth, row, whole) and is_piece(piece, whole, indexes[depth].fields))
  }

  index = indexes[depth]
  prove is_keyed(index.fields, index.shared, key, piece)
  prove start_alike(indexes, depth, row, next)
  prove every field in 0..row.size {
    is_filled(indexes, depth + 1, field)
      == (is_filled(indexes, depth, field) or index.fields.has(field))
  }

  prove every whole: List<V> {
    start_alike(indexes, depth + 1, next, whole)
      == (start_alike(indexes, depth, row, whole) and is_piece(piece, whole, index.fields))
  }

  prove every whole: List<V> {
    if is_piece(piece, whole, index.fields) { index.matches(whole) }
  }
}

// A row that has a piece in a table also has one in some of that table's columns.
proof fn columns_match<V: Key + Copy + Owned>(
  table: [List<V>],
  part: [Size],
  columns: [Size],
  fields: [Size],
  pieces: [List<V>],
  row: [V],
) {
  require is_projection(pieces, table, columns) and is_piece(fields, part, columns)
  require have_size(table, part.size)
  claim if has_piece(table, row, part) { has_piece(pieces, row, fields) }
  claim if columns.size == part.size
      and (every at, column in columns { column == at })
      and has_piece(pieces, row, fields) {
    has_piece(table, row, part)
  }

  prove every full in table {
    every piece in pieces {
      if is_piece(full, row, part) and is_piece(piece, full, columns) {
        is_piece(piece, row, fields)
      }
    }
  }

  prove every full in table {
    every piece in pieces {
      if columns.size == part.size
          and (every at, column in columns { column == at })
          and is_piece(piece, row, fields)
          and is_piece(piece, full, columns) {
        is_piece(full, row, part)
      }
    }
  }
}

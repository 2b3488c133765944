// Why a join finds just the rows that have a piece in every table.

part of join

// A piece is kept under its own values for the shared fields.
spec fn is_keyed<V: Exact + Equal>(fields: [Size], shared: [Size], key: [V], piece: [V]) -> Bool {
  piece.size == fields.size and key.size == shared.size and every at, field in shared {
    every column in 0..fields.size {
      if fields[column] == field { key[at] == piece[column] }
    }
  }
}

spec fn Index.matches(self, row: [V]) -> Bool {
  any _, group in @groups { has_piece(group, row, @fields) }
}

// The index matches each row that has a piece in the step's table. If it has all of that table's
// columns, it matches no others.
spec fn Index.stands_for(self, step: Step, parts: [List<Size>], tables: [[List<V>]]) -> Bool {
  step.table < parts.size
    and tables.size == parts.size
    and (if step.is_whole(parts) { @fields == parts[step.table] })
    and every row: List<V> {
      if has_piece(tables[step.table], row, parts[step.table]) {
        @matches(row)
      } else {
        not (step.is_whole(parts) and @matches(row))
      }
    }
}

spec fn is_filled<V: Key + Copy + Owned>(indexes: [Index<V>], depth: Int, field: Int) -> Bool {
  any at, index in indexes { at < depth and index.fields.has(field) }
}

// Each index is looked up by just those of its fields that the ones before it have filled.
spec fn is_chain<V: Key + Copy + Owned>(indexes: [Index<V>]) -> Bool {
  every depth, index in indexes {
    every field in index.fields { index.shared.has(field) == is_filled(indexes, depth, field) }
  }
}

spec fn start_alike<V: Key + Copy + Owned>(
  indexes: [Index<V>],
  depth: Int,
  a: [V],
  b: [V],
) -> Bool {
  a.size == b.size and every field in 0..a.size {
    if is_filled(indexes, depth, field) { a[field] == b[field] }
  }
}

// `whole` is one way to fill in the rest of the row.
spec fn completes<V: Key + Copy + Owned>(
  indexes: [Index<V>],
  depth: Int,
  row: [V],
  whole: [V],
) -> Bool {
  start_alike(indexes, depth, row, whole) and every at, index in indexes {
    if at >= depth { index.matches(whole) }
  }
}

// Writing a piece of that group leaves the filled fields as they were, and then the ways to finish
// the row are those that have this piece.
proof fn piece_is_written<V: Key + Copy + Owned>(
  indexes: [Index<V>],
  depth: Size,
  row: [V],
  key: List<V>,
  piece: List<V>,
  next: [V],
) {
  require is_chain(indexes) and depth < indexes.size and is_piece(key, row, indexes[depth].shared)
  require indexes[depth].groups.get(key) is some(group) and group.has(piece)
  require next.size == row.size and is_piece(piece, next, indexes[depth].fields)
  require every field in 0..row.size {
    if is_filled(indexes, depth, field) and not indexes[depth].fields.has(field) {
      next[field] == row[field]
    }
  }

  claim start_alike(indexes, depth, row, next)
  claim every whole: List<V> {
    completes(indexes, depth + 1, next, whole)
      == (completes(indexes, depth, row, whole) and is_piece(piece, whole, indexes[depth].fields))
  }
}

// A row has only one piece in these fields, so different pieces lead to different rows.
proof fn piece_is_new<V: Key + Copy + Owned>(pieces: [List<V>], at: Int, fields: [Size]) {
  require all_differ(pieces) and 0 <= at < pieces.size
  claim every whole: List<V> {
    if is_piece(pieces[at], whole, fields) { not has_piece(pieces[..at], whole, fields) }
  }
}

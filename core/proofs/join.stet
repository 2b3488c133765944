// Why a join finds just the rows that have a piece in every table.

part of join

// A piece is kept under its own values for the shared fields.
spec fn is_keyed<V: Exact + Equal>(fields: [Size], shared: [Size], key: [V], piece: [V]) -> Bool {
  piece.size == fields.size and key.size == shared.size and every at, field in shared {
    every column in 0..fields.size {
      if fields[column] == field { key[at] == piece[column] }
    }
  }
}

spec fn Index.matches(self, row: [V]) -> Bool {
  any _, group in @groups { has_piece(group, row, @fields) }
}

// The index matches each row that has a piece in the step's table. If it has all of that table's
// columns, it matches no others.
spec fn Index.stands_for(self, step: JoinStep, parts: [List<Size>], tables: [[List<V>]]) -> Bool {
  step.table < parts.size
    and tables.size == parts.size
    and (if step.is_whole(parts) { @fields == parts[step.table] })
    and every row: List<V> {
      if has_piece(tables[step.table], row, parts[step.table]) {
        @matches(row)
      } else {
        not (step.is_whole(parts) and @matches(row))
      }
    }
}

spec fn is_filled<V: Key + Copy + Owned>(indexes: [Index<V>], depth: Int, field: Int) -> Bool {
  any at, index in indexes { at < depth and index.fields.has(field) }
}

// Each index is looked up by just those of its fields that the ones before it have filled.
spec fn is_chain<V: Key + Copy + Owned>(indexes: [Index<V>]) -> Bool {
  every depth, index in indexes {
    every field in index.fields { index.shared.has(field) == is_filled(indexes, depth, field) }
  }
}

spec fn start_alike<V: Key + Copy + Owned>(
  indexes: [Index<V>],
  depth: Int,
  a: [V],
  b: [V],
) -> Bool {
  a.size == b.size and every field in 0..a.size {
    if is_filled(indexes, depth, field) { a[field] == b[field] }
  }
}

// The indexes fill all the fields of a row of this width, and no others.
spec fn can_fill<V: Key + Copy + Owned>(indexes: [Index<V>], width: Int) -> Bool {
  is_chain(indexes)
    and (every index in indexes { are_below(index.fields, width) })
    and every field in 0..width { is_filled(indexes, indexes.size, field) }
}

spec fn matches_all<V: Key + Copy + Owned>(indexes: [Index<V>], width: Int, whole: [V]) -> Bool {
  whole.size == width and every index in indexes { index.matches(whole) }
}

// These are different pieces of the index's, and have the row's values for its shared fields.
spec fn Index.offers(self, pieces: [List<V>], row: [V]) -> Bool {
  all_differ(pieces) and every piece in pieces {
    piece.size == @fields.size
      and (any _, group in @groups { group.has(piece) })
      and every column, field in @fields {
        if @shared.has(field) { row.get(field) == piece[column] }
      }
  }
}

spec fn Index.offers_no_others(self, pieces: [List<V>], row: [V]) -> Bool {
  every whole: List<V> {
    if @matches(whole) and agree(row, whole, @shared) { has_piece(pieces, whole, @fields) }
  }
}

// Each index has pieces left that suit the row. Those before the last have put another one in it.
spec fn is_under_way<V: Key + Copy + Owned>(
  indexes: [Index<V>],
  untried: [[List<V>]],
  row: [V],
) -> Bool {
  untried.size <= indexes.size and every depth, pieces in untried {
    indexes[depth].offers(pieces, row)
      and if depth + 1 < untried.size { indexes[depth].has_tried(pieces, row) }
  }
}

spec fn Index.has_tried(self, untried: [List<V>], row: [V]) -> Bool {
  @matches(row) and not has_piece(untried, row, @fields)
}

// The search has yet to get to `whole`, which begins as the row does and then has an untried piece.
spec fn is_ahead<V: Key + Copy + Owned>(
  indexes: [Index<V>],
  untried: [[List<V>]],
  row: [V],
  whole: [V],
) -> Bool {
  untried.size <= indexes.size and any depth, pieces in untried {
    start_alike(indexes, depth, row, whole) and has_piece(pieces, whole, indexes[depth].fields)
  }
}

// Once the last index has written a piece, what's ahead loses just the rows that begin like the new
// one.
proof fn piece_is_tried<V: Key + Copy + Owned>(
  indexes: [Index<V>],
  before: [[List<V>]],
  row: [V],
  after: [[List<V>]],
  next: [V],
) {
  spec depth = before.size - 1

  require can_fill(indexes, row.size) and is_under_way(indexes, before, row)
  require after.size == before.size > 0 and every at in 0..depth { after[at] == before[at] }
  require before[depth].size > 0 and after[depth] == before[depth][1..]
  require next.size == row.size and is_piece(before[depth][0], next, indexes[depth].fields)
  require every field in 0..row.size {
    indexes[depth].fields.has(field) or next[field] == row[field]
  }

  claim is_under_way(indexes, after, next) and indexes[depth].has_tried(after[depth], next)
  claim every whole: List<V> {
    if start_alike(indexes, depth + 1, next, whole) {
      is_ahead(indexes, before, row, whole) and not is_ahead(indexes, after, next, whole)
    } else {
      is_ahead(indexes, before, row, whole) == is_ahead(indexes, after, next, whole)
    }
  }

  fields = indexes[depth].fields
  prove start_alike(indexes, depth, row, next)
  prove every at in 0..depth { agree(row, next, indexes[at].fields) }
  prove indexes[depth].has_tried(after[depth], next)
  prove every at, pieces in after { indexes[at].has_tried(pieces, next) }
  prove every whole: List<V> {
    start_alike(indexes, depth + 1, next, whole)
      == (start_alike(indexes, depth, row, whole) and is_piece(before[depth][0], whole, fields))
  }

  prove every whole: List<V> {
    has_piece(before[depth], whole, fields)
      == (is_piece(before[depth][0], whole, fields) or has_piece(after[depth], whole, fields))
  }

  prove every whole: List<V> {
    every at in 0..before.size {
      start_alike(indexes, at, row, whole) == start_alike(indexes, at, next, whole)
    }
  }

  prove every whole: List<V> {
    if start_alike(indexes, depth + 1, next, whole) {
      every at, pieces in after { not has_piece(pieces, whole, indexes[at].fields) }
    }
  }
}

// The next index's pieces lead to each row of the join that begins like this one.
proof fn search_goes_deeper<V: Key + Copy + Owned>(
  indexes: [Index<V>],
  before: [[List<V>]],
  after: [[List<V>]],
  row: [V],
) {
  spec depth = before.size

  require can_fill(indexes, row.size) and depth < indexes.size
  require after.size == depth + 1 and every at in 0..depth { after[at] == before[at] }
  require indexes[depth].offers_no_others(after[depth], row)

  claim every whole: List<V> {
    if matches_all(indexes, row.size, whole) {
      is_ahead(indexes, after, row, whole)
        == (is_ahead(indexes, before, row, whole) or start_alike(indexes, depth, row, whole))
    }
  }
}

// The most steps that it can take to try one piece at this depth, with all that it leads to.
spec fn steps_for_piece<V: Key + Copy + Owned>(indexes: [Index<V>], depth: Int) -> Int {
  claim result >= 1
  decreases max(indexes.size - depth, 0)

  next = indexes.get(depth + 1) else return 1
  2 + next.piece_count() * steps_for_piece(indexes, depth + 1)
}

spec fn Index.piece_count(self) -> Int {
  claim result >= 0 and every _, group in @groups { group.size <= result }

  @groups.values().sum(group => group.size)
}

spec fn steps_left<V: Key + Copy + Owned>(indexes: [Index<V>], untried: [[List<V>]]) -> Int {
  claim result >= 0

  pieces = untried.last() else return 0
  depth = untried.size - 1
  steps_left(indexes, untried[..depth]) + 1 + pieces.size * steps_for_piece(indexes, depth)
}

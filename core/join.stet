// Joins tables back into wide rows. `tables[i]` holds rows that have the fields `parts[i]`.

part proofs/join

import ./costs { choose_plan }
import ./meaning { are_below, are_within, has_no_repeats, is_split, is_subset }
import ./plan { JoinStep }
import ./rows {
  agree, all_differ, by_piece, has_piece, have_shape, have_size, is_piece, project, projection,
}
import ./rules { Rule, all_positions, flagged_columns, mark }

// The pieces of rows that one step can add, by their values for the fields that are filled already.
type Index<V: Key + Copy + Owned> {
  fields: List<Size>,
  shared: List<Size>,
  groups: Map<List<V>, List<List<V>>>,
}
  claim has_no_repeats(@fields) and is_subset(@shared, @fields)
  claim every key, group in @groups {
    all_differ(group) and every piece in group { is_keyed(@fields, @shared, key, piece) }
  }

pub spec fn is_joined<V: Exact + Equal>(
  parts: [List<Size>],
  tables: [[List<V>]],
  row: [V],
) -> Bool {
  tables.size == parts.size and every at, part in parts { has_piece(tables[at], row, part) }
}

// Returns each wide row that has a piece in every table, or the first `limit` of them. The rules
// only affect the speed, and the order of the rows.
pub fn join<V: Key + Copy + Owned>(
  width: Size,
  rules: [Rule],
  parts: [List<Size>],
  tables: [[List<V>]],
  limit: Int,
) -> List<List<V>> {
  proved require are_within(rules, width) and is_split(width, parts) and have_shape(tables, parts)
  claim every row in result { row.size == width and is_joined(parts, tables, row) }
  claim all_differ(result)
  claim result.size >= limit or every row: List<V> {
    if row.size == width and is_joined(parts, tables, row) { result.has(row) }
  }

  // Any value will do to start a row with, since each field is filled before it's read.
  filler = any_value(tables) else return []
  search(indexes_for(width, rules, parts, tables), List.filled(width, filler), limit)
}

fn any_value<V: Key + Copy + Owned>(tables: [[List<V>]]) -> V? {
  claim if result is none {
    every rows in tables { rows.is_empty() or rows[0].is_empty() }
  }

  for rows in tables {
    if rows.first() is some(row) and row.first() is some(value) { return value }
  }

  none
}

fn indexes_for<V: Key + Copy + Owned>(
  width: Size,
  rules: [Rule],
  parts: [List<Size>],
  tables: [[List<V>]],
) -> List<Index<V>> {
  proved require are_within(rules, width) and is_split(width, parts) and have_shape(tables, parts)
  claim is_chain(result) and every field in 0..width { is_filled(result, result.size, field) }
  claim every row: List<V> {
    is_joined(parts, tables, row) == every index in result { index.matches(row) }
  }

  var made = List<Index<V>>(), filled = List.filled(width, false)
  steps = choose_plan(width, rules, parts, tables)
  for at, step in steps {
    invariant made.size == at and filled.size == width and is_chain(made)
    invariant every field in 0..width { filled[field] == is_filled(made, at, field) }
    invariant every done, index in made { index.stands_for(steps[done], parts, tables) }

    index = Index.of_step(step, parts, tables, filled)
    _ = mark(edit filled, index.fields)
    made.push(index)
  }

  made
}

fn Index.of_step(
  step: JoinStep,
  parts: [List<Size>],
  tables: [[List<V>]],
  filled: [Bool],
) -> Index<V> {
  proved require step.is_valid(parts)
    and has_no_repeats(parts[step.table])
    and are_below(parts[step.table], filled.size)
    and have_shape(tables, parts)
  claim every field in result.fields {
    field < filled.size and result.shared.has(field) == filled[field]
  }

  claim result.stands_for(step, parts, tables)

  fields = project(parts[step.table], step.columns)
  pieces = projection(tables[step.table], step.columns)
  Index.of(fields, pieces, filled)
}

fn Index.of(fields: [Size], pieces: [List<V>], filled: [Bool]) -> Index<V> {
  proved require has_no_repeats(fields)
    and have_size(pieces, fields.size)
    and are_below(fields, filled.size)
  proved require all_differ(pieces)
  claim result.fields == fields
  claim every field in fields {
    field < filled.size and result.shared.has(field) == filled[field]
  }

  claim every row: List<V> { result.matches(row) == has_piece(pieces, row, fields) }

  columns = flagged_columns(fields, filled)
  Index { fields, shared: project(fields, columns), groups: by_piece(pieces, columns) }
}

// Returns the pieces that have the row's values for the shared fields.
fn Index.pieces_for(self, row: [V]) -> [List<V>] {
  from self
  proved require are_below(@fields, row.size)
  claim @offers(result, row) and @offers_no_others(result, row) and result.size <= @piece_count()

  group = @groups.get(project(row, @shared)) else return []
  group[..]
}

// Returns each way to fill in the row. It goes depth first, so that it can stop at the limit
// without having built the rest of what may be a huge join.
fn search<V: Key + Copy + Owned>(
  indexes: [Index<V>],
  take row: List<V>,
  limit: Int,
) -> List<List<V>> {
  proved require indexes.size > 0 and can_fill(indexes, row.size)
  claim all_differ(result) and every whole in result { matches_all(indexes, old row.size, whole) }
  claim result.size >= limit or every whole: List<V> {
    if matches_all(indexes, old row.size, whole) { result.has(whole) }
  }

  // For each index that the search has got to, these are the pieces that it has yet to try.
  var untried: List<[List<V>]> = [indexes[0].pieces_for(row)]
  var found = List<List<V>>()
  while found.size < limit and not untried.is_empty() {
    // The pieces left suit the row, and each row of the join is either found or still ahead.
    invariant row.size == old row.size and is_under_way(indexes, untried, row)
    invariant all_differ(found) and every whole: List<V> {
      found.has(whole)
        == (matches_all(indexes, row.size, whole) and not is_ahead(indexes, untried, row, whole))
    }

    decreases steps_left(indexes, untried)

    if advance(indexes, edit untried, edit row) { found.push(row) }
  }

  found
}

// Writes the next piece into the row, or else goes back to the index before. Returns whether that
// finished the row.
fn advance<V: Key + Copy + Owned>(
  indexes: [Index<V>],
  edit untried: List<[List<V>]>,
  edit row: List<V>,
) -> Bool {
  from indexes
  proved require untried.size > 0
    and can_fill(indexes, row.size)
    and is_under_way(indexes, untried, row)
  claim row.size == old row.size and is_under_way(indexes, untried, row)
  claim steps_left(indexes, untried) < steps_left(indexes, old untried)
  claim if result {
    matches_all(indexes, row.size, row) and not is_ahead(indexes, untried, row, row)
  }

  claim every whole: List<V> {
    if matches_all(indexes, row.size, whole) {
      is_ahead(indexes, old untried, old row, whole)
        == (is_ahead(indexes, untried, row, whole) or (result and whole == row))
    }
  }

  pieces = untried.pop() else never
  piece = pieces.first() else return false
  write(edit row, indexes[untried.size].fields, piece)
  untried.push(pieces[1..])
  proof piece_is_tried(indexes, old untried, old row, untried, row)

  next = indexes.get(untried.size) else return true
  spec before = untried
  untried.push(next.pieces_for(row))
  proof search_goes_deeper(indexes, before, untried, row)
  false
}

fn write<V: Key + Copy + Owned>(edit row: List<V>, fields: [Size], piece: [V]) {
  proved require has_no_repeats(fields)
    and piece.size == fields.size
    and are_below(fields, row.size)
  claim row.size == old row.size and is_piece(piece, row, fields)
  claim every field in 0..row.size { fields.has(field) or row[field] == (old row)[field] }

  for column, field in fields { row[field] = piece[column] }
}

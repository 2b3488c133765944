// Joins tables back into wide rows. `tables[i]` holds rows that have the fields `parts[i]`.

part proofs/join

import ./meaning { are_below, are_within, has_no_repeats, is_split, is_subset }
import ./plan { Step, plan }
import ./rows { all_differ, by_piece, has_piece, have_size, is_piece, project, projection }
import ./rules { Rule, all_fields, flagged_columns, mark }

// The pieces of rows that one step can add, by their values for the fields that are filled already.
type Index<V: Key + Copy + Owned> {
  fields: List<Size>,
  shared: List<Size>,
  groups: Map<List<V>, List<List<V>>>,
}
  claim has_no_repeats(@fields) and is_subset(@shared, @fields)
  claim every key, group in @groups {
    all_differ(group) and every piece in group { is_keyed(@fields, @shared, key, piece) }
  }

pub spec fn have_shape<V: Exact>(tables: [[List<V>]], parts: [List<Size>]) -> Bool {
  tables.size == parts.size and every at, part in parts { have_size(tables[at], part.size) }
}

pub spec fn is_joined<V: Exact + Equal>(
  parts: [List<Size>],
  tables: [[List<V>]],
  row: [V],
) -> Bool {
  tables.size == parts.size and every at, part in parts { has_piece(tables[at], row, part) }
}

// Returns each wide row that has a piece in every table, or the first `limit` of them. The rules
// only affect the speed, and the order of the rows.
pub fn join<V: Key + Copy + Owned>(
  width: Size,
  rules: [Rule],
  parts: [List<Size>],
  tables: [[List<V>]],
  limit: Int,
) -> List<List<V>> {
  proved require are_within(rules, width) and is_split(width, parts) and have_shape(tables, parts)
  claim every row in result { row.size == width and is_joined(parts, tables, row) }
  claim all_differ(result)
  claim result.size >= limit or every row: List<V> {
    if row.size == width and is_joined(parts, tables, row) { result.has(row) }
  }

  // Any value will do to start a row with, since each field is filled before it's read.
  filler = any_value(tables) else return []
  var row = List.filled(width, filler), found = List<List<V>>()
  complete(indexes_for(width, rules, parts, tables), 0, edit row, edit found, limit)
  found
}

fn any_value<V: Key + Copy + Owned>(tables: [[List<V>]]) -> V? {
  claim if result is none {
    every rows in tables { rows.is_empty() or rows[0].is_empty() }
  }

  for rows in tables {
    if rows.first() is some(row) and row.first() is some(value) { return value }
  }

  none
}

fn indexes_for<V: Key + Copy + Owned>(
  width: Size,
  rules: [Rule],
  parts: [List<Size>],
  tables: [[List<V>]],
) -> List<Index<V>> {
  proved require are_within(rules, width) and is_split(width, parts) and have_shape(tables, parts)
  claim is_chain(result) and every field in 0..width { is_filled(result, result.size, field) }
  claim every row: List<V> {
    is_joined(parts, tables, row) == every index in result { index.matches(row) }
  }

  var made = List<Index<V>>(), filled = List.filled(width, false)
  steps = plan(width, rules, parts)
  for at, step in steps {
    invariant made.size == at and filled.size == width and is_chain(made)
    invariant every field in 0..width { filled[field] == is_filled(made, at, field) }
    invariant every done, index in made { index.stands_for(steps[done], parts, tables) }

    index = Index.of_step(step, parts, tables, filled)
    _ = mark(edit filled, index.fields)
    made.push(index)
  }

  made
}

fn Index.of_step(step: Step, parts: [List<Size>], tables: [[List<V>]], filled: [Bool]) -> Index<V> {
  proved require step.is_valid(parts)
    and has_no_repeats(parts[step.table])
    and are_below(parts[step.table], filled.size)
    and have_shape(tables, parts)
  claim every field in result.fields {
    field < filled.size and result.shared.has(field) == filled[field]
  }

  claim result.stands_for(step, parts, tables)

  fields = project(parts[step.table], step.columns)
  pieces = projection(tables[step.table], step.columns)
  Index.of(fields, pieces, filled)
}

fn Index.of(fields: [Size], pieces: [List<V>], filled: [Bool]) -> Index<V> {
  proved require has_no_repeats(fields)
    and have_size(pieces, fields.size)
    and are_below(fields, filled.size)
  proved require all_differ(pieces)
  claim result.fields == fields
  claim every field in fields {
    field < filled.size and result.shared.has(field) == filled[field]
  }

  claim every row: List<V> { result.matches(row) == has_piece(pieces, row, fields) }

  columns = flagged_columns(fields, filled)
  Index { fields, shared: project(fields, columns), groups: by_piece(pieces, columns) }
}

// Adds each way to fill in the rest of the row. It goes depth first, so that it can stop at the
// limit without having built the rest of what may be a huge join.
fn complete<V: Key + Copy + Owned>(
  indexes: [Index<V>],
  depth: Size,
  edit row: List<V>,
  edit found: List<List<V>>,
  limit: Int,
) {
  require depth <= indexes.size
  proved require is_chain(indexes)
    and every field in 0..row.size { is_filled(indexes, indexes.size, field) }
  proved require every each in indexes { are_below(each.fields, row.size) }
  proved require all_differ(found)
    and every whole in found { not completes(indexes, depth, row, whole) }
  decreases indexes.size - depth
  claim start_alike(indexes, depth, old row, row) and all_differ(found)
  claim found.size >= old found.size and every whole in old found { found.has(whole) }
  claim every whole in found {
    (old found).has(whole) or completes(indexes, depth, old row, whole)
  }

  claim found.size >= limit or every whole: List<V> {
    if completes(indexes, depth, old row, whole) { found.has(whole) }
  }

  if found.size >= limit { return }
  index = indexes.get(depth) else {
    found.push(row)
    return
  }

  key = project(row, index.shared)
  prove every whole: List<V> {
    if completes(indexes, depth, row, whole) {
      index.groups.get(key) is some(group) and has_piece(group, whole, index.fields)
    }
  }

  pieces = index.groups.get(key) else return
  for at, piece in pieces {
    invariant start_alike(indexes, depth, old row, row)
    invariant all_differ(found) and every whole in found {
      if completes(indexes, depth, old row, whole) { has_piece(pieces[..at], whole, index.fields) }
    }

    invariant found.size >= limit or every whole: List<V> {
      if completes(indexes, depth, old row, whole)
          and has_piece(pieces[..at], whole, index.fields) {
        found.has(whole)
      }
    }

    proof piece_is_new(pieces, at, index.fields)
    write(edit row, index.fields, piece)
    proof piece_is_written(indexes, depth, old row, key, piece, row)

    // allow(deep-input): it goes one level deeper for each step of the plan, and not for each row.
    complete(indexes, depth + 1, edit row, edit found, limit)
  }
}

fn write<V: Key + Copy + Owned>(edit row: List<V>, fields: [Size], piece: [V]) {
  proved require has_no_repeats(fields)
    and piece.size == fields.size
    and are_below(fields, row.size)
  claim row.size == old row.size and is_piece(piece, row, fields)
  claim every field in 0..row.size { fields.has(field) or row[field] == (old row)[field] }

  for column, field in fields { row[field] = piece[column] }
}

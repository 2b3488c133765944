// Joins tables back into wide rows. `tables[i]` holds rows that have the fields `parts[i]`.

import ./plan { plan }
import ./rows { project, projection }
import ./rules { Rule, all_fields }

// The pieces of rows that one step can add, by their values for the fields that are filled already.
type Index<V: Key + Copy + Owned> {
  fields: List<Size>,
  shared: List<Size>,
  groups: Map<List<V>, List<List<V>>>,
}

// Returns each wide row that has a piece in every table, or the first `limit` of them. The rules
// only affect the speed, and the order of the rows. Every field has to be in some part.
pub fn join<V: Key + Copy + Owned>(
  width: Size,
  rules: [Rule],
  parts: [List<Size>],
  tables: [[List<V>]],
  limit: Int,
) -> List<List<V>> {
  // Any value will do to start a row with, since each field is filled before it's read.
  filler = any_value(tables) else return []
  var row = List.filled(width, filler), found = List<List<V>>()
  complete(indexes(width, rules, parts, tables), edit row, edit found, limit)
  found
}

fn any_value<V: Key + Copy + Owned>(tables: [[List<V>]]) -> V? {
  for rows in tables {
    if rows.first() is some(row) and row.first() is some(value) { return value }
  }

  none
}

fn indexes<V: Key + Copy + Owned>(
  width: Size,
  rules: [Rule],
  parts: [List<Size>],
  tables: [[List<V>]],
) -> List<Index<V>> {
  var made = List<Index<V>>(), filled = List.filled(width, false)
  for step in plan(width, rules, parts) {
    fields = project(parts[step.table], step.columns)
    made.push(Index.of(fields, projection(tables[step.table], step.columns), filled))
    for field in fields { filled[field] = true }
  }

  made
}

fn Index.of(fields: [Size], pieces: [List<V>], filled: [Bool]) -> Index<V> {
  columns = all_fields(fields.size).filter(column => filled[fields[column]])
  groups = pieces.group_by(piece => project(piece, columns))
  Index { fields, shared: project(fields, columns), groups }
}

// Adds each way to fill in the rest of the row. It goes depth first, so that it can stop at the
// limit without having built the rest of what may be a huge join.
fn complete<V: Key + Copy + Owned>(
  rest: [Index<V>],
  edit row: List<V>,
  edit found: List<List<V>>,
  limit: Int,
) {
  decreases rest.size

  if found.size >= limit { return }
  index = rest.first() else {
    found.push(row)
    return
  }

  pieces = index.groups.get(project(row, index.shared)) else return
  for piece in pieces {
    for column, field in index.fields { row[field] = piece[column] }

    // allow(deep-input): it goes one level deeper for each step of the plan, however many rows there are.
    complete(rest[1..], edit row, edit found, limit)
  }
}

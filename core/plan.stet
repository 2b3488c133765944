// Chooses the order in which a join looks in its tables. Every order gives the same rows, but a bad
// one tries far more combinations than it keeps.

import ./rules { Rule, all_fields, closure, reach }

// Looks in one table for the values of some of its columns, given those that earlier steps found.
pub data Step { table: Size, columns: List<Size> }

// A table that hasn't been joined yet. Earlier steps have filled `shared` of its columns, and their
// values determine the `settled` ones.
data Waiting { table: Size, column_count: Size, shared: Size, settled: List<Size> }

fn Waiting.is_settled(self) -> Bool { @settled.size == @column_count }

fn Waiting.has_more_settled(self) -> Bool { @settled.size > @shared }

// Returns steps that include all the columns of each part. If the parts are lossless and keep every
// rule, then each step after the first finds at most one row.
pub fn plan(width: Size, rules: [Rule], parts: [List<Size>]) -> List<Step> {
  // The part that determines the most goes first. In a lossless split, it holds a key.
  first = parts.find_max_by(part => reach(width, rules, part)) else return []
  var steps: List<Step> = [Step { table: first, columns: all_fields(parts[first].size) }]
  var filled = List.filled(width, false)
  for field in parts[first] { filled[field] = true }
  var waiting = all_fields(parts.size)
    .filter(table => table != first)
    .map(table => assess(rules, parts[table], table, filled))

  while not waiting.is_empty() {
    step = next_step(edit waiting)
    for column in step.columns { filled[parts[step.table][column]] = true }
    steps.push(step)
    for edit each in waiting {
      part = parts[each.table]
      if part.count(field => filled[field]) > each.shared {
        each = assess(rules, part, each.table, filled)
      }
    }
  }

  steps
}

fn assess(rules: [Rule], part: [Size], table: Size, filled: [Bool]) -> Waiting {
  shared = part.filter(field => filled[field])
  known = closure(filled.size, rules, shared)
  settled = all_fields(part.size).filter(column => known[part[column]])
  Waiting { table, column_count: part.size, shared: shared.size, settled }
}

// Prefers a step that can find only one row, even if it takes just some of a table's columns. That
// table then goes on waiting, for the rest.
fn next_step(edit waiting: List<Waiting>) -> Step {
  best = waiting.find_max_by(each => (each.is_settled(), each.has_more_settled(), each.shared))
    else panic("a table is waiting")
  if waiting[best].has_more_settled() and not waiting[best].is_settled() {
    return Step { table: waiting[best].table, columns: waiting[best].settled }
  }

  chosen = waiting.remove(best)
  Step { table: chosen.table, columns: all_fields(chosen.column_count) }
}

// Picks a join's plan by what its tables hold, where the rules can't tell a good plan from a bad
// one. The estimates here only affect the speed, and the order of the rows.

import ./join { have_shape }
import ./lookups { Lookup, lookup_after, matches }
import ./meaning { are_within, is_split }
import ./plan { Step, is_plan, plan }
import ./rules { Rule, all_fields, reach }

// A plan for each of hundreds of tables would take far longer than the join.
const max_starts = 8

// If the parts are lossless and keep every rule, the plan doesn't depend on the tables.
pub fn cheapest_plan<V: Key + Copy + Owned>(
  width: Size,
  rules: [Rule],
  parts: [List<Size>],
  tables: [[List<V>]],
) -> List<Step> {
  proved require are_within(rules, width) and is_split(width, parts) and have_shape(tables, parts)
  claim is_plan(result, parts)

  // The part that determines the most goes first. In a lossless split, it holds a key.
  first = parts.find_max_by(part => reach(width, rules, part)) else return []
  var known = Map<Lookup, F64>()
  var best = plan(width, rules, parts, first, tables, edit known, weighs_ties: false)
  if not can_waste_work(best, parts) { return best }

  // A plan is good enough if its steps find at most twice the largest table's rows, on average.
  largest = largest_first(tables)
  enough = 2.0 * F64(tables[largest[0]].size) * F64(best.size)
  var least = rows_tried(best, parts, tables, edit known)
  for start in [Size(first)] + largest.first_items(max_starts) {
    if least <= enough { break }
    steps = plan(width, rules, parts, start, tables, edit known, weighs_ties: true)
    tried = rows_tried(steps, parts, tables, edit known)
    if tried < least {
      best = steps
      least = tried
    }
  }

  best
}

// The more rows a join begins with, the less its later steps have to multiply them.
fn largest_first<V: Key + Copy + Owned>(tables: [[List<V>]]) -> List<Size> {
  claim result.size == tables.size and every table in result { table < tables.size }

  all_fields(tables.size).map(table => (-tables[table].size, table)).sorted().map(pair => pair.1)
}

// It takes one step that multiplies the rows, and one that may then find no match for them.
fn can_waste_work(steps: [Step], parts: [List<Size>]) -> Bool {
  proved require is_plan(steps, parts)

  var has_multiplied = false
  for at in 1..steps.size {
    if has_multiplied and lookup_after(steps[..at], steps[at].table, parts).source is none {
      return true
    }

    if not steps[at].is_settled { has_multiplied = true }
  }

  false
}

// Estimates how many rows all of the steps will find.
fn rows_tried<V: Key + Copy + Owned>(
  steps: [Step],
  parts: [List<Size>],
  tables: [[List<V>]],
  edit known: Map<Lookup, F64>,
) -> F64 {
  proved require is_plan(steps, parts) and have_shape(tables, parts)

  var rows = 1.0, total = 0.0
  for at, step in steps {
    if not step.is_settled {
      rows *= matches(steps[..at], step.table, parts, tables, edit known)
    }

    total += rows
  }

  total
}

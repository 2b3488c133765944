// Picks a join's plan by what its tables hold, where the rules can't tell a good plan from a bad
// one. The estimates here only affect the speed, and the order of the rows.

import ./lookups { MatchCounter, lookup_after }
import ./meaning { are_below, are_within, is_split }
import ./plan { JoinStep, Planner, is_plan, plan_by_rules }
import ./rows { have_shape }
import ./rules { Rule, all_positions, reach }

// A plan for each of hundreds of tables would take far longer than the join.
const max_starts = 8

// Returns the first plan that's good enough, or else the cheapest of those that it tried. If the
// parts are lossless and keep every rule, the plan doesn't depend on the tables.
pub fn choose_plan<V: Key + Copy + Owned>(
  width: Size,
  rules: [Rule],
  parts: [List<Size>],
  tables: [[List<V>]],
) -> List<JoinStep> {
  proved require are_within(rules, width) and is_split(width, parts) and have_shape(tables, parts)
  claim is_plan(result, parts)

  // The part that determines the most goes first. In a lossless split, it holds a key.
  first = parts.find_max_by(part => reach(width, rules, part)) else return []
  var best = plan_by_rules(width, rules, parts, first)
  if not can_waste_work(best, parts) { return best }

  // A plan is good enough if its steps find at most twice the largest table's rows, on average.
  largest = largest_first(tables)
  enough = 2.0 * F64(tables[largest[0]].size) * F64(best.size)
  var counter = MatchCounter(parts, tables)
  var least = rows_tried(best, edit counter)
  for start in [Size(first)] + largest.first_items(max_starts).filter(table => table != first) {
    if least <= enough { break }
    steps = plan_by_counts(Planner(width, rules, parts, start), edit counter)
    tried = rows_tried(steps, edit counter)
    if tried < least {
      best = steps
      least = tried
    }
  }

  best
}

// Finishes a plan. Of tables that look equally good, it takes the one that has the fewest matches.
fn plan_by_counts<V: Key + Copy + Owned>(
  take planner: Planner,
  edit counter: MatchCounter<V>,
) -> List<JoinStep> {
  proved require planner.parts == counter.parts
  claim counter.parts == old counter.parts and is_plan(result, counter.parts)

  while not planner.is_done() {
    decreases planner.work_left()

    planner.add_step(with_fewest_matches(planner.best_tables(), planner.steps, edit counter))
  }

  planner.steps
}

// Returns the first of these tables that would have the fewest matches after the earlier steps.
fn with_fewest_matches<V: Key + Copy + Owned>(
  choices: [Size],
  earlier: [JoinStep],
  edit counter: MatchCounter<V>,
) -> Size {
  proved require choices.size > 0 and are_below(choices, counter.parts.size)
  proved require every step in earlier { step.is_valid(counter.parts) }
  claim counter.parts == old counter.parts and choices.has(result)

  if choices.size == 1 { return choices[0] }  // Counting would take a pass over the tables.
  matches = choices.map(table => counter.matches(earlier, table))
  choices[matches.find_min_by(count => count) else never]
}

// The more rows a join begins with, the less its later steps have to multiply them.
fn largest_first<V: Key + Copy + Owned>(tables: [[List<V>]]) -> List<Size> {
  claim result.size == tables.size and every table in result { table < tables.size }

  all_positions(tables.size).map(table => (-tables[table].size, table)).sorted().map(pair => pair.1)
}

// It takes one step that multiplies the rows, and one that may then find no match for them.
fn can_waste_work(steps: [JoinStep], parts: [List<Size>]) -> Bool {
  proved require is_plan(steps, parts)

  var has_multiplied = false
  for at in 1..steps.size {
    if has_multiplied and lookup_after(steps[..at], steps[at].table, parts).source is none {
      return true
    }

    if not steps[at].is_settled { has_multiplied = true }
  }

  false
}

// Estimates how many rows all of the steps will find.
fn rows_tried<V: Key + Copy + Owned>(steps: [JoinStep], edit counter: MatchCounter<V>) -> F64 {
  proved require is_plan(steps, counter.parts)
  claim counter.parts == old counter.parts

  var rows = 1.0, total = 0.0
  for at, step in steps {
    if not step.is_settled { rows *= counter.matches(steps[..at], step.table) }
    total += rows
  }

  total
}

// Plans the order in which a join looks in its tables, by what the rules say. Every order gives the
// same rows, but a bad one tries far more combinations than it keeps. Where the rules leave a
// choice, costs.stet can make it by what the tables hold.

import ./meaning { are_below, are_within, has_no_repeats, is_split }
import ./rows { project }
import ./rules { Rule, all_positions, closure, flagged_columns, mark, unknown }

// Looks in one table for the values of some of its columns, given those that earlier steps found.
// It's settled if the rules let it find only one row.
pub data JoinStep { table: Size, columns: List<Size>, is_settled: Bool }

pub spec fn JoinStep.is_valid(self, parts: [List<Size>]) -> Bool {
  @table < parts.size
    and has_no_repeats(@columns)
    and every column in @columns { column < parts[@table].size }
}

pub spec fn JoinStep.is_whole(self, parts: [List<Size>]) -> Bool {
  @table < parts.size
    and @columns.size == parts[@table].size
    and every at, column in @columns { column == at }
}

// The steps include all the columns of each part.
pub spec fn is_plan(steps: [JoinStep], parts: [List<Size>]) -> Bool {
  (every step in steps { step.is_valid(parts) }) and every table in 0..parts.size {
    any step in steps { step.table == table and step.is_whole(parts) }
  }
}

// A table that hasn't been joined yet. Earlier steps have filled `shared` of its columns, and their
// values determine the `settled` ones.
data Waiting { table: Size, column_count: Size, shared: Size, settled: List<Size> }

spec fn Waiting.is_valid(self, parts: [List<Size>]) -> Bool {
  @table < parts.size
    and @column_count == parts[@table].size
    and has_no_repeats(@settled)
    and every column in @settled { column < @column_count }
}

// None of the table's columns has been filled since it was assessed.
spec fn Waiting.is_current(self, parts: [List<Size>], filled: [Bool]) -> Bool {
  @is_valid(parts)
    and are_below(parts[@table], filled.size)
    and count_filled(parts[@table], filled) <= @shared
}

spec fn count_filled(part: [Size], filled: [Bool]) -> Int {
  part.count(field => filled.get(field) == true)
}

spec fn JoinStep.fills_more(self, parts: [List<Size>], filled: [Bool]) -> Bool {
  @is_valid(parts) and any column in @columns { filled.get(parts[@table][column]) == false }
}

fn Waiting.is_settled(self) -> Bool { @settled.size == @column_count }

fn Waiting.has_more_settled(self) -> Bool { @settled.size > @shared }

// A plan that's being made, one step at a time. Its user chooses each from the `best_tables`.
pub type Planner {
  rules: [Rule],
  pub readonly parts: [List<Size>],
  pub readonly steps: List<JoinStep>,
  filled: List<Bool>,
  waiting: List<Waiting>,
}
  claim are_within(@rules, @filled.size) and every part in @parts { are_below(part, @filled.size) }
  claim every step in @steps { step.is_valid(@parts) }
  claim every table in 0..@parts.size {
    (any each in @waiting { each.table == table })
      or any each in @steps { each.table == table and each.is_whole(@parts) }
  }

  // The counts are up to date, so a table that has more settled columns has one to fill.
  claim every each in @waiting { each.is_current(@parts, @filled) }

pub spec fn Planner.has_waiting(self) -> Bool { @waiting.size > 0 }

pub spec fn Planner.is_waiting_for(self, table: Size) -> Bool {
  table < @parts.size and any each in @waiting { each.table == table }
}

// Each step finishes a table or fills a field.
pub spec fn Planner.work_left(self) -> Int { @waiting.size + unknown(@filled) }

// Returns steps that begin with the `first` table. If that holds a key, and the parts are lossless
// and keep every rule, then each later step is settled. Of tables that look equally good, it takes
// the one that's listed first.
pub fn plan_by_rules(
  width: Size,
  rules: [Rule],
  parts: [List<Size>],
  first: Size,
) -> List<JoinStep> {
  proved require are_within(rules, width) and is_split(width, parts) and first < parts.size
  claim is_plan(result, parts)

  var planner = Planner(width, rules, parts, first)
  while not planner.is_done() {
    decreases planner.work_left()

    planner.add_step(planner.best_tables()[0])
  }

  planner.steps
}

// Begins a plan with all of the `first` table.
pub fn Planner.new(width: Size, rules: [Rule], parts: [List<Size>], first: Size) -> Planner {
  proved require are_within(rules, width) and is_split(width, parts) and first < parts.size
  claim result.parts == parts

  var filled = List.filled(width, false)
  for field in parts[first] { filled[field] = true }
  waiting = all_positions(parts.size)
    .filter(table => table != first)
    .map(table => assess(rules, parts[table], table, filled))
  step = JoinStep { table: first, columns: all_positions(parts[first].size), is_settled: false }
  Planner { rules, parts, steps: [step], filled, waiting }
}

pub fn Planner.is_done(self) -> Bool {
  claim if result { is_plan(@steps, @parts) } else { @has_waiting() }

  @waiting.is_empty()
}

// Returns the tables that the rules make best to look in next, in the order that they're listed. If
// one can give only one row, even in just some of its columns, it's the only choice. Otherwise
// they're all those that share the most fields with the earlier steps.
pub fn Planner.best_tables(self) -> List<Size> {
  proved require @has_waiting()
  claim result.size > 0 and every table in result { @is_waiting_for(table) }

  best =
    @waiting.max_by(each => (each.is_settled(), each.has_more_settled(), each.shared)) else never
  if best.is_settled() or best.has_more_settled() { return [best.table] }
  @waiting.filter_map(each => if each.shared == best.shared { each.table } else { none })
}

pub fn Planner.add_step(edit self, table: Size) {
  proved require @is_waiting_for(table)
  claim @parts == old @parts and @work_left() < (old self).work_left()

  choice = @waiting.find_where(each => each.table == table) else never
  step = next_step(edit @waiting, choice, proof_only(@parts), proof_only(@filled))
  has_filled_more = mark(edit @filled, project(@parts[step.table], step.columns))
  @steps.push(step)
  if has_filled_more { reassess(@rules, @parts, edit @waiting, @filled) }
}

// Assesses each table again, if more of its columns have been filled.
fn reassess(rules: [Rule], parts: [List<Size>], edit waiting: List<Waiting>, filled: [Bool]) {
  proved require are_within(rules, filled.size)
    and every part in parts { are_below(part, filled.size) }
  proved require every each in waiting { each.is_valid(parts) }
  claim waiting.size == old waiting.size and every at, each in waiting {
    each.table == (old waiting)[at].table and each.is_current(parts, filled)
  }

  for edit each in waiting {
    part = parts[each.table]
    if part.count(field => filled[field]) > each.shared {
      each = assess(rules, part, each.table, filled)
    }
  }
}

fn assess(rules: [Rule], part: [Size], table: Size, filled: [Bool]) -> Waiting {
  proved require are_within(rules, filled.size) and are_below(part, filled.size)
  claim result.table == table and result.column_count == part.size
  claim result.shared == count_filled(part, filled)
  claim has_no_repeats(result.settled) and every column in result.settled { column < part.size }

  shared = part.filter(field => filled[field])
  determined = closure(filled.size, rules, shared)
  settled = flagged_columns(part, determined)
  Waiting { table, column_count: part.size, shared: shared.size, settled }
}

// If just some more of the table's columns are settled, it takes those, and goes on waiting for the
// rest.
fn next_step(
  edit waiting: List<Waiting>,
  choice: Size,
  parts: ProofOnly<List<List<Size>>>,
  filled: ProofOnly<List<Bool>>,
) -> JoinStep {
  proved require choice < waiting.size
  proved require every each in waiting { each.is_current(parts, filled) }
  claim waiting.size < old waiting.size
    or (waiting == old waiting and result.fills_more(parts, filled))
  claim result.is_valid(parts) and every each in waiting { each.is_current(parts, filled) }
  claim every each in old waiting {
    waiting.has(each) or (result.table == each.table and result.is_whole(parts))
  }

  if waiting[choice].has_more_settled() and not waiting[choice].is_settled() {
    proof one_is_unfilled(parts[waiting[choice].table], waiting[choice].settled, filled)
    return JoinStep {
      table: waiting[choice].table,
      columns: waiting[choice].settled,
      is_settled: true,
    }
  }

  chosen = waiting.remove(choice)
  JoinStep {
    table: chosen.table,
    columns: all_positions(chosen.column_count),
    is_settled: chosen.is_settled(),
  }
}

// If there are more of these columns than the part has filled, then one of them isn't filled.
proof fn one_is_unfilled(part: [Size], columns: [Size], filled: [Bool]) {
  require has_no_repeats(columns) and are_below(columns, part.size) and are_below(part, filled.size)
  require count_filled(part, filled) < columns.size
  claim any column in columns { filled.get(part[column]) == false }

  done = range_list(0, part.size).filter(column => filled.get(part[column]) == true)
  if columns.all(column => filled.get(part[column]) == true) {
    prove every column in columns {
      range_list(0, part.size)[column] == column and done.has(column)
    }

    pigeonhole(columns, column => Int(column), done)
  }
}

import random
import ./chase { chase }
import ./costs { choose_plan }
import ./preservation { kept_rules, unmet }
import ./rules { determines }
import ./synthesis { synthesize }

fn rule(take from: List<Size>, take to: List<Size>) -> Rule { Rule { from, to } }

fn plan_of(width: Size, rules: [Rule], parts: [List<Size>]) -> List<JoinStep> {
  no_rows = List<List<Int>>()
  choose_plan(width, rules, parts, parts.map(_ => no_rows[..]))
}

fn tables_in_order(width: Size, rules: [Rule], parts: [List<Size>]) -> List<Size> {
  plan_of(width, rules, parts).map(step => step.table)
}

test "a join begins at the key, and follows the rules from there" {
  rules = [rule([2], [3]), rule([1], [2]), rule([0], [1])]
  expect tables_in_order(4, rules, [[2, 3], [1, 2], [0, 1]]) == [2, 1, 0]
}

test "a table that can give one row goes before one that shares more fields" {
  rules = [rule([0, 1, 3], [4]), rule([2], [3])]
  expect tables_in_order(5, rules, [[0, 1, 3, 4], [2, 3], [0, 1, 2]]) == [2, 1, 0]
}

test "without rules, tables that share fields are joined in turn" {
  expect tables_in_order(5, [], [[0, 1, 2], [3, 4], [2, 3]]) == [0, 2, 1]
}

// The fields are a zip code, a building, a city, a district and a street. The zip code gives the
// city, but joining all of that table would try every street that has this zip code.
test "a table is looked in twice, if at first only some of its columns are settled" {
  rules = [rule([4, 2], [0]), rule([0], [2]), rule([2], [3]), rule([3, 1], [4])]
  expect plan_of(5, rules, [[0, 1], [4, 2, 0], [2, 3], [3, 1, 4]])[..2] == [
    JoinStep { table: 0, columns: [0, 1], is_settled: false },
    JoinStep { table: 1, columns: [1, 2], is_settled: true },
  ]
}

fn random_rules(edit rng: random.Rng) -> List<Rule> {
  var rules = List<Rule>()
  for _ in 0..rng.below(10) {
    rules.push(rule(List.filled_by(1 + rng.below(2), _ => rng.below(7)), [rng.below(7)]))
  }

  rules
}

fn check_single_matches(rules: [Rule], parts: [List<Size>]) {
  var filled = List<Size>()
  for at, step in plan_of(7, rules, parts) {
    fields = step.columns.map(column => parts[step.table][column])
    expect at == 0 or determines(7, rules, fields.filter(field => filled.has(field)), fields)
    expect step.is_settled == (at > 0)
    filled.extend(fields)
  }
}

test "in a proposal, each step after the first can find only one row" (seed: u32) {
  var rng = random.new(seed)
  rules = random_rules(edit rng)
  check_single_matches(rules, synthesize(7, rules).parts)
}

test "the same goes for any lossless split that keeps every rule" (seed: u32) {
  var rng = random.new(seed)
  for _ in 0..20 {
    rules = random_rules(edit rng)
    var parts = List.filled(3, List<Size>())
    for field in all_positions(7) {
      for _ in 0..3 { parts[rng.below(3)].push_unique(field) }
    }

    is_lossless = chase(7, rules, parts).has(List.filled(7, 0))
    if is_lossless and unmet(7, kept_rules(7, rules, parts), rules).is_empty() {
      check_single_matches(rules, parts)
    }
  }
}

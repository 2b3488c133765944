// Removes what's redundant from a list of rules, without changing what they say.

import ./meaning { allows, follows, has_all, implies }
import ./rules { Rule, determines, shrink }

// Returns rules that say the same as these. Each has one field on its right, and neither a rule nor
// a field on its left can be spared.
pub fn minimal_cover(width: Size, rules: [Rule]) -> List<Rule> {
  claim implies(rules, result) and implies(result, rules)

  // The left sides go first, since shrinking one can make another rule redundant.
  var cover = reduced(width, rules, rules)
  drop_redundant(width, edit cover, 0)
  cover
}

// Makes a rule for each field on the right of a `wanted` one, with as little on its left as the
// `given` rules allow.
pub fn reduced(width: Size, given: [Rule], wanted: [Rule]) -> List<Rule> {
  claim implies(result, wanted)
  claim if implies(given, wanted) { implies(given, result) }

  var singles = List<Rule>()
  for at, rule in wanted {
    invariant implies(singles, wanted[..at])
    invariant if implies(given, wanted) { implies(given, singles) }

    from = Set.of(rule.from).into_list()
    prove every field in from { rule.from.has(field) }
    prove every field in rule.from { from.has(field) }
    for done, field in rule.to {
      invariant implies(singles, wanted[..at]) and follows(singles, rule.from, rule.to[..done])
      invariant if implies(given, wanted) { implies(given, singles) }

      if not from.has(field) {
        singles.push(Rule { from: shrink(width, given, from, [field]).sorted(), to: [field] })
      }
    }
  }

  singles
}

// Removes each rule that follows from the rest, apart from the first `fixed` ones. It tries the
// last ones first, so that it prefers to keep those that were declared earlier.
pub fn drop_redundant(width: Size, edit rules: List<Rule>, fixed: Size) {
  claim implies(rules, old rules) and implies(old rules, rules)

  for at in reverse fixed..rules.size {
    invariant implies(rules, old rules) and implies(old rules, rules)

    rule = rules.remove(at)
    if not determines(width, rules, rule.from, rule.to) { rules.insert(at, rule) }
  }
}

// Joins the rules that have the same left side.
pub fn grouped(rules: [Rule]) -> List<Rule> {
  claim implies(rules, result) and implies(result, rules)

  rules
    .group_by(rule => rule.from)
    .map((from, group) => Rule { from, to: group.flat_map(rule => rule.to) })
}

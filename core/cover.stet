// Removes what's redundant from a list of rules, without changing what they say.

import ./meaning {
  are_cut_from, are_minimal, are_within, follows, has_no_repeats, implies, is_ascending, is_needed,
  is_reduced, is_subset, more_rules_say_as_much,
}
import ./rules { Rule, determines, shrink }

// Returns rules that say the same as these, with nothing to spare.
pub fn minimal_cover(width: Size, rules: [Rule]) -> List<Rule> {
  proved require are_within(rules, width)
  claim are_within(result, width)
  claim implies(rules, result) and implies(result, rules)
  claim are_minimal(rules, result)
  claim every rule in result { is_ascending(rule.from) }

  minimized(width, rules, rules)
}

// Returns rules that say all that the `wanted` ones do, with nothing to spare. They follow from the
// `given` rules, and fit wherever the wanted ones did.
pub fn minimized(width: Size, given: [Rule], wanted: [Rule]) -> List<Rule> {
  proved require are_within(given, width) and are_within(wanted, width) and implies(given, wanted)
  claim are_within(result, width) and are_cut_from(result, wanted)
  claim implies(given, result) and implies(result, wanted)
  claim are_minimal(given, result) and every rule in result { is_ascending(rule.from) }

  // The left sides go first, since shrinking one can make another rule redundant.
  var cover = reduced(width, given, wanted)
  drop_redundant(width, edit cover, 0)
  cover
}

// Makes a rule for each field on the right of a `wanted` one, with as little on its left as the
// `given` rules allow.
fn reduced(width: Size, given: [Rule], wanted: [Rule]) -> List<Rule> {
  proved require are_within(given, width) and are_within(wanted, width)
  claim are_within(result, width)
  claim implies(result, wanted) and every rule in result { is_reduced(given, rule) }
  claim if implies(given, wanted) { implies(given, result) }
  claim are_cut_from(result, wanted) and every rule in result { is_ascending(rule.from) }

  var singles = List<Rule>()
  for at, rule in wanted {
    from = ascending(rule.from)
    for done, field in rule.to {
      invariant implies(singles, wanted[..at]) and follows(singles, rule.from, rule.to[..done])
      invariant if implies(given, wanted) { implies(given, singles) }
      invariant are_cut_from(singles, wanted)

      if not from.has(field) {
        singles.push(Rule { from: shrink(width, given, from, [field]), to: [field] })
      }
    }
  }

  singles
}

// Lists each field once and in order, so that the same fields always make the same list.
pub fn ascending(fields: [Size]) -> List<Size> {
  claim is_ascending(result) and is_subset(result, fields) and is_subset(fields, result)

  Set.of(fields).into_list().sorted()
}

// Removes each rule that follows from the rest, apart from the first `fixed` ones. It tries the
// last ones first, so that it prefers to keep those that were declared earlier.
pub fn drop_redundant(width: Size, edit rules: List<Rule>, fixed: Size) {
  require fixed <= rules.size
  proved require are_within(rules, width)
  claim implies(rules, old rules) and implies(old rules, rules)
  claim rules.size >= fixed and rules[..fixed] == (old rules)[..fixed]
  claim (every rule in rules { (old rules).has(rule) })
    and every rule in rules[fixed..] { is_needed(rules, rule) }

  for at in reverse fixed..rules.size {
    invariant (every each in rules { (old rules).has(each) })
      and every each in rules[at..] { is_needed(rules, each) }

    spec before = rules
    rule = rules.remove(at)
    proof more_rules_say_as_much(before.filter(other => other != rule), rules, rule.from, rule.to)
    prove every each in before[at + 1..] { is_needed(rules, each) } by {
      more_rules_say_as_much(
        rules.filter(other => other != each),
        before.filter(other => other != each),
        each.from,
        each.to,
      )
    }

    if not determines(width, rules, rule.from, rule.to) { rules.insert(at, rule) }
  }
}

// Joins the rules that have the same left side.
pub fn grouped(rules: [Rule]) -> List<Rule> {
  claim implies(rules, result) and implies(result, rules)
  claim every joined in result {
    (any rule in rules { rule.from == joined.from }) and every field in joined.to {
      any rule in rules { rule.from == joined.from and rule.to.has(field) }
    }
  }

  claim result.all_distinct(joined => joined.from)
  claim every joined in result { has_no_repeats(joined.to) }
  claim if every rule in rules { rule.to.size > 0 } {
    every joined in result { joined.to.size > 0 }
  }

  rules.group_by(rule => rule.from).map((from, group) => Rule { from, to: right_sides(group) })
}

fn right_sides(rules: [Rule]) -> List<Size> {
  claim has_no_repeats(result) and every rule in rules { is_subset(rule.to, result) }
  claim every field in result {
    any rule in rules { rule.to.has(field) }
  }

  Set.of(rules.flat_map(rule => rule.to)).into_list()
}

// Finds the rules that a split's parts can each enforce by themselves.

import ./cover { drop_redundant, reduced }
import ./meaning { all_fit, are_below, are_within, follows, implies, is_split, is_subset }
import ./rules { Rule, closure, determines, mark, unknown }

// Returns true rules that each fit in a part. If any such rules would imply some of the given ones,
// then these do. Listing all that's true in a part could take exponential time, so it only looks
// for what leads to a given rule.
pub fn kept_rules(width: Size, rules: [Rule], parts: [List<Size>]) -> List<Rule> {
  proved require are_within(rules, width) and is_split(width, parts)
  claim are_within(result, width) and all_fit(result, parts) and implies(rules, result)

  var wanted = rules.filter(rule => parts.any(part => rule.fits_in(part)))
  for rule in rules {
    if not determines(width, wanted, rule.from, rule.to) {
      wanted.append(steps_from(width, rules, parts, rule.from))
    }
  }

  var kept = reduced(width, rules, wanted)
  drop_redundant(width, edit kept, 0)
  kept
}

// Finds all that `start` determines by looking in one part at a time, and returns each step.
fn steps_from(width: Size, rules: [Rule], parts: [List<Size>], start: [Size]) -> List<Rule> {
  proved require are_within(rules, width) and is_split(width, parts) and are_below(start, width)
  claim are_within(result, width) and all_fit(result, parts) and implies(rules, result)

  var known = List.filled(width, false), steps = List<Rule>()
  _ = mark(edit known, start)
  loop {
    decreases unknown(known)

    spec before = known
    count = steps.size
    for part in parts {
      invariant if steps.size == count {
        known == before
      } else {
        steps.size > count and unknown(known) < unknown(before)
      }

      from = part.filter(field => known[field])
      determined = closure(width, rules, from)
      to = part.filter(field => determined[field] and not known[field])
      if mark(edit known, to) { steps.push(Rule { from, to }) }
    }

    if steps.size == count { return steps }
  }
}

// Returns what each wanted rule says that doesn't follow from the given ones.
pub fn unmet(width: Size, given: [Rule], wanted: [Rule]) -> List<Rule> {
  proved require are_within(given, width) and are_within(wanted, width)
  claim are_within(result, width)
  claim every each in result {
    each.to.size > 0 and any rule in wanted { is_rest_of(given, each, rule) }
  }

  claim every rule in wanted {
    follows(given, rule.from, rule.to) or any each in result { is_rest_of(given, each, rule) }
  }

  var rest = List<Rule>()
  for rule in wanted {
    left = rest_of(width, given, rule)
    if not left.to.is_empty() { rest.push(left) }
  }

  rest
}

fn rest_of(width: Size, given: [Rule], rule: Rule) -> Rule {
  proved require are_within(given, width)
    and are_below(rule.from, width)
    and are_below(rule.to, width)
  claim is_rest_of(given, result, rule)
  claim result.to.is_empty() == follows(given, rule.from, rule.to)

  known = closure(width, given, rule.from)
  Rule { from: rule.from, to: rule.to.filter(field => not known[field]) }
}

// `rest` is the rule, with just the fields on its right that don't follow from the given ones.
pub spec fn is_rest_of(given: [Rule], rest: Rule, rule: Rule) -> Bool {
  rest.from == rule.from
    and is_subset(rest.to, rule.to)
    and every field in rule.to { rest.to.has(field) == not follows(given, rule.from, [field]) }
}

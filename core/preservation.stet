// Finds the rules that a split's parts can each enforce by themselves.

import ./cover { drop_redundant, reduced }
import ./meaning { are_below, are_within, is_split }
import ./rules { Rule, closure, determines, mark, unknown }

// Returns true rules that each fit in a part. If any such rules would imply some of the given ones,
// then these do. Listing all that's true in a part could take exponential time, so it only looks
// for what leads to a given rule.
pub fn kept_rules(width: Size, rules: [Rule], parts: [List<Size>]) -> List<Rule> {
  proved require are_within(rules, width) and is_split(width, parts)
  claim are_within(result, width)

  var wanted = rules.filter(rule => parts.any(part => rule.fits_in(part)))
  for rule in rules {
    if not determines(width, wanted, rule.from, rule.to) {
      wanted.append(steps_from(width, rules, parts, rule.from))
    }
  }

  var kept = reduced(width, rules, wanted)
  drop_redundant(width, edit kept, 0)
  kept
}

// Finds all that `start` determines by looking in one part at a time, and returns each step.
fn steps_from(width: Size, rules: [Rule], parts: [List<Size>], start: [Size]) -> List<Rule> {
  proved require are_within(rules, width) and is_split(width, parts) and are_below(start, width)
  claim are_within(result, width)

  var known = List.filled(width, false), steps = List<Rule>()
  _ = mark(edit known, start)
  loop {
    decreases unknown(known)

    spec before = known
    count = steps.size
    for part in parts {
      invariant if steps.size == count {
        known == before
      } else {
        steps.size > count and unknown(known) < unknown(before)
      }

      from = part.filter(field => known[field])
      determined = closure(width, rules, from)
      to = part.filter(field => determined[field] and not known[field])
      if mark(edit known, to) { steps.push(Rule { from, to }) }
    }

    if steps.size == count { return steps }
  }
}

// Returns what each wanted rule says that doesn't follow from the given ones.
pub fn unmet(width: Size, given: [Rule], wanted: [Rule]) -> List<Rule> {
  proved require are_within(given, width) and are_within(wanted, width)
  claim are_within(result, width)

  var rest = List<Rule>()
  for rule in wanted {
    known = closure(width, given, rule.from)
    to = rule.to.filter(field => not known[field])
    if not to.is_empty() { rest.push(Rule { from: rule.from, to }) }
  }

  rest
}

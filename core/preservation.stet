// Finds the rules that a split's parts can each enforce by themselves.

import ./cover { minimized }
import ./meaning {
  all_fit, are_below, are_minimal, are_within, fits, follows, has_all, implies, is_split, is_subset,
}
import ./rules { Rule, closure, determines, flags_follow, mark, unknown }

// Looking at this part alone, the fields that two rows agree on determine no others.
pub spec fn is_closed_in(rules: [Rule], part: [Size], agreed: [Bool]) -> Bool {
  every field in part {
    if follows(rules, part.filter(each => agreed.get(each) == true), [field]) {
      agreed.get(field) == true
    }
  }
}

// That `from` determines the field follows from all that the rules say within single parts.
pub spec fn follows_in_parts(
  rules: [Rule],
  parts: [List<Size>],
  from: [Size],
  field: Size,
) -> Bool {
  every agreed: List<Bool> {
    if has_all(agreed, from) and every part in parts { is_closed_in(rules, part, agreed) } {
      agreed.get(field) == true
    }
  }
}

// The kept rules give as much of this one as any true rules that fit in the parts could.
pub spec fn keeps_most(rules: [Rule], parts: [List<Size>], kept: [Rule], rule: Rule) -> Bool {
  every field in rule.to {
    if follows_in_parts(rules, parts, rule.from, field) { follows(kept, rule.from, [field]) }
  }
}

// Returns true rules that each fit in a part. If any such rules would imply some of the given ones,
// then these do. Listing all that's true in a part could take exponential time, so it only looks
// for what leads to a given rule.
pub fn kept_rules(width: Size, rules: [Rule], parts: [List<Size>]) -> List<Rule> {
  proved require are_within(rules, width) and is_split(width, parts)
  claim are_within(result, width) and all_fit(result, parts) and implies(rules, result)
  claim are_minimal(rules, result)
  claim every rule in rules { keeps_most(rules, parts, result, rule) }

  var wanted = rules.filter(rule => parts.any(part => rule.fits_in(part)))
  for at, rule in rules {
    // Adding rules never loses what the earlier ones gave.
    invariant every done in rules[..at] { keeps_most(rules, parts, wanted, done) }

    if not determines(width, wanted, rule.from, rule.to) {
      wanted.append(steps_from(width, rules, parts, rule.from))
    }
  }

  minimized(width, rules, wanted)
}

// Finds all that `start` determines by looking in one part at a time, and returns each step.
fn steps_from(width: Size, rules: [Rule], parts: [List<Size>], start: [Size]) -> List<Rule> {
  proved require are_within(rules, width) and is_split(width, parts) and are_below(start, width)
  claim are_within(result, width) and all_fit(result, parts) and implies(rules, result)
  claim every field in 0..width {
    if follows_in_parts(rules, parts, start, field) { follows(result, start, [field]) }
  }

  var known = List.filled(width, false), steps = List<Rule>()
  _ = mark(edit known, start)
  loop {
    invariant has_all(known, start) and flags_follow(steps, start, known)
    decreases unknown(known)

    spec before = known
    count = steps.size
    for at, part in parts {
      invariant has_all(known, start) and flags_follow(steps, start, known)
      invariant steps.size > count or every done in parts[..at] { is_closed_in(rules, done, known) }
      invariant if steps.size == count {
        known == before
      } else {
        steps.size > count and unknown(known) < unknown(before)
      }

      step = step_in(rules, part, known)
      if mark(edit known, step.to) { steps.push(step) }
    }

    if steps.size == count { return steps }
  }
}

// Returns the rule that leads from a part's known fields to the others that they determine.
fn step_in(rules: [Rule], part: [Size], known: [Bool]) -> Rule {
  proved require are_within(rules, known.size) and are_below(part, known.size)
  claim fits(result, part)
    and has_all(known, result.from)
    and follows(rules, result.from, result.to)
  claim if has_all(known, result.to) { is_closed_in(rules, part, known) }

  from = part.filter(field => known[field])
  determined = closure(known.size, rules, from)
  Rule { from, to: part.filter(field => determined[field] and not known[field]) }
}

// Returns what each wanted rule says that doesn't follow from the given ones.
pub fn unmet(width: Size, given: [Rule], wanted: [Rule]) -> List<Rule> {
  proved require are_within(given, width) and are_within(wanted, width)
  claim are_within(result, width) and are_unmet(given, wanted, result)

  var rest = List<Rule>()
  for rule in wanted {
    left = rest_of(width, given, rule)
    if not left.to.is_empty() { rest.push(left) }
  }

  rest
}

fn rest_of(width: Size, given: [Rule], rule: Rule) -> Rule {
  proved require are_within(given, width)
    and are_below(rule.from, width)
    and are_below(rule.to, width)
  claim is_rest_of(given, result, rule)
  claim result.to.is_empty() == follows(given, rule.from, rule.to)

  known = closure(width, given, rule.from)
  Rule { from: rule.from, to: rule.to.filter(field => not known[field]) }
}

// There's a rest for each wanted rule that doesn't follow from the given ones, and for no other.
pub spec fn are_unmet(given: [Rule], wanted: [Rule], rests: [Rule]) -> Bool {
  (every rest in rests {
    rest.to.size > 0 and any rule in wanted { is_rest_of(given, rest, rule) }
  })
    and every rule in wanted {
      follows(given, rule.from, rule.to) or any rest in rests { is_rest_of(given, rest, rule) }
    }
}

// `rest` is the rule, with just the fields on its right that don't follow from the given ones.
pub spec fn is_rest_of(given: [Rule], rest: Rule, rule: Rule) -> Bool {
  rest.from == rule.from
    and is_subset(rest.to, rule.to)
    and every field in rule.to { rest.to.has(field) == not follows(given, rule.from, [field]) }
}

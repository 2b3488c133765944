// Restates rules so that they name fewer fields. A subject is a group of rules whose left sides,
// its keys, determine each other, and all the fields that it names go in one part.
//
// Third normal form lets any field of a key repeat. So if an id and an e-mail address determine
// each other, then `id, course -> grade` and `email, course -> room` would put both on every
// enrollment. With `id, course -> grade, room` in their place, the address is stored once.

import ./cover { ascending, grouped }
import ./meaning { are_below, are_within, implies }
import ./rules { Rule, closure, determines }

// Leaves out each of the subject's fields in turn, if the rules then still say the same. It tries
// the last ones first, so that it prefers to keep those that were listed earlier.
pub fn trim(width: Size, edit rules: List<Rule>, subject: [Rule]) {
  proved require are_within(rules, width) and are_within(subject, width)
  claim are_within(rules, width) and implies(rules, old rules) and implies(old rules, rules)

  // In a minimal cover, a subject that has just one key needs all of its fields.
  by_key = grouped(subject)
  if by_key.size < 2 { return }

  others = rules.filter(rule => not subject.has(rule))
  reached = by_key.map(rule => closure(width, others, rule.from))
  named = ascending(subject.flat_map(rule => rule.from + rule.to))
  var needed = copy named
  for field in reverse named {
    fewer = needed.filter(other => other != field)
    restated = restated_with(fewer, reached, proof_only(width))
    leaner = copy others + restated
    if all_follow(width, leaner, by_key) and all_follow(width, rules, restated) {
      rules = leaner
      needed = fewer
    }
  }
}

// Swaps each key for those of `fields` that it has `reached` by the other subjects' rules. The
// first then leads to all of `fields`, and the rest lead to the first.
fn restated_with(fields: [Size], reached: [List<Bool>], width: ProofOnly<Size>) -> List<Rule> {
  proved require are_below(fields, width) and every known in reached { known.size == width }
  claim are_within(result, width)

  keys = reached.map(known => fields.filter(field => known[field]))
  keys.map(key => Rule { from: key, to: if key == keys[0] { fields } else { keys[0] } })
}

fn all_follow(width: Size, given: [Rule], wanted: [Rule]) -> Bool {
  proved require are_within(given, width) and are_within(wanted, width)
  claim result == implies(given, wanted)

  wanted.all(rule => determines(width, given, rule.from, rule.to))
}

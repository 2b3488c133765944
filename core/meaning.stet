// What rules mean, for claims to use. None of this is built.
//
// A rule is about two rows at a time, and only asks which fields they agree on. So a list of flags,
// with one for each field, stands for any pair of rows.

import ./rules { Rule }

// The most items that code's lists can have, as `Size.max_items()` says. A proof's have no limit.
pub const max_items = 1 << 48

pub spec fn has_all(agreed: [Bool], fields: [Size]) -> Bool {
  every field in fields { agreed.get(field) == true }
}

// Two rows can agree on just these fields, without breaking a rule.
pub spec fn allows(rules: [Rule], agreed: [Bool]) -> Bool {
  every rule in rules {
    if has_all(agreed, rule.from) { has_all(agreed, rule.to) }
  }
}

// Any two rows that obey the rules and agree on `from` also agree on `to`.
pub spec fn follows(rules: [Rule], from: [Size], to: [Size]) -> Bool {
  every agreed: List<Bool> {
    if allows(rules, agreed) and has_all(agreed, from) { has_all(agreed, to) }
  }
}

// Any two rows that obey the given rules also obey the wanted ones.
pub spec fn implies(given: [Rule], wanted: [Rule]) -> Bool {
  every agreed: List<Bool> {
    if allows(given, agreed) { allows(wanted, agreed) }
  }
}

pub spec fn is_subset(fields: [Size], larger: [Size]) -> Bool {
  every field in fields { larger.has(field) }
}

pub spec fn has_no_repeats(fields: [Size]) -> Bool {
  every j in 0..fields.size {
    every i in 0..j { fields[i] != fields[j] }
  }
}

pub spec fn is_ascending(fields: [Size]) -> Bool {
  every j in 0..fields.size {
    every i in 0..j { fields[i] < fields[j] }
  }
}

// The parts have all of the record's fields and no others, and none has a field twice.
pub spec fn is_split(width: Size, parts: [List<Size>]) -> Bool {
  width > 0
    and (every part in parts { has_no_repeats(part) and are_below(part, width) })
    and every field in 0..width {
      any part in parts { part.has(field) }
    }
}

pub spec fn are_below(fields: [Size], width: Int) -> Bool {
  every field in fields { field < width }
}

// The rules name only fields that a record of this width has.
pub spec fn are_within(rules: [Rule], width: Int) -> Bool {
  every rule in rules { are_below(rule.from, width) and are_below(rule.to, width) }
}

pub spec fn fits(rule: Rule, part: [Size]) -> Bool {
  is_subset(rule.from, part) and is_subset(rule.to, part)
}

// Each rule names only the fields of one part.
pub spec fn all_fit(rules: [Rule], parts: [List<Size>]) -> Bool {
  every rule in rules {
    any part in parts { fits(rule, part) }
  }
}

// Each rule is one of the larger ones, perhaps with fields left out of either side.
pub spec fn are_cut_from(rules: [Rule], larger: [Rule]) -> Bool {
  every rule in rules {
    any other in larger {
      is_subset(rule.from, other.from) and is_subset(rule.to, other.to)
    }
  }
}

// No field can be left out of `from`, if it's to determine `to`.
pub spec fn needs_all(rules: [Rule], from: [Size], to: [Size]) -> Bool {
  every field in from { not follows(rules, from.filter(other => other != field), to) }
}

// The rule doesn't follow from the others.
pub spec fn is_needed(rules: [Rule], rule: Rule) -> Bool {
  not follows(rules.filter(other => other != rule), rule.from, rule.to)
}

// The rule has one field on its right, and needs all that's on its left.
pub spec fn is_reduced(given: [Rule], rule: Rule) -> Bool {
  rule.to.size == 1 and needs_all(given, rule.from, rule.to)
}

// No rule, and no field of one, can be left out.
pub spec fn are_minimal(given: [Rule], rules: [Rule]) -> Bool {
  every rule in rules { is_reduced(given, rule) and is_needed(rules, rule) }
}

pub proof fn fewer_rules_are_minimal(given: [Rule], rules: [Rule], fewer: [Rule]) {
  require are_minimal(given, rules) and every rule in fewer { rules.has(rule) }
  claim are_minimal(given, fewer)

  prove every rule in fewer { is_needed(fewer, rule) } by {
    more_rules_say_as_much(
      fewer.filter(other => other != rule),
      rules.filter(other => other != rule),
      rule.from,
      rule.to,
    )
  }
}

pub proof fn more_rules_say_as_much(rules: [Rule], more: [Rule], from: [Size], to: [Size]) {
  require every rule in rules { more.has(rule) }
  claim if follows(rules, from, to) { follows(more, from, to) }
}

pub proof fn larger_parts_fit(rules: [Rule], parts: [List<Size>], larger: [List<Size>]) {
  require all_fit(rules, parts)
  require every part in parts {
    any other in larger { is_subset(part, other) }
  }

  claim all_fit(rules, larger)
}

pub proof fn smaller_rules_fit(rules: [Rule], smaller: [Rule], parts: [List<Size>]) {
  require all_fit(rules, parts) and are_cut_from(smaller, rules)
  claim all_fit(smaller, parts)
}

pub proof fn agreement_follows(rules: [Rule], from: [Size], to: [Size], agreed: List<Bool>) {
  require follows(rules, from, to) and allows(rules, agreed) and has_all(agreed, from)
  claim has_all(agreed, to)
}

// The rules lead from one part to every field, and only name fields that are in parts.
pub proof fn no_field_is_left_out(
  width: Size,
  rules: [Rule],
  parts: [List<Size>],
  everything: [Size],
) {
  require everything.size == width <= max_items and every at, field in everything { field == at }
  require are_within(rules, width) and all_fit(rules, parts)
  require any part in parts {
    follows(rules, part, everything) and every field in part { field < width }
  }

  claim every field in 0..width {
    any part in parts { part.has(field) }
  }

  placed = everything.map(field => parts.any(part => part.has(field)))

  // Two rows that agree on every part agree on the key's part, and so on everything.
  if parts.first_where(
    part => follows(rules, part, everything) and part.all(field => field < width)
  ) is some(key) {
    agreement_follows(rules, key, everything, placed)
  }
}

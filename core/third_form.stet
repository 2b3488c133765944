// What third normal form means, and why the synthesis gives it. None of this is built.

import ./meaning { allows, fits, follows, has_all, implies, is_needed, is_subset, needs_all }
import ./rules { Rule }

pub spec fn is_key(rules: [Rule], key: [Size], part: [Size]) -> Bool {
  is_subset(key, part) and follows(rules, key, part) and needs_all(rules, key, part)
}

pub spec fn is_in_a_key(rules: [Rule], field: Size, part: [Size]) -> Bool {
  any key: List<Size> { key.has(field) and is_key(rules, key, part) }
}

// Other fields of the part only determine this one if they determine all of the part.
pub spec fn needs_a_key(rules: [Rule], field: Size, part: [Size]) -> Bool {
  every from: List<Size> {
    if is_subset(from, part) and not from.has(field) and follows(rules, from, [field]) {
      follows(rules, from, part)
    }
  }
}

pub spec fn is_third_normal_form(rules: [Rule], part: [Size]) -> Bool {
  every field in part {
    is_in_a_key(rules, field, part) or needs_a_key(rules, field, part)
  }
}

pub spec fn share_a_subject(rules: [Rule], a: Rule, b: Rule) -> Bool {
  follows(rules, a.from, b.from) and follows(rules, b.from, a.from)
}

// The group has all the rules that share a subject with its own, and no others.
pub spec fn is_subject(rules: [Rule], group: [Rule]) -> Bool {
  every rule in group {
    rules.has(rule)
      and every other in rules { group.has(other) == share_a_subject(rules, rule, other) }
  }
}

// The links only lead from one left side of the cover to another that shares its subject.
pub spec fn are_links(cover: [Rule], links: [Rule]) -> Bool {
  every link in links {
    (any rule in cover { rule.from == link.from }) and any back in links {
      is_subset(link.to, back.from) and share_a_subject(cover, link, back)
    }
  }
}

// The links alone lead between any two rules that share a subject.
pub spec fn are_linked(rules: [Rule], links: [Rule]) -> Bool {
  every a in rules {
    every b in rules {
      if share_a_subject(rules, a, b) { follows(links, a.from, b.from) }
    }
  }
}

// What the synthesis knows of the rules that it keeps.
pub spec fn is_tidy(kept: [Rule], links: [Rule]) -> Bool {
  are_linked(kept, links)
    and are_links(kept, links)
    and (every link in links { kept.has(link) })
    and every rule in kept {
      needs_all(kept, rule.from, rule.from)
        and (links.has(rule) or (rule.to.size == 1 and is_needed(kept, rule)))
    }
}

pub spec fn is_made_of(part: [Size], group: [Rule]) -> Bool {
  (every rule in group { fits(rule, part) }) and every field in part {
    any rule in group { rule.from.has(field) or rule.to.has(field) }
  }
}

pub proof fn same_rules_same_form(rules: [Rule], kept: [Rule], part: [Size]) {
  require implies(rules, kept) and implies(kept, rules) and is_third_normal_form(kept, part)
  claim is_third_normal_form(rules, part)

  prove every key: List<Size> {
    if is_key(kept, key, part) { is_key(rules, key, part) }
  }
}

pub proof fn key_is_third_normal_form(rules: [Rule], key: List<Size>, everything: [Size]) {
  require follows(rules, key, everything) and needs_all(rules, key, everything)
  claim is_third_normal_form(rules, key)

  prove is_key(rules, key, key)
}

pub proof fn subject_is_third_normal_form(
  kept: [Rule],
  links: [Rule],
  group: [Rule],
  part: [Size],
) {
  require is_tidy(kept, links) and is_subject(kept, group) and is_made_of(part, group)
  claim is_third_normal_form(kept, part)

  prove every rule in group { is_key(kept, rule.from, part) } by {
    left_side_is_a_key(kept, group, part, rule)
  }

  prove every field in part {
    is_in_a_key(kept, field, part) or needs_a_key(kept, field, part)
  } by {
    if group.first_where(rule => rule.from.has(field)) is some(rule) {
      key_has_field(kept, rule.from, field, part)
    } else if group.first_where(rule => rule.to.has(field)) is some(rule) {
      if links.has(rule) {
        prove any back in links {
          is_subset(rule.to, back.from) and share_a_subject(kept, rule, back)
        }

        if links.first_where(
          back => is_subset(rule.to, back.from) and share_a_subject(kept, rule, back)
        ) is some(back) {
          prove group.has(back) and back.from.has(field)
        }
      } else {
        needed_rule_needs_a_key(kept, links, group, part, rule, field)
      }
    }
  }
}

proof fn key_has_field(rules: [Rule], key: List<Size>, field: Size, part: [Size]) {
  require key.has(field) and is_key(rules, key, part)
  claim is_in_a_key(rules, field, part)
}

proof fn left_side_is_a_key(kept: [Rule], group: [Rule], part: [Size], rule: Rule) {
  require is_subject(kept, group) and is_made_of(part, group) and group.has(rule)
  require needs_all(kept, rule.from, rule.from)
  claim is_key(kept, rule.from, part)
}

// If something less than a key determined the field, then the rule that gives it would be
// redundant.
proof fn needed_rule_needs_a_key(
  kept: [Rule],
  links: [Rule],
  group: [Rule],
  part: [Size],
  rule: Rule,
  field: Size,
) {
  require is_tidy(kept, links) and is_subject(kept, group) and is_made_of(part, group)
  require group.has(rule)
    and not links.has(rule)
    and rule.to.has(field)
    and is_key(kept, rule.from, part)
  claim needs_a_key(kept, field, part)

  others = kept.filter(other => other != rule)
  prove rule.to == [field] and not follows(others, rule.from, [field])
  prove every other in group { follows(links, rule.from, other.from) }
  prove implies(others, links)

  prove every from: List<Size> {
    if is_subset(from, part) and not from.has(field) and follows(kept, from, [field]) {
      follows(kept, from, part)
    }
  } by {
    prove follows(others, rule.from, from)
    prove follows(kept, from, rule.from) or follows(others, from, [field]) by {
      rule_is_unused(kept, others, rule, from, [field])
    }
  }
}

// What follows from fields that don't lead to a rule's left side also follows without that rule.
proof fn rule_is_unused(rules: [Rule], others: [Rule], rule: Rule, from: [Size], to: [Size]) {
  require follows(rules, from, to)
  require (every other in others { rules.has(other) })
    and every each in rules { each == rule or others.has(each) }
  claim follows(rules, from, rule.from) or follows(others, from, to)

  prove every short: List<Bool> {
    every agreed: List<Bool> {
      if allows(rules, short)
          and has_all(short, from)
          and not has_all(short, rule.from)
          and allows(others, agreed)
          and has_all(agreed, from) {
        has_all(agreed, to)
      }
    }
  } by {
    both = range_list(0, agreed.size).map(at => agreed[at] and short.get(at) == true)
    prove every each: Size {
      (both.get(each) == true) == (agreed.get(each) == true and short.get(each) == true)
    }
  }
}

// The links and what's left of the cover are tidy.
pub proof fn kept_rules_are_tidy(rules: [Rule], cover: [Rule], links: [Rule], kept: [Rule]) {
  require implies(rules, cover)
    and implies(cover, rules)
    and implies(rules, kept)
    and implies(kept, rules)
  require every rule in cover { rule.to.size == 1 and needs_all(rules, rule.from, rule.to) }
  require are_links(cover, links)
    and are_linked(cover, links)
    and every link in links { kept.has(link) }
  require every rule in kept {
    links.has(rule) or (cover.has(rule) and is_needed(kept, rule))
  }

  claim is_tidy(kept, links)

  prove every a in kept {
    every b in kept { share_a_subject(kept, a, b) == share_a_subject(cover, a, b) }
  }

  prove every each in kept {
    any rule in cover { rule.from == each.from }
  }

  prove are_linked(kept, links)
}

// Proposes parts in third normal form, by Bernstein's synthesis. A part is the list of fields that
// one smaller record type has.

import ./cover { drop_redundant, grouped, minimal_cover }
import ./lossless { is_lossless, kept_key_is_lossless }
import ./meaning {
  all_fit, are_within, fits, follows, has_all, has_no_repeats, implies, is_split, is_subset,
  larger_parts_fit, no_field_is_left_out,
}
import ./rules { Rule, all_fields, closure, determines, is_forced, key_of }

pub data Design { parts: List<List<Size>>, kept: List<Rule> }

pub fn synthesize(width: Size, rules: [Rule]) -> Design {
  claim implies(rules, result.kept) and implies(result.kept, rules)
  claim all_fit(result.kept, result.parts)
  claim if width > 0 { is_split(width, result.parts) }
  claim if are_within(rules, width) { is_lossless(width, rules, result.parts) }

  cover = minimal_cover(width, rules)

  // Keys that determine each other, such as a customer's number and e-mail address, share a part.
  // The links between them can make other rules redundant, and those have to go, or a part could
  // hold a field that depends on its keys only by way of another field.
  links = links_between_keys(width, cover)
  var kept = links + cover
  drop_redundant(width, edit kept, links.size)

  prove implies(rules, kept) and implies(kept, rules)
  groups = by_subject(width, kept)
  var parts = groups.map(group => fields_of(group))
  prove every at, group in groups {
    every rule in group { fits(rule, parts[at]) }
  }

  prove all_fit(kept, parts)
  spec before = parts
  drop_contained(edit parts)
  proof larger_parts_fit(kept, before, parts)

  // Without a part that holds a key, nothing says which rows of the other parts go together.
  everything = all_fields(width)
  if not parts.any(part => determines(width, rules, part, everything)) {
    parts.push(key_of(width, rules, everything))
  }

  parts.sort()
  prove all_fit(kept, parts)
  prove any part in parts {
    follows(kept, part, everything) and every field in part { field < width }
  }

  proof no_field_is_left_out(width, kept, parts, everything)
  prove if are_within(rules, width) { is_lossless(width, rules, parts) } by {
    kept_key_is_lossless(width, rules, kept, parts, everything)
  }

  Design { parts, kept }
}

// Groups the rules whose left sides determine each other.
fn by_subject(width: Size, rules: [Rule]) -> List<List<Rule>> {
  claim are_within(rules, width)

  claim every rule in rules {
    any group in result { group.has(rule) }
  }

  claim every group in result {
    every a in group {
      every b in group { follows(rules, a.from, b.from) }
    }
  }

  groups = rules.group_by(rule => closure(width, rules, rule.from))
  prove every known, group in groups {
    every rule in group {
      has_all(known, rule.from) and is_forced(rules, rule.from, known)
    }
  }

  groups.values()
}

// Returns rules that lead from each subject's first key to its other keys, and back.
fn links_between_keys(width: Size, cover: [Rule]) -> List<Rule> {
  claim implies(cover, result)

  var links = List<Rule>()
  for group in by_subject(width, grouped(cover)) {
    invariant implies(cover, links)

    for other in group[1..] {
      invariant implies(cover, links)

      prove follows(cover, group[0].from, other.from) and follows(cover, other.from, group[0].from)
      links.push(link(group[0].from, other.from))
      links.push(link(other.from, group[0].from))
    }
  }

  links
}

fn link(from: [Size], to: [Size]) -> Rule {
  claim result.from == from and is_subset(result.to, to)

  Rule { from, to: to.filter(field => not from.has(field)) }
}

// Lists the fields that these rules name, beginning with the first one's left side.
fn fields_of(group: [Rule]) -> List<Size> {
  claim has_no_repeats(result) and every rule in group { fits(rule, result) }

  named = group.flat_map(rule => rule.from + rule.to)
  Set.of(group[0].from + named.sorted()).into_list()
}

// Removes each part whose fields are all in another.
fn drop_contained(edit parts: List<List<Size>>) {
  claim every part in parts { (old parts).has(part) }

  claim every part in old parts {
    any other in parts { is_subset(part, other) }
  }

  for at in reverse 0..parts.size {
    invariant every each in parts { (old parts).has(each) }
    invariant every each in old parts {
      any other in parts { is_subset(each, other) }
    }

    part = parts.remove(at)
    if not parts.any(other => part.all(field => other.has(field))) { parts.insert(at, part) }
  }
}

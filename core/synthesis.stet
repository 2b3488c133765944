// Proposes parts in third normal form, by Bernstein's synthesis. A part is the list of fields that
// one smaller record type has.

import ./cover { drop_redundant, minimal_cover, minimized }
import ./lossless { is_lossless, kept_key_is_lossless }
import ./meaning {
  all_fit, allows, are_below, are_minimal, are_within, follows, has_all, has_no_repeats, implies,
  is_reduced, is_split, is_subset, larger_parts_fit, no_field_is_left_out, smaller_rules_fit,
}
import ./rules { Rule, all_positions, closure, determines, flags_follow, key_of }
import ./third_form {
  are_linked, are_links, is_made_of, is_subject, is_third_normal_form, kept_rules_are_tidy,
  key_is_third_normal_form, same_rules_same_form, share_a_subject, subject_is_third_normal_form,
}
import ./trimming { trim }

pub data Design { parts: List<List<Size>>, kept: List<Rule> }

// The cover names only the record's fields, and says just what the rules do.
spec fn is_cover(width: Size, rules: [Rule], cover: [Rule]) -> Bool {
  are_within(cover, width) and implies(rules, cover) and implies(cover, rules)
}

pub fn synthesize(width: Size, rules: [Rule]) -> Design {
  proved require width > 0 and are_within(rules, width)
  claim implies(rules, result.kept) and implies(result.kept, rules)
  claim are_minimal(rules, result.kept)
  claim are_within(result.kept, width) and all_fit(result.kept, result.parts)
  claim every part in result.parts { is_third_normal_form(rules, part) }
  claim is_split(width, result.parts) and is_lossless(width, rules, result.parts)

  minimal = minimal_cover(width, rules)
  (parts, shaping) = shape_parts(width, rules, minimal)
  kept = rules_to_list(width, rules, parts, minimal, shaping)
  Design { parts, kept }
}

// Returns the parts, and the restated rules that shaped them.
fn shape_parts(width: Size, rules: [Rule], minimal: [Rule]) -> (List<List<Size>>, List<Rule>) {
  proved require width > 0 and are_within(rules, width)
  proved require is_cover(width, rules, minimal) and are_minimal(rules, minimal)
  claim is_cover(width, rules, result.1) and all_fit(result.1, result.0)
  claim every part in result.0 { is_third_normal_form(rules, part) }
  claim is_split(width, result.0) and is_lossless(width, rules, result.0)

  restated = lean_cover(width, proof_only(rules), minimal)

  // Keys that determine each other, such as a customer's number and e-mail address, share a part.
  // The links between them can make other rules redundant, and those have to go, or a part could
  // hold a field that depends on its keys only by way of another field.
  links = links_between_keys(width, restated)
  spec unlinked = restated
  var kept = links + restated
  drop_redundant(width, edit kept, links.size)

  proof kept_rules_are_tidy(rules, unlinked, links, kept)
  groups = by_subject(width, kept)
  var parts = groups.map(group => fields_of(group))

  prove every at, part in parts { is_third_normal_form(rules, part) } by {
    subject_is_third_normal_form(kept, links, groups[at], part)
    same_rules_same_form(rules, kept, part)
  }

  // The parts have only fields that the rules name.
  prove every part in parts { are_below(part, width) }

  spec before = parts
  drop_contained(edit parts)
  proof larger_parts_fit(kept, before, parts)

  everything = all_positions(width)
  add_key(width, rules, edit parts, everything)

  spec unsorted = parts
  parts.sort()

  // Sorting keeps the same parts.
  prove (every part in unsorted { parts.has(part) }) and every part in parts { unsorted.has(part) }
  proof no_field_is_left_out(width, kept, parts, everything)
  proof kept_key_is_lossless(width, rules, kept, parts, everything)
  (parts, kept)
}

// Chooses the rules that the parts list. The user knows the minimal cover, so the rules that shaped
// the parts only stand in if it doesn't all fit.
fn rules_to_list(
  width: Size,
  rules: [Rule],
  parts: [List<Size>],
  minimal: [Rule],
  shaping: [Rule],
) -> List<Rule> {
  proved require are_within(rules, width)
  proved require is_cover(width, rules, minimal) and are_minimal(rules, minimal)
  proved require is_cover(width, rules, shaping) and all_fit(shaping, parts)
  claim is_cover(width, rules, result) and are_minimal(rules, result) and all_fit(result, parts)

  if minimal.all(rule => parts.any(part => rule.fits_in(part))) {
    minimal
  } else {
    // The links between keys may say again what other rules do.
    needed = minimized(width, rules, shaping)
    proof smaller_rules_fit(shaping, needed, parts)
    needed
  }
}

// Restates a minimal cover of the rules, so that no subject names a field that it could do without.
fn lean_cover(width: Size, rules: ProofOnly<List<Rule>>, cover: [Rule]) -> List<Rule> {
  proved require are_within(cover, width) and implies(rules, cover) and implies(cover, rules)
  proved require every rule in cover { is_reduced(rules, rule) }
  claim are_within(result, width) and implies(rules, result) and implies(result, rules)
  claim every rule in result { is_reduced(rules, rule) }

  var trimmed = copy cover
  for subject in by_subject(width, cover) { trim(width, edit trimmed, subject) }
  if trimmed == cover { cover } else { minimal_cover(width, trimmed) }
}

// Without a part that holds a key, nothing says which rows of the other parts go together.
fn add_key(width: Size, rules: [Rule], edit parts: List<List<Size>>, everything: [Size]) {
  proved require are_within(rules, width)
    and are_below(everything, width)
    and has_no_repeats(everything)
  proved require every part in parts { are_below(part, width) }
  claim every part in old parts { parts.has(part) }
  claim any part in parts { follows(rules, part, everything) }
  claim every part in parts {
    are_below(part, width)
      and ((old parts).has(part) or (has_no_repeats(part) and is_third_normal_form(rules, part)))
  }

  if parts.any(part => determines(width, rules, part, everything)) { return }
  key = key_of(width, rules, everything)
  proof key_is_third_normal_form(rules, key, everything)
  parts.push(key)
}

// Groups the rules whose left sides determine each other.
fn by_subject(width: Size, rules: [Rule]) -> List<List<Rule>> {
  proved require are_within(rules, width)
  claim every rule in rules {
    any group in result { group.has(rule) }
  }

  claim every group in result { group.size > 0 and is_subject(rules, group) }

  groups = by_closure(width, rules)
  prove every known, group in groups {
    every other_known, other_group in groups {
      every a in group {
        every b in other_group { share_a_subject(rules, a, b) == (known == other_known) }
      }
    }
  }

  groups.values()
}

// Groups the rules by all that their left sides determine.
fn by_closure(width: Size, rules: [Rule]) -> Map<List<Bool>, List<Rule>> {
  proved require are_within(rules, width)
  claim every rule in rules {
    any _, group in result { group.has(rule) }
  }

  claim every known, group in result {
    group.size > 0 and known.size == width and allows(rules, known) and every rule in group {
      rules.has(rule) and has_all(known, rule.from) and flags_follow(rules, rule.from, known)
    }
  }

  // With `group_by`, the proof takes a long search, which every user would have to repeat.
  var groups = Map<List<Bool>, List<Rule>>()
  for rule in rules {
    groups.get_or_insert(closure(width, rules, rule.from), []).push(rule)
  }

  groups
}

// Returns rules that lead from each subject's first key to its other keys, and back.
fn links_between_keys(width: Size, cover: [Rule]) -> List<Rule> {
  proved require are_within(cover, width)
  claim are_within(result, width)
  claim implies(cover, result) and are_links(cover, result) and are_linked(cover, result)

  var links = List<Rule>()
  groups = by_subject(width, cover)
  for at, group in groups {
    invariant every done in groups[..at] {
      every a in done {
        every b in done { follows(links, a.from, b.from) }
      }
    }

    links.append(links_within(group, proof_only(cover)))
  }

  links
}

fn links_within(group: [Rule], cover: ProofOnly<List<Rule>>) -> List<Rule> {
  proved require group.size > 0 and is_subject(cover, group)
  claim implies(cover, result) and are_links(cover, result)
  claim every a in group {
    every b in group { follows(result, a.from, b.from) }
  }

  first = group[0].from
  keys = Set.of(group.map(rule => rule.from)).into_list().filter(key => key != first)
  prove every key in keys {
    any rule in group { rule.from == key }
  }

  prove every rule in group { rule.from == first or keys.has(rule.from) }
  var links = List<Rule>()
  for at, key in keys {
    invariant every done in keys[..at] {
      follows(links, first, done) and follows(links, done, first)
    }

    prove follows(cover, first, key) and follows(cover, key, first)
    (there, back) = (link(first, key), link(key, first))
    links.push(there)
    links.push(back)
  }

  links
}

fn link(from: [Size], to: [Size]) -> Rule {
  claim result.from == from and is_subset(result.to, to)
  claim every field in to { from.has(field) or result.to.has(field) }

  Rule { from, to: to.filter(field => not from.has(field)) }
}

// Lists the fields that these rules name, beginning with the first one's left side.
fn fields_of(group: [Rule]) -> List<Size> {
  proved require group.size > 0
  claim has_no_repeats(result) and is_made_of(result, group)

  named = group.flat_map(rule => rule.from + rule.to)
  Set.of(group[0].from + named.sorted()).into_list()
}

// Removes each part whose fields are all in another.
fn drop_contained(edit parts: List<List<Size>>) {
  claim every part in parts { (old parts).has(part) }

  claim every part in old parts {
    any other in parts { is_subset(part, other) }
  }

  for at in reverse 0..parts.size {
    invariant every each in parts { (old parts).has(each) }
    invariant every each in old parts {
      any other in parts { is_subset(each, other) }
    }

    part = parts.remove(at)
    if not parts.any(other => part.all(field => other.has(field))) { parts.insert(at, part) }
  }
}

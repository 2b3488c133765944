// Proposes parts in third normal form, by Bernstein's synthesis. A part is the list of fields that
// one smaller record type has.

import ./cover { drop_redundant, grouped, minimal_cover }
import ./rules { Rule, all_fields, closure, determines, key_of }

// Each rule of `kept` fits in one of the parts.
pub data Design { parts: List<List<Size>>, kept: List<Rule> }

pub fn synthesize(width: Size, rules: [Rule]) -> Design {
  cover = minimal_cover(width, rules)

  // Keys that determine each other, such as a customer's number and e-mail address, share a part.
  // The links between them can make other rules redundant, and those have to go, or a part could
  // hold a field that depends on its keys only by way of another field.
  links = links_between_keys(width, cover)
  var kept = links + cover
  drop_redundant(width, edit kept, links.size)

  var parts = by_subject(width, kept).map(group => fields_of(group))
  drop_contained(edit parts)

  // Without a part that holds a key, nothing says which rows of the other parts go together.
  everything = all_fields(width)
  if not parts.any(part => determines(width, rules, part, everything)) {
    parts.push(key_of(width, rules, everything))
  }

  Design { parts: parts.sorted(), kept }
}

// Groups the rules whose left sides determine each other.
fn by_subject(width: Size, rules: [Rule]) -> List<List<Rule>> {
  rules.group_by(rule => closure(width, rules, rule.from)).values()
}

// Returns rules that lead from each subject's first key to its other keys, and back.
fn links_between_keys(width: Size, cover: [Rule]) -> List<Rule> {
  var links = List<Rule>()
  for group in by_subject(width, grouped(cover)) {
    for other in group[1..] {
      links.push(link(group[0].from, other.from))
      links.push(link(other.from, group[0].from))
    }
  }

  links
}

fn link(from: [Size], to: [Size]) -> Rule {
  Rule { from, to: to.filter(field => not from.has(field)) }
}

// Lists the fields that these rules name, beginning with the first one's left side.
fn fields_of(group: [Rule]) -> List<Size> {
  named = group.flat_map(rule => rule.from + rule.to)
  Set.of(group[0].from + named.sorted()).into_list()
}

// Removes each part whose fields are all in another.
fn drop_contained(edit parts: List<List<Size>>) {
  for at in reverse 0..parts.size {
    part = parts.remove(at)
    if not parts.any(other => part.all(field => other.has(field))) { parts.insert(at, part) }
  }
}

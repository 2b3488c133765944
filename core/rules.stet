// Dependencies between fields, and what follows from them. A field is its position in the wide
// record, and `width` is the number of fields that the record has.

import ./meaning {
  allows, are_below, are_within, fits, follows, has_all, has_no_repeats, is_ascending, is_subset,
  needs_all,
}

// Two rows that agree on every field of `from` also agree on every field of `to`.
pub data Rule { from: List<Size>, to: List<Size> }

// Whether a record with just these fields has all that the rule names.
pub fn Rule.fits_in(self, part: [Size]) -> Bool {
  claim result == fits(self, part)

  @from.all(field => part.has(field)) and @to.all(field => part.has(field))
}

// Lists the positions of this many fields, columns or tables, from 0.
pub fn all_positions(count: Size) -> List<Size> {
  claim result.size == count and every at, position in result { position == at }

  List.filled_by(count, at => at)
}

// Returns the positions in the part of those fields whose flags are set.
pub fn flagged_columns(part: [Size], flags: [Bool]) -> List<Size> {
  proved require are_below(part, flags.size)
  claim has_no_repeats(result) and are_below(result, part.size)
  claim every column, field in part { result.has(column) == flags[field] }

  all_positions(part.size).filter(column => flags[part[column]])
}

// Returns a flag for each field, which says whether `start` determines it.
pub fn closure(width: Size, rules: [Rule], start: [Size]) -> List<Bool> {
  proved require are_within(rules, width) and are_below(start, width)
  claim result.size == width and has_all(result, start) and allows(rules, result)
  claim flags_follow(rules, start, result)

  var known = List.filled(width, false)
  _ = mark(edit known, start)
  loop {
    invariant known.size == width and has_all(known, start) and flags_follow(rules, start, known)
    decreases unknown(known)

    spec before = known
    var has_grown = false
    for at, rule in rules {
      invariant known.size == width and has_all(known, start) and flags_follow(rules, start, known)
      invariant if has_grown {
        unknown(known) < unknown(before)
      } else {
        known == before and allows(rules[..at], known)
      }

      if rule.from.all(field => known[field]) and mark(edit known, rule.to) { has_grown = true }
    }

    if not has_grown { return known }
  }
}

// Any two rows that obey the rules and agree on `start` also agree on each known field.
pub spec fn flags_follow(rules: [Rule], start: [Size], known: [Bool]) -> Bool {
  every agreed: List<Bool> {
    if allows(rules, agreed) and has_all(agreed, start) {
      every field in 0..known.size {
        if known[field] { agreed.get(field) == true }
      }
    }
  }
}

pub spec fn unknown(known: [Bool]) -> Int { known.count(is_known => not is_known) }

// Sets the flags of these fields, and returns whether any of them was new.
pub fn mark(edit known: List<Bool>, fields: [Size]) -> Bool {
  proved require are_below(fields, known.size)
  claim known.size == old known.size and has_all(known, fields)
  claim every field in 0..known.size { known[field] == ((old known)[field] or fields.has(field)) }
  claim if result { unknown(known) < unknown(old known) } else { known == old known }

  var has_grown = false
  for field in fields {
    if not known[field] {
      known[field] = true
      has_grown = true
    }
  }

  has_grown
}

// Lists the fields that `start` determines.
pub fn determined_fields(width: Size, rules: [Rule], start: [Size]) -> List<Size> {
  proved require are_within(rules, width) and are_below(start, width)
  claim has_no_repeats(result) and are_below(result, width)
  claim every field in 0..width { result.has(field) == follows(rules, start, [field]) }

  flagged_columns(all_positions(width), closure(width, rules, start))
}

// Counts the fields that `start` determines.
pub fn reach(width: Size, rules: [Rule], start: [Size]) -> Size {
  proved require are_within(rules, width) and are_below(start, width)

  closure(width, rules, start).count(is_known => is_known)
}

pub fn determines(width: Size, rules: [Rule], from: [Size], to: [Size]) -> Bool {
  proved require are_within(rules, width) and are_below(from, width) and are_below(to, width)
  claim result == follows(rules, from, to)

  known = closure(width, rules, from)
  to.all(field => known[field])
}

// Drops fields of `from` until each one that's left is needed to determine `to`. It tries the last
// ones first, so that it prefers to keep those that were listed earlier.
pub fn shrink(width: Size, rules: [Rule], from: [Size], to: [Size]) -> List<Size> {
  proved require are_within(rules, width) and are_below(from, width) and are_below(to, width)
  claim if has_no_repeats(from) { has_no_repeats(result) }
  claim if is_ascending(from) { is_ascending(result) }
  claim is_subset(result, from) and needs_all(rules, result, to)
  claim if follows(rules, from, to) { follows(rules, result, to) }

  var needed = copy from
  for at, field in reverse from {
    invariant every tried in from[at..] {
      if needed.has(tried) {
        not follows(rules, needed.filter(other => other != tried), to)
      }
    }

    others = needed.filter(other => other != field)
    prove every tried in from[at + 1..] {
      if others.has(tried) {
        not follows(rules, others.filter(other => other != tried), to)
      }
    }

    if determines(width, rules, others, to) { needed = others }
  }

  needed
}

// Returns some of these fields that determine all of them, with none to spare.
pub fn key_of(width: Size, rules: [Rule], fields: [Size]) -> List<Size> {
  proved require are_within(rules, width) and are_below(fields, width)
  claim if has_no_repeats(fields) { has_no_repeats(result) }
  claim is_subset(result, fields)
    and follows(rules, result, fields)
    and needs_all(rules, result, fields)

  shrink(width, rules, fields, fields)
}

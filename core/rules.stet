// Dependencies between fields, and what follows from them. A field is its position in the wide
// record, and `width` is the number of fields that the record has.

// Two rows that agree on every field of `from` also agree on every field of `to`.
pub data Rule { from: List<Size>, to: List<Size> }

// Whether a record with just these fields has all that the rule names.
pub fn Rule.fits_in(self, part: [Size]) -> Bool {
  @from.all(field => part.has(field)) and @to.all(field => part.has(field))
}

pub fn all_fields(width: Size) -> List<Size> { List.filled_by(width, field => field) }

// Returns a flag for each field, which says whether `start` determines it.
pub fn closure(width: Size, rules: [Rule], start: [Size]) -> List<Bool> {
  var known = List.filled(width, false)
  _ = mark(edit known, start)
  loop {
    var has_grown = false
    for rule in rules {
      if rule.from.all(field => known[field]) and mark(edit known, rule.to) { has_grown = true }
    }

    if not has_grown { return known }
  }
}

// Sets the flags of these fields, and returns whether any of them was new.
fn mark(edit known: List<Bool>, fields: [Size]) -> Bool {
  var has_grown = false
  for field in fields {
    if not known[field] {
      known[field] = true
      has_grown = true
    }
  }

  has_grown
}

// Counts the fields that `start` determines.
pub fn reach(width: Size, rules: [Rule], start: [Size]) -> Int {
  closure(width, rules, start).count(is_known => is_known)
}

pub fn determines(width: Size, rules: [Rule], from: [Size], to: [Size]) -> Bool {
  known = closure(width, rules, from)
  to.all(field => known[field])
}

// Drops fields of `from` until each one that's left is needed to determine `to`. It tries the last
// ones first, so that it prefers to keep those that were listed earlier.
pub fn shrink(width: Size, rules: [Rule], from: [Size], to: [Size]) -> List<Size> {
  var needed = copy from
  for field in reverse from {
    others = needed.filter(other => other != field)
    if determines(width, rules, others, to) { needed = others }
  }

  needed
}

// Returns some of these fields that determine all of them, with none to spare.
pub fn key_of(width: Size, rules: [Rule], fields: [Size]) -> List<Size> {
  shrink(width, rules, fields, fields)
}

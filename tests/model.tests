// Slow, obvious versions of the textbook definitions. They call nothing of the package's.

import normalform { Dependency }

pub fn subsets(fields: [Text]) -> List<List<Text>> {
  var found: List<List<Text>> = [[]]
  for field in fields { found.append(found.map(subset => subset + [field])) }
  found
}

pub fn is_subset(some_fields: [Text], all_fields: [Text]) -> Bool {
  some_fields.all(field => all_fields.has(field))
}

pub fn without(fields: [Text], left_out: Str) -> List<Text> {
  fields.filter(field => field != left_out)
}

// Tries every way in which two rows could agree and differ. The dependency follows if no such pair
// breaks it while obeying the given ones.
pub fn follows(fields: [Text], given: [Dependency], from: [Text], to: [Text]) -> Bool {
  subsets(fields).all(agreed => {
    not is_subset(from, agreed)
      or is_subset(to, agreed)
      or given.any(each => is_subset(each.from, agreed) and not is_subset(each.to, agreed))
  })
}

// Whether `key` determines all of `part`, and has no field to spare.
pub fn is_key(fields: [Text], given: [Dependency], key: [Text], part: [Text]) -> Bool {
  is_subset(key, part)
    and follows(fields, given, key, part)
    and key.all(field => not follows(fields, given, without(key, field), part))
}

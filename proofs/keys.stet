// Carries keys and third normal form over from positions to names.

part of normalform

// These are the same fields, in any order.
spec fn Schema.are_same(self, places: [Size], names: [Text]) -> Bool {
  (every place in places { place < @fields.size })
    and are_among(names, @fields)
    and every place, name in @fields { places.has(place) == names.has(name) }
}

spec fn Schema.names_where(self, agreed: [Bool]) -> [Text] {
  claim result.size <= @fields.size and are_among(result, @fields)
  claim every place, name in @fields { result.has(name) == (agreed.get(place) == true) }

  @fields.filter(name => @fields.find(name) is some(place) and agreed.get(place) == true)
}

proof fn same_fields_agree(
  schema: Schema,
  places: [Size],
  names: [Text],
  flagged: [Bool],
  agreed: [Text],
) {
  require schema.are_same(places, names)
  require every place, name in schema.fields { agreed.has(name) == (flagged.get(place) == true) }
  claim has_all(flagged, places) == are_among(names, agreed)

  // Each position has a name.
  prove every place in places { names.has(schema.fields[place]) }

  // Each name has a position.
  prove every name in names {
    schema.fields.find(name) is some(place) and places.has(place)
  }
}

proof fn same_rules_agree(schema: Schema, flagged: [Bool], agreed: [Text]) {
  require every place, name in schema.fields { agreed.has(name) == (flagged.get(place) == true) }
  claim allows(schema.rules, flagged) == permit(schema.dependencies, agreed)
}

proof fn same_fields_follow(
  schema: Schema,
  from: [Size],
  from_names: [Text],
  to: [Size],
  to_names: [Text],
) {
  require schema.are_same(from, from_names) and schema.are_same(to, to_names)
  claim follows(schema.rules, from, to) == entail(schema.dependencies, from_names, to_names)

  // Any names can stand for flags.
  prove every agreed: List<Text> {
    if follows(schema.rules, from, to)
        and permit(schema.dependencies, agreed)
        and are_among(from_names, agreed) {
      are_among(to_names, agreed)
    }
  } by {
    // The rules allow those flags.
    same_rules_agree(schema, flags(schema.fields, agreed), agreed)

    // The flags have all of `from`.
    same_fields_agree(schema, from, from_names, flags(schema.fields, agreed), agreed)

    // So they have all of `to`, and so do the names.
    same_fields_agree(schema, to, to_names, flags(schema.fields, agreed), agreed)
  }

  // Any flags can stand for names.
  prove every flagged: List<Bool> {
    if entail(schema.dependencies, from_names, to_names)
        and allows(schema.rules, flagged)
        and has_all(flagged, from) {
      has_all(flagged, to)
    }
  } by {
    // The dependencies permit those names.
    same_rules_agree(schema, flagged, schema.names_where(flagged))
    same_fields_agree(schema, from, from_names, flagged, schema.names_where(flagged))
    same_fields_agree(schema, to, to_names, flagged, schema.names_where(flagged))
  }
}

proof fn same_fields_are_a_key(
  schema: Schema,
  key: [Size],
  key_names: [Text],
  part: [Size],
  names: [Text],
) {
  require schema.are_same(key, key_names)
    and schema.are_same(part, names)
    and is_key(schema.rules, key, part)
  claim schema.is_key_of(key_names, names)

  prove every place, name in schema.fields {
    if key.has(place) {
      not entail(schema.dependencies, key_names.filter(other => other != name), names)
    }
  } by {
    same_fields_follow(
      schema,
      key.filter(other => other != place),
      key_names.filter(other => other != name),
      part,
      names,
    )
  }
}

proof fn only_a_key_determines(rules: [Rule], field: Size, part: [Size], from: List<Size>) {
  require needs_a_key(rules, field, part) and is_subset(from, part) and not from.has(field)
  require follows(rules, from, [field])
  claim follows(rules, from, part)
}

proof fn same_fields_are_normal(schema: Schema, part: [Size], names: [Text]) {
  require part.size <= max_items
    and schema.are_same(part, names)
    and is_third_normal_form(schema.rules, part)
  claim schema.has_third_normal_form(names)

  prove every place, name in schema.fields {
    every key: List<Size> {
      if key.has(place) and is_key(schema.rules, key, part) { schema.is_in_key_of(name, names) }
    }
  } by {
    key_names = schema.names_where(range_list(0, schema.fields.size).map(each => key.has(each)))
    same_fields_are_a_key(schema, key, key_names, part, names)
  }

  prove every place, name in schema.fields {
    every from_names: List<Text> {
      if needs_a_key(schema.rules, place, part)
          and are_among(from_names, names)
          and not from_names.has(name)
          and entail(schema.dependencies, from_names, [name]) {
        entail(schema.dependencies, from_names, names)
      }
    }
  } by {
    from = part.filter(each => from_names.has(schema.fields[each]))
    same_fields_follow(schema, from, from_names, [place], [name])

    // By position, these fields determine the whole part.
    only_a_key_determines(schema.rules, place, part, from)

    // So they do by name too.
    same_fields_follow(schema, from, from_names, part, names)
  }

  prove every place, name in schema.fields {
    if names.has(name) {
      is_in_a_key(schema.rules, place, part) or needs_a_key(schema.rules, place, part)
    }
  }
}

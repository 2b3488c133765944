// Carries what a split keeps and loses over from positions to names.

part of normalform

proof fn same_fields_are_enforced(
  own: Decomposition,
  from: [Size],
  from_names: [Text],
  to: [Size],
  to_names: [Text],
) {
  require own.schema.are_same(from, from_names) and own.schema.are_same(to, to_names)
  claim follows(own.kept, from, to) == enforce(own.types, from_names, to_names)

  schema = own.schema
  prove every agreed: List<Text> {
    if follows(own.kept, from, to)
        and all_permit(own.types, agreed)
        and are_among(from_names, agreed) {
      are_among(to_names, agreed)
    }
  } by {
    // Names stand for flags, and below, flags stand for names.
    same_fields_agree(schema, from, from_names, flags(schema.fields, agreed), agreed)
  }

  prove every flagged: List<Bool> {
    if enforce(own.types, from_names, to_names)
        and allows(own.kept, flagged)
        and has_all(flagged, from) {
      has_all(flagged, to)
    }
  } by {
    agreed = schema.names_where(flagged)
    prove allows(own.kept, flags(schema.fields, agreed))
    same_fields_agree(schema, from, from_names, flagged, agreed)
    same_fields_agree(schema, to, to_names, flagged, agreed)
  }
}

proof fn rest_is_lost(
  own: Decomposition,
  rest: Rule,
  lost: Dependency,
  rule: Rule,
  declared: Dependency,
) {
  require is_rest_of(own.kept, rest, rule)
  require is_named(own.schema.fields, rest.from, lost.from)
    and is_named(own.schema.fields, rest.to, lost.to)
  require is_named(own.schema.fields, rule.from, declared.from)
    and is_named(own.schema.fields, rule.to, declared.to)
  claim is_lost_part_of(own.types, lost, declared)

  prove every at, name in declared.to {
    follows(own.kept, rule.from, [rule.to[at]]) == enforce(own.types, declared.from, [name])
  } by {
    same_fields_are_enforced(own, rule.from, declared.from, [rule.to[at]], [name])
  }
}

internal proof fn nothing_is_lost(
  types: [RecordType],
  dependencies: [Dependency],
  lost: [Dependency],
) {
  require every agreed: List<Text> { all_permit(types, agreed) == permit(dependencies, agreed) }
  claim every each in lost {
    every declared in dependencies {
      if each.to.size > 0 { not is_lost_part_of(types, each, declared) }
    }
  }
}

proof fn most_is_enforced(own: Decomposition) {
  require every rule in own.schema.rules { keeps_most(own.schema.rules, own.parts, own.kept, rule) }
  claim own.enforces_all_it_could()

  prove every at, declared in own.schema.dependencies {
    every column, name in declared.to {
      if own.could_enforce(declared.from, name) { enforce(own.types, declared.from, [name]) }
    }
  } by {
    rule = own.schema.rules[at]
    same_fields_follow_in_parts(own, rule.from, declared.from, rule.to[column], name)
    same_fields_are_enforced(own, rule.from, declared.from, [rule.to[column]], [name])
  }
}

proof fn same_fields_follow_in_parts(
  own: Decomposition,
  from: [Size],
  from_names: [Text],
  place: Size,
  name: Text,
) {
  require own.schema.are_same(from, from_names) and own.schema.fields.get(place) == name
  require own.could_enforce(from_names, name)
  claim follows_in_parts(own.schema.rules, own.parts, from, place)

  schema = own.schema
  prove every flagged: List<Bool> {
    if has_all(flagged, from)
        and every part in own.parts { is_closed_in(schema.rules, part, flagged) } {
      flagged.get(place) == true
    }
  } by {
    agreed = schema.names_where(flagged)
    same_fields_agree(schema, from, from_names, flagged, agreed)
    prove every at, each in own.types { schema.permits_in(each.fields, agreed) } by {
      closed_part_permits(schema, own.parts[at], each.fields, flagged, agreed)
    }
  }
}

proof fn closed_part_permits(
  schema: Schema,
  part: [Size],
  names: [Text],
  flagged: [Bool],
  agreed: [Text],
) {
  require is_named(schema.fields, part, names) and is_closed_in(schema.rules, part, flagged)
  require every place, name in schema.fields { agreed.has(name) == (flagged.get(place) == true) }
  claim schema.permits_in(names, agreed)

  from = part.filter(each => flagged.get(each) == true)
  from_names = names.filter(each => agreed.has(each))
  prove every at, name in names {
    follows(schema.rules, from, [part[at]]) == entail(schema.dependencies, from_names, [name])
  } by {
    same_fields_follow(schema, from, from_names, [part[at]], [name])
  }
}

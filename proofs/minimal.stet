// Why a minimal cover still has nothing to spare, once its rules are grouped and named.

part of normalform

// No two joined rules have the same left side, and each field on their right is a single rule's.
spec fn are_joined_from(joined: [Rule], singles: [Rule]) -> Bool {
  joined.all_distinct(rule => rule.from) and every rule in joined {
    every field in rule.to {
      any single in singles { single.from == rule.from and single.to.has(field) }
    }
  }
}

proof fn nothing_is_spare(schema: Schema, singles: [Rule], joined: [Rule], named: [Dependency]) {
  require are_minimal(schema.rules, singles)
  require are_joined_from(joined, singles) and are_named(schema.fields, joined, named)
  claim schema.has_none_to_spare(named)

  prove every at, each in named {
    every column, name in each.to {
      takes_all(schema.dependencies, each.from, name) and not is_spare(named, at, name)
    }
  } by {
    field = joined[at].to[column]
    if singles.first_where(rule => rule.from == joined[at].from and rule.to.has(field))
        is some(single) {
      prove single.to == [field]
      same_fields_take_all(schema, single.from, each.from, single.to, name)
      needed_field_is_not_spare(schema, singles, joined, named, single, at, column)
    }
  }
}

proof fn same_fields_take_all(
  schema: Schema,
  from: [Size],
  from_names: [Text],
  to: [Size],
  name: Text,
) {
  require schema.are_same(from, from_names)
    and schema.are_same(to, [name])
    and needs_all(schema.rules, from, to)
  claim takes_all(schema.dependencies, from_names, name)

  prove every place, each in schema.fields {
    if from.has(place) {
      not entail(schema.dependencies, from_names.filter(other => other != each), [name])
    }
  } by {
    same_fields_follow(
      schema,
      from.filter(other => other != place),
      from_names.filter(other => other != each),
      to,
      [name],
    )
  }
}

// Two rows that break only the single rule also break only this field of the joined one.
proof fn needed_field_is_not_spare(
  schema: Schema,
  singles: [Rule],
  joined: [Rule],
  named: [Dependency],
  single: Rule,
  at: Int,
  column: Int,
) {
  require are_joined_from(joined, singles) and are_named(schema.fields, joined, named)
  require 0 <= at < joined.size and 0 <= column < joined[at].to.size
  require single.from == joined[at].from
    and single.to == [joined[at].to[column]]
    and is_needed(singles, single)
  claim not is_spare(named, at, named[at].to[column])

  name = named[at].to[column]
  prove every flagged: List<Bool> {
    if allows(singles.filter(other => other != single), flagged)
        and has_all(flagged, single.from)
        and not has_all(flagged, single.to) {
      not is_spare(named, at, name)
    }
  } by {
    agreed = schema.names_where(flagged)
    prove every i, rule in joined {
      has_all(flagged, rule.from) == are_among(named[i].from, agreed)
    }

    prove permit_except(named, at, name, agreed) and not permit(named, agreed)
  }
}

proof fn left_sides_differ(schema: Schema, joined: [Rule], named: [Dependency]) {
  require joined.all_distinct(rule => rule.from)
    and every rule in joined { is_ascending(rule.from) }
  require are_named(schema.fields, joined, named)
  claim every j, later in named {
    every earlier in named[..j] {
      not (are_among(earlier.from, later.from) and are_among(later.from, earlier.from))
    }
  }

  prove every j in 0..named.size {
    every i in 0..j {
      if are_among(named[i].from, named[j].from) and are_among(named[j].from, named[i].from) {
        joined[i].from == joined[j].from
      }
    }
  } by {
    same_members_sorted(joined[i].from, joined[j].from, (a, b) => a < b)
  }
}

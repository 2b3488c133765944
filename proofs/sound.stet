// Relates the dependencies that each table obeys to those that the wide rows obey.

part of normalform

// Flags the fields in which two wide rows have the same values.
spec fn Schema.agreement<V: Exact + Equal>(self, a: [V], b: [V]) -> [Bool] {
  claim result.size == @fields.size
    and every field in 0..@fields.size { result[field] == (a.get(field) == b.get(field)) }

  range_list(0, @fields.size).map(field => a.get(field) == b.get(field))
}

// The two rows have the same values in just the `agreed` fields.
spec fn agree_on_just<V: Exact + Equal>(fields: [Text], a: [V], b: [V], agreed: [Text]) -> Bool {
  every at, name in fields { agreed.has(name) == (a.get(at) == b.get(at)) }
}

// Two rows obey these dependencies exactly when those permit the fields that the rows agree on.
proof fn obeyed_is_permitted<V: Exact + Equal>(
  fields: [Text],
  dependencies: [Dependency],
  a: [V],
  b: [V],
  agreed: [Text],
) {
  require agree_on_just(fields, a, b, agreed)
  require every each in dependencies { are_among(each.from, fields) and are_among(each.to, fields) }
  claim permit(dependencies, agreed)
    == every each in dependencies { not violate(fields, each, a, b) }
}

proof fn pieces_agree_as_rows_do<V: Exact + Equal>(
  fields: [Text],
  part: [Size],
  names: [Text],
  a: [V],
  b: [V],
  piece_a: [V],
  piece_b: [V],
  agreed: [Text],
) {
  require is_named(fields, part, names) and agree_on_just(fields, a, b, agreed)
  require is_piece(piece_a, a, part) and is_piece(piece_b, b, part)
  claim agree_on_just(names, piece_a, piece_b, agreed)
}

// Two wide rows that sound tables hold obey the kept rules.
proof fn held_rows_obey_kept<V: Key + Copy + Owned>(
  own: Decomposition,
  tables: [Table<V>],
  a: [V],
  b: [V],
) {
  require own.are_sound(tables) and own.hold(tables, a) and own.hold(tables, b)
  claim allows(own.kept, own.schema.agreement(a, b))

  agreed = own.schema.names_where(own.schema.agreement(a, b))
  prove every at, each in own.types { permit(each.dependencies, agreed) } by {
    part = own.parts[at]
    if tables[at].rows.first_where(piece => is_piece(piece, a, part)) is some(piece_a) {
      if tables[at].rows.first_where(piece => is_piece(piece, b, part)) is some(piece_b) {
        obeyed_is_permitted(each.fields, each.dependencies, piece_a, piece_b, agreed)
      }
    }
  }
}

// The kept rules and the lost ones together say all that the declared ones do.
proof fn kept_and_lost_suffice(kept: [Rule], rules: [Rule], lost: [Rule], agreed: List<Bool>) {
  require are_unmet(kept, rules, lost) and allows(kept, agreed) and allows(lost, agreed)
  claim allows(rules, agreed)
}

// Wide rows that sound tables hold can only break a declared dependency by breaking a lost one.
proof fn only_lost_can_break<V: Key + Copy + Owned>(
  own: Decomposition,
  tables: [Table<V>],
  rows: [List<V>],
) {
  require own.are_sound(tables) and every row in rows { own.hold(tables, row) }
  claim if every rule in own.lost { obey(rows, rule) } { own.schema.accepts(rows) }

  schema = own.schema
  if every rule in own.lost { obey(rows, rule) } {
    prove every a in rows {
      every b in rows {
        every rule in schema.rules { not contradict(rule, a, b) }
      }
    } by {
      held_rows_obey_kept(own, tables, a, b)
      prove allows(own.lost, schema.agreement(a, b))
      kept_and_lost_suffice(own.kept, schema.rules, own.lost, schema.agreement(a, b))
    }

    named_rows_agree(schema.fields, schema.rules, schema.dependencies, rows)
  }
}

// Two rows that obey the declared dependencies also obey those of every type.
proof fn types_permit_obedient_rows(own: Decomposition, a: [Text], b: [Text]) {
  require every each in own.schema.dependencies { not violate(own.schema.fields, each, a, b) }
  claim all_permit(own.types, own.schema.names_where(own.schema.agreement(a, b)))

  schema = own.schema
  agreed = schema.names_where(schema.agreement(a, b))
  prove every at, each in schema.dependencies {
    is_named(schema.fields, schema.rules[at].from, each.from)
      and is_named(schema.fields, schema.rules[at].to, each.to)
      and are_among(each.from, schema.fields)
      and are_among(each.to, schema.fields)
  }

  obeyed_is_permitted(schema.fields, schema.dependencies, a, b, agreed)
}

// Tables that were split from acceptable rows are sound.
internal proof fn split_tables_are_sound(
  own: Decomposition,
  tables: [Table<Text>],
  rows: [List<Text>],
) {
  require own.schema.accepts(rows) and own.are_split_from(tables, rows)
  claim own.are_sound(tables)

  schema = own.schema
  prove every at, each in own.types {
    every piece_a in tables[at].rows {
      every piece_b in tables[at].rows {
        every dependency in each.dependencies {
          not violate(each.fields, dependency, piece_a, piece_b)
        }
      }
    }
  } by {
    part = own.parts[at]
    if rows.first_where(row => is_piece(piece_a, row, part)) is some(a) {
      if rows.first_where(row => is_piece(piece_b, row, part)) is some(b) {
        agreed = schema.names_where(schema.agreement(a, b))
        types_permit_obedient_rows(own, a, b)
        pieces_agree_as_rows_do(schema.fields, part, each.fields, a, b, piece_a, piece_b, agreed)
        obeyed_is_permitted(each.fields, each.dependencies, piece_a, piece_b, agreed)
      }
    }
  }
}

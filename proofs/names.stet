// Carries what core/ proves about positions over to the fields' names.

part of normalform

spec fn is_named(fields: [Text], places: [Size], names: [Text]) -> Bool {
  places.size == names.size
    and every at, place in places { place < fields.size and fields[place] == names[at] }
}

spec fn are_named(fields: [Text], rules: [Rule], dependencies: [Dependency]) -> Bool {
  rules.size == dependencies.size and every at, rule in rules {
    is_named(fields, rule.from, dependencies[at].from)
      and is_named(fields, rule.to, dependencies[at].to)
  }
}

spec fn flags(fields: [Text], agreed: [Text]) -> [Bool] { fields.map(name => agreed.has(name)) }

proof fn named_fields_agree(fields: [Text], places: [Size], names: [Text], agreed: [Text]) {
  require is_named(fields, places, names)
  claim has_all(flags(fields, agreed), places) == are_among(names, agreed)
}

proof fn named_rules_agree(
  fields: [Text],
  rules: [Rule],
  dependencies: [Dependency],
  agreed: [Text],
) {
  require are_named(fields, rules, dependencies)
  claim allows(rules, flags(fields, agreed)) == permit(dependencies, agreed)

  prove every at, rule in rules {
    has_all(flags(fields, agreed), rule.from) == are_among(dependencies[at].from, agreed)
      and has_all(flags(fields, agreed), rule.to) == are_among(dependencies[at].to, agreed)
  } by {
    named_fields_agree(fields, rule.from, dependencies[at].from, agreed)
    named_fields_agree(fields, rule.to, dependencies[at].to, agreed)
  }
}

proof fn named_values_agree<V: Exact + Equal>(
  fields: [Text],
  places: [Size],
  names: [Text],
  a: [V],
  b: [V],
) {
  require are_distinct(fields) and is_named(fields, places, names)
  claim agree(a, b, places) == agree_on(fields, a, b, names)
}

proof fn named_rows_agree<V: Exact + Equal>(schema: Schema, rows: [List<V>]) {
  claim every at, rule in schema.rules {
    every a in rows {
      every b in rows {
        contradict(rule, a, b) == violate(schema.fields, schema.dependencies[at], a, b)
      }
    }
  } by {
    named_values_agree(schema.fields, rule.from, schema.dependencies[at].from, a, b)
    named_values_agree(schema.fields, rule.to, schema.dependencies[at].to, a, b)
  }
}

proof fn named_pieces_agree<V: Exact + Equal>(
  schema: Schema,
  placed: [List<Size>],
  parts: [List<Text>],
  rows: [List<V>],
  whole: [V],
) {
  require placed.size == parts.size
    and every at, part in placed { is_named(schema.fields, part, parts[at]) }
  require whole.size == schema.fields.size and is_pieced_from(rows, placed, whole)
  claim schema.is_pieced_together(whole, parts, rows)

  prove every at, part in placed {
    every row in rows {
      agree(row, whole, part) == agree_on(schema.fields, row, whole, parts[at])
    }
  } by {
    named_values_agree(schema.fields, part, parts[at], row, whole)
  }
}

// Tables that were split from acceptable rows hold just those rows.
internal proof fn split_tables_hold_their_rows(
  decomposition: Decomposition,
  tables: [Table<Text>],
  rows: [List<Text>],
) {
  require decomposition.schema.accepts(rows) and decomposition.are_split_from(tables, rows)
  claim every row: List<Text> { decomposition.hold(tables, row) == rows.has(row) }
  claim decomposition.all_match(tables)

  named_rows_agree(decomposition.schema, rows)
  prove obey_all(rows, decomposition.schema.rules)
  prove every row: List<Text> {
    if decomposition.hold(tables, row) { is_pieced_from(rows, decomposition.parts, row) }
  }

  prove every row in rows { decomposition.hold(tables, row) }
}

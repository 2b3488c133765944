// Carries what core/ proves about positions over to the fields' names.

part of normalform

spec fn is_named(fields: [Text], places: [Size], names: [Text]) -> Bool {
  places.size == names.size
    and every at, place in places { place < fields.size and fields[place] == names[at] }
}

spec fn are_named(fields: [Text], rules: [Rule], dependencies: [Dependency]) -> Bool {
  rules.size == dependencies.size and every at, rule in rules {
    is_named(fields, rule.from, dependencies[at].from)
      and is_named(fields, rule.to, dependencies[at].to)
  }
}

spec fn are_frozen(frozen: [Frozen<Dependency>], dependencies: [Dependency]) -> Bool {
  frozen.size == dependencies.size and every at, each in frozen { each.value == dependencies[at] }
}

spec fn flags(fields: [Text], agreed: [Text]) -> [Bool] { fields.map(name => agreed.has(name)) }

spec fn say_the_same(fields: [Text], kept: [Rule], types: [RecordType]) -> Bool {
  every agreed: List<Text> {
    all_permit(types, agreed) == allows(kept, flags(fields, agreed))
  }
}

proof fn named_rules_agree(
  fields: [Text],
  rules: [Rule],
  dependencies: [Dependency],
  agreed: [Text],
) {
  require are_named(fields, rules, dependencies)
  claim allows(rules, flags(fields, agreed)) == permit(dependencies, agreed)
}

proof fn named_rows_agree<V: Exact + Equal>(
  fields: [Text],
  rules: [Rule],
  dependencies: [Dependency],
  rows: [List<V>],
) {
  require are_distinct(fields) and are_named(fields, rules, dependencies)
  claim every at, rule in rules {
    every a in rows {
      every b in rows {
        contradict(rule, a, b) == violate(fields, dependencies[at], a, b)
      }
    }
  }
}

proof fn named_pieces_agree<V: Exact + Equal>(
  schema: Schema,
  placed: [List<Size>],
  parts: [List<Text>],
  rows: [List<V>],
  whole: [V],
) {
  require placed.size == parts.size
    and every at, part in placed { is_named(schema.fields, part, parts[at]) }
  claim schema.is_pieced_together(whole, parts, rows)
    == (whole.size == schema.fields.size and is_pieced_from(rows, placed, whole))
}

// Tables that were split from acceptable rows hold just those rows.
internal proof fn split_tables_hold_their_rows(
  decomposition: Decomposition,
  tables: [Table<Text>],
  rows: [List<Text>],
) {
  require decomposition.schema.accepts(rows) and decomposition.are_split_from(tables, rows)
  claim every row: List<Text> { decomposition.hold(tables, row) == rows.has(row) }
  claim decomposition.all_match(tables)

  schema = decomposition.schema
  named_rows_agree(schema.fields, schema.rules, schema.dependencies, rows)
}

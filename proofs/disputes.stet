// Carries what core/ proves about contests over to disputes, which name their fields.

part of normalform

// The dispute is over the contest's dependency and field, and has all of its rows.
spec fn Dispute.shows<V: Key + Copy + Owned>(self, contest: Contest, schema: Schema) -> Bool {
  schema.dependencies.get(contest.rule) == @dependency
    and schema.fields.get(contest.field) == @field
    and every side in contest.sides {
      any each in @candidates { each.rows == side }
    }
}

proof fn names_have_values<V: Exact + Equal>(
  fields: [Text],
  places: [Size],
  names: [Text],
  rows: [List<V>],
  values: [V],
) {
  require are_distinct(fields) and is_named(fields, places, names)
  claim every row in rows {
    has_values(fields, row, names, values) == is_piece(values, row, places)
  }
}

proof fn named_rows_clash<V: Exact + Equal>(
  schema: Schema,
  rule: Int,
  field: Size,
  a: [V],
  b: [V],
) {
  require 0 <= rule < schema.rules.size and field < schema.fields.size
  require schema.rules[rule].to.has(field)
  claim clash_on(schema.fields, schema.dependencies[rule], schema.fields[field], a, b)
    == clash(a, b, schema.rules[rule].from, field)
}

proof fn disputes_show_contests<V: Key + Copy + Owned>(
  schema: Schema,
  rows: [List<V>],
  contests: [Contest],
  disputes: [Dispute<V>],
) {
  require are_contests(contests, rows, schema.rules)
  require disputes.size == contests.size
    and every at, each in disputes { each.shows(contests[at], schema) }
  claim show_every_clash(schema.fields, schema.dependencies, rows, disputes)

  prove every i, dependency in schema.dependencies {
    every j, name in dependency.to {
      every at, a in rows {
        every b in rows {
          if clash_on(schema.fields, dependency, name, a, b) {
            any each in disputes {
              each.dependency == dependency and each.field == name and each.lists(at)
            }
          }
        }
      }
    }
  } by {
    field = schema.rules[i].to[j]
    named_rows_clash(schema, i, field, a, b)
    prove cover_clashes(contests, rows, i, schema.rules[i].from, field)
    if contests.find_where(each => each.rule == i and each.field == field and each.has(at))
        is some(k) {
      prove disputes[k].lists(at)
    }
  }
}

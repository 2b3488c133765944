// Carries what core/ proves about contests over to disputes, which name their fields.

part of normalform

// The dispute is over the contest's dependency and field, and has all of its rows.
spec fn Dispute.shows<V: Key + Copy + Owned>(self, contest: Contest, schema: Schema) -> Bool {
  schema.dependencies.get(contest.rule) == @dependency.value
    and schema.fields.get(contest.field) == @field
    and every side in contest.sides {
      any each in @candidates { each.rows == side }
    }
}

spec fn Candidate.stands_for<V: Key + Copy + Owned>(
  self,
  side: [Size],
  rows: [List<V>],
  field: Size,
) -> Bool {
  @rows == side
    and @votes == count_different(rows, side)
    and side.size > 0
    and side[0] < rows.size
    and rows[side[0]].get(field) == @value
}

spec fn stand_for<V: Key + Copy + Owned>(
  candidates: [Candidate<V>],
  sides: [List<Size>],
  rows: [List<V>],
  field: Size,
) -> Bool {
  candidates.size == sides.size
    and every at, each in candidates { each.stands_for(sides[at], rows, field) }
}

spec fn have_different_values<V: Key + Copy + Owned>(candidates: [Candidate<V>]) -> Bool {
  every j in 0..candidates.size {
    every i in 0..j { candidates[i].value != candidates[j].value }
  }
}

// These are the same candidates, by most votes.
spec fn are_ranked<V: Key + Copy + Owned>(
  ranked: [Candidate<V>],
  unranked: [Candidate<V>],
) -> Bool {
  ranked.size == unranked.size
    and (every each in ranked {
      any own in unranked { identical(each, own) }
    })
    and (every own in unranked {
      any each in ranked { each.rows == own.rows }
    })
    and have_different_values(ranked)
    and every j in 0..ranked.size {
      every i in 0..j { ranked[i].votes >= ranked[j].votes }
    }
}

proof fn sides_have_different_values<V: Key + Copy + Owned>(
  rows: [List<V>],
  from: [Size],
  field: Size,
  sides: [List<Size>],
  candidates: [Candidate<V>],
) {
  require divide_group(sides, rows, from, field) and stand_for(candidates, sides, rows, field)
  claim have_different_values(candidates)
}

proof fn name_has_value<V: Exact + Equal>(fields: [Text], place: Size, rows: [List<V>], value: V) {
  require are_distinct(fields) and place < fields.size
  claim every row in rows {
    has_value(fields, row, fields[place], value) == (row.get(place) == value)
  }
}

proof fn sides_are_candidates<V: Key + Copy + Owned>(
  fields: [Text],
  places: [Size],
  from: [Text],
  field: Size,
  rows: [List<V>],
  sides: [List<Size>],
  shared: [V],
  candidates: [Candidate<V>],
) {
  require are_distinct(fields) and is_named(fields, places, from) and field < fields.size
  require divide_group(sides, rows, places, field) and is_piece(shared, rows[sides[0][0]], places)
  require stand_for(candidates, sides, rows, field)
  claim every each in candidates { each.is_true_of(fields, from, shared, fields[field], rows) }
  claim every at, row in rows {
    if has_values(fields, row, from, shared) {
      any each in candidates { each.rows.has(at) }
    }
  }

  first = rows[sides[0][0]]

  // Without the steps below, the search is too long for some of an importer's types of value.
  // The rows that have the shared values are those of the first row's group.
  prove every row in rows {
    has_values(fields, row, from, shared) == agree(first, row, places)
  }

  // So each candidate lists just the rows of that group that have its value.
  prove every i, each in candidates {
    each.is_true_of(fields, from, shared, fields[field], rows)
  } by {
    // A value is the same by its field's name as by its position.
    name_has_value(fields, field, rows, each.value)
    prove agree(first, rows[sides[i][0]], places)
  }
}

proof fn ranked_candidates_make_dispute<V: Key + Copy + Owned>(
  schema: Schema,
  contest: Contest,
  rows: [List<V>],
  unranked: [Candidate<V>],
  dispute: Dispute<V>,
) {
  require contest.is_true_of(rows, schema.rules)
    and stand_for(unranked, contest.sides, rows, contest.field)
  require dispute.dependency.value == schema.dependencies[contest.rule]
    and schema.fields.get(contest.field) == dispute.field
  require is_piece(dispute.shared, rows[contest.sides[0][0]], schema.rules[contest.rule].from)
  require are_ranked(dispute.candidates, unranked)
  claim dispute.is_true_of(schema.fields, schema.dependencies, rows)
  claim dispute.shows(contest, schema)

  (rule, dependency) = (schema.rules[contest.rule], dispute.dependency.value)
  sides_are_candidates(
    schema.fields, rule.from, dependency.from, contest.field, rows, contest.sides, dispute.shared,
    unranked,
  )

  // The field is on the dependency's right. An importer's short search needs this step.
  prove is_named(schema.fields, rule.to, dependency.to) and dependency.to.has(dispute.field)
}

proof fn named_rows_clash<V: Exact + Equal>(
  schema: Schema,
  rule: Int,
  field: Size,
  a: [V],
  b: [V],
) {
  require 0 <= rule < schema.rules.size and field < schema.fields.size
  require schema.rules[rule].to.has(field)
  claim clash_on(schema.fields, schema.dependencies[rule], schema.fields[field], a, b)
    == clash(a, b, schema.rules[rule].from, field)
}

proof fn disputes_show_contests<V: Key + Copy + Owned>(
  schema: Schema,
  rows: [List<V>],
  contests: [Contest],
  disputes: [Dispute<V>],
) {
  require are_contests(contests, rows, schema.rules)
  require disputes.size == contests.size
    and every at, each in disputes { each.shows(contests[at], schema) }
  claim show_every_clash(schema.fields, schema.dependencies, rows, disputes)

  prove every i, dependency in schema.dependencies {
    every j, name in dependency.to {
      every at, a in rows {
        every b in rows {
          if clash_on(schema.fields, dependency, name, a, b) {
            any each in disputes {
              each.dependency.value == dependency and each.field == name and each.lists(at)
            }
          }
        }
      }
    }
  } by {
    field = schema.rules[i].to[j]
    named_rows_clash(schema, i, field, a, b)
  }
}

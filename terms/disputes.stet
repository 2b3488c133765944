// Terms for claims about disputes and their candidates.

part of normalform

// The row has this value in the field of this name.
spec fn has_value<V: Exact + Equal>(fields: [Text], row: [V], name: Text, value: V) -> Bool {
  every at, each in fields {
    if each == name { row.get(at) == value }
  }
}

spec fn has_values<V: Exact + Equal>(fields: [Text], row: [V], names: [Text], values: [V]) -> Bool {
  names.size == values.size and every at, name in names { has_value(fields, row, name, values[at]) }
}

// The rows agree on the dependency's `from`, but differ in this field of its `to`.
spec fn clash_on<V: Exact + Equal>(
  fields: [Text],
  dependency: Dependency,
  name: Text,
  a: [V],
  b: [V],
) -> Bool {
  dependency.to.has(name)
    and agree_on(fields, a, b, dependency.from)
    and not agree_on(fields, a, b, [name])
}

// Counts the rows with these numbers that don't repeat an earlier row.
spec fn count_different<V: Exact + Equal>(rows: [List<V>], numbers: [Size]) -> Int {
  numbers.count(at => at < rows.size and not rows[..at].has(rows[at]))
}

// It lists just the rows that have the shared values and its own, and each different one votes.
spec fn Candidate.is_true_of<V: Key + Copy + Owned>(
  self,
  fields: [Text],
  from: [Text],
  shared: [V],
  name: Text,
  rows: [List<V>],
) -> Bool {
  @rows.size > 0
    and is_ascending(@rows)
    and are_below(@rows, rows.size)
    and @votes == count_different(rows, @rows)
    and every at, row in rows {
      @rows.has(at)
        == (has_values(fields, row, from, shared) and has_value(fields, row, name, @value))
    }
}

spec fn Dispute.lists<V: Key + Copy + Owned>(self, row: Int) -> Bool {
  any each in @candidates { each.rows.has(row) }
}

// It lists a whole group of rows, under two or more different values that come by most votes.
spec fn Dispute.is_true_of<V: Key + Copy + Owned>(
  self,
  fields: [Text],
  dependencies: [Dependency],
  rows: [List<V>],
) -> Bool {
  dependencies.has(@dependency.value)
    and @dependency.to.has(@field)
    and @candidates.size > 1
    and (every each in @candidates {
      each.is_true_of(fields, @dependency.from, @shared, @field, rows)
    })
    and (every j, later in @candidates {
      every earlier in @candidates[..j] {
        earlier.value != later.value and earlier.votes >= later.votes
      }
    })
    and every at, row in rows {
      if has_values(fields, row, @dependency.from, @shared) { @lists(at) }
    }
}

// A row that clashes with another is listed in a dispute over that dependency and field.
spec fn show_every_clash<V: Key + Copy + Owned>(
  fields: [Text],
  dependencies: [Dependency],
  rows: [List<V>],
  disputes: [Dispute<V>],
) -> Bool {
  every dependency in dependencies {
    every name in dependency.to {
      every at, a in rows {
        if any b in rows { clash_on(fields, dependency, name, a, b) } {
          any each in disputes {
            each.dependency.value == dependency and each.field == name and each.lists(at)
          }
        }
      }
    }
  }
}

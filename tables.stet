// Splits wide rows into a table for each record type.

part of normalform

// The rows of one record type. Each has a value for each of `fields`, in that order.
pub data Table<V: Owned> { fields: List<Text>, rows: List<List<V>> }

// Every dependency that the rows break, as `Schema.violations` reports them.
pub data Contradictions { violations: List<Violation> }

Contradictions is Shown {
  fn text(self) -> Text { @violations.map(violation => "{violation}").join("; ") }
}

// Returns a table for each of the types, in their order, with no row repeated. It first checks the
// rows against all of the declared dependencies.
pub fn Decomposition.split<V: Key + Copy + Owned>(self, rows: [List<V>]) -> List<Table<V>>
    fails WrongSize | Contradictions {
  @schema.refuse_contradictions(rows)
  @parts.map(part => Table { fields: @schema.names(part), rows: projection(rows, part) })
}

fn Schema.refuse_contradictions<V: Key + Copy + Owned>(self, rows: [List<V>])
    fails WrongSize | Contradictions {
  violations = @violations(rows)
  if not violations.is_empty() { fail Contradictions { violations } }
}

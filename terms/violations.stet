// Terms for claims about rows that obey or break dependencies.

part of normalform

// The two rows have the same values for these names. A row has its values in the order of `fields`.
spec fn agree_on<V: Exact + Equal>(fields: [Text], a: [V], b: [V], names: [Text]) -> Bool {
  every at, name in fields {
    if names.has(name) { a.get(at) == b.get(at) }
  }
}

spec fn violate<V: Exact + Equal>(fields: [Text], dependency: Dependency, a: [V], b: [V]) -> Bool {
  agree_on(fields, a, b, dependency.from) and not agree_on(fields, a, b, dependency.to)
}

// No two rows break one of these dependencies.
spec fn are_obeyed<V: Exact + Equal>(
  fields: [Text],
  dependencies: [Dependency],
  rows: [List<V>],
) -> Bool {
  every dependency in dependencies {
    every a in rows {
      every b in rows { not violate(fields, dependency, a, b) }
    }
  }
}

// Each row has a value for every field, and no two rows break a declared dependency.
pub spec fn Schema.accepts<V: Exact + Equal>(self, rows: [List<V>]) -> Bool {
  have_size(rows, @fields.size) and are_obeyed(@fields, @dependencies, rows)
}

spec fn WrongSize.is_true_of<V: Exact>(self, rows: [List<V>], width: Int) -> Bool {
  @row < rows.size and @size == rows[@row].size and @expected == width and @size != width
}

// Each pair that's reported really breaks one of the dependencies. Of any two rows that break one,
// at least one is reported for it.
spec fn are_violations<V: Exact + Equal>(
  fields: [Text],
  dependencies: [Dependency],
  rows: [List<V>],
  violations: [Violation],
) -> Bool {
  (every violation in violations { violation.is_true_of(fields, dependencies, rows) })
    and every dependency in dependencies { is_reported(fields, dependency, rows, violations) }
}

spec fn Violation.is_true_of<V: Exact + Equal>(
  self,
  fields: [Text],
  dependencies: [Dependency],
  rows: [List<V>],
) -> Bool {
  dependencies.has(@dependency) and every pair in @pairs {
    pair.0 < pair.1 < rows.size and violate(fields, @dependency, rows[pair.0], rows[pair.1])
  }
}

spec fn is_reported<V: Exact + Equal>(
  fields: [Text],
  dependency: Dependency,
  rows: [List<V>],
  violations: [Violation],
) -> Bool {
  every i, a in rows {
    every j, b in rows {
      if violate(fields, dependency, a, b) {
        any violation in violations {
          violation.dependency == dependency
            and any pair in violation.pairs { pair.1 == i or pair.1 == j }
        }
      }
    }
  }
}

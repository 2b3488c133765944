import normalform { Dependency, Violation, WrongSize }
import random
import ./model
import ./samples { lists, random_rows, random_schema, schema_of }

test "each row that contradicts an earlier one is paired with it" {
  schema = schema_of("order customer address", "order > customer; customer > address")
  found = schema.violations(lists("1 ann elm; 2 bob oak; 3 ann ash; 4 ann elm; 5 bob fir"))
  dependency = Dependency(["customer"], ["address"])
  expect found == [Violation { dependency, pairs: [(0, 2), (1, 4)] }]
  expect "{found[0]}" == "rows 0 and 2 break customer -> address (and 1 more pair)"
}

test "no rows, and a row that's repeated, break nothing" {
  schema = schema_of("a b", "a > b")
  expect schema.violations(lists("")).is_empty()
  expect schema.violations(lists("1 2; 1 2")).is_empty()
}

test "a field that depends on nothing has to be the same in every row" {
  expect schema_of("a b", "> b").violations(lists("1 x; 2 x; 3 y"))[0].pairs == [(0, 2)]
}

test "none is a value like any other" {
  rows: List<List<Int?>> = [[none, 1], [none, none]]
  expect schema_of("a b", "a > b").violations(rows)[0].pairs == [(0, 1)]
}

test "a row that's too short or too long is refused" {
  schema = schema_of("a b", "")
  expect schema.violations(lists("1 2; 3")) fails WrongSize { row: 1, size: 1, expected: 2 }
  expect schema.violations(lists("1 2 3")) fails WrongSize { row: 0, size: 3, expected: 2 }
  expect "{WrongSize { row: 1, size: 1, expected: 2 }}" == "row 1 has 1 value, but needs 2"
}

test "every reported pair is a contradiction, and none goes unnoticed" (seed: u32) {
  var rng = random.new(seed)
  schema = random_schema(edit rng)
  rows = random_rows(edit rng, schema.fields.size, rng.below(8))
  found = schema.violations(rows)
  expect found.map(each => each.dependency)
    == schema.dependencies.filter(each => not model.obeys(schema.fields, [each], rows))

  for each in found {
    for (a, b) in each.pairs {
      expect a < b and model.breaks(schema.fields, each.dependency, rows[a], rows[b])
    }

    // A row is reported once, with the first row that has its determining values.
    keys = rows.map(row => model.values(schema.fields, row, each.dependency.from))
    expect each.pairs.all(pair => keys.find(keys[pair.1]) == pair.0)
    expect Set.of(each.pairs).size == each.pairs.size

    // Removing the second row of each pair leaves no contradiction.
    var rest = copy rows
    for (_, second) in reverse each.pairs { _ = rest.remove(second) }
    expect model.obeys(schema.fields, [each.dependency], rest)
  }
}

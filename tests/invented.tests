import normalform { Contradictions, WrongSize }
import random
import ./model
import ./samples { lists, obedient_rows, random_parts, random_schema, schema_of }

test "the rows that a split invents are shown" {
  schema = schema_of("order customer product", "order > customer product")
  parts = lists("order customer; customer product")
  rows = lists("1 ann pen; 2 ann ink; 3 bob pen")
  expect schema.invented_rows(parts, rows, 10) == lists("1 ann ink; 2 ann pen")
  expect schema.invented_rows(parts, rows, 1) == lists("1 ann ink")
  expect schema.invented_rows(parts, rows, 0).is_empty()
  expect schema.invented_rows(parts, rows[1..], 10).is_empty()
}

test "bad rows and bad names are refused before anything is split" {
  schema = schema_of("a b", "a > b")
  expect schema.invented_rows(lists("a; b"), lists("1 x; 1 y"), 9) fails Contradictions { .. }
  expect schema.invented_rows(lists("a; b"), lists("1"), 9) fails WrongSize { .. }
  expect schema.invented_rows(lists("a"), lists("1 x"), 9) fails :left_out("b")
}

test "it stops at the limit, where the whole join would have 10^12 rows" {
  rows = List.filled_by(1000, at => List.filled(4, at))
  expect schema_of("a b c d", "").invented_rows(lists("a; b; c; d"), rows, 2)
    == [[0, 0, 0, 1], [0, 0, 0, 2]]
}

test "the invented rows are those that the model finds" (seed: u32, limit: u8) {
  var rng = random.new(seed)
  schema = random_schema(edit rng)
  parts = random_parts(edit rng, schema.fields)
  rows = obedient_rows(edit rng, schema)
  expected = model.split_and_rejoin(schema.fields, rows, parts).filter(row => not rows.has(row))
  expect schema.invented_rows(parts, rows, expected.size + 1).sorted() == expected

  first_few = schema.invented_rows(parts, rows, limit)
  expect Set.of(first_few).size == min(Int(limit), expected.size) == first_few.size
  expect first_few.all(row => expected.has(row))
}

import normalform { Counterexample }
import random
import ./model
import ./samples {
  lists, obedient_rows, order_rows, orders, random_parts, random_schema, schema_of,
}

fn is_lossless(fields: Str, declared: Str, parts: Str) -> Bool {
  schema_of(fields, declared).check(lists(parts)) is :lossless(_)
}

test is_lossless {
  "a b", "", "b a"                           => true
  "a b", "", "a; b"                          => false
  "a b", "> b", "a; b"                       => true
  "a b c", "b > c", "a b; b c"               => true
  "a b c", "c > b", "a b; b c"               => false
  "a b c d", "a > b; c > d", "a b; c d"      => false
  "a b c d", "a > b; c > d", "a b; c d; a c" => true
  "a b c d e", "a > c; b > c; c > d; d e > c; c e > a", "a d; a b; b e; c d e; a e" => true
}

test "a lossy split is shown with a row that it would invent" {
  :lossy(example) = schema_of("a b c", "a > b").check(lists("a b; b c")) else panic("it's lossy")
  expect "{example}" == "rejoining (a=0, b=0, c=1) and (a=2, b=0, c=0) would invent (a=0, b=0, c=0)"
}

test "a lossless split can be used on rows" {
  parts = lists("address customer order; price quantity product order")
  :lossless(own) = orders().check(parts) else panic("it's lossless")
  expect own.types.map(each => each.fields) == parts
  expect own.types.map(each => each.key) == lists("order; product order")
  expect own.rejoin(own.split(order_rows())) == order_rows()
}

test "a mistake in a split's names is refused" {
  schema = schema_of("a b c", "")
  expect schema.check(lists("a b; b d")) fails :unknown("d")
  expect schema.check(lists("a b; c c")) fails :repeated("c")
  expect schema.check(lists("a b")) fails :left_out("c")
  expect schema.check([]) fails :left_out("a")
}

test "a split either keeps all rows, or comes with rows that it doesn't keep" (seed: u32) {
  var rng = random.new(seed)
  for _ in 0..5 {
    schema = random_schema(edit rng)
    parts = random_parts(edit rng, schema.fields)
    match schema.check(parts) {
      :lossless(own) => {
        rows = obedient_rows(edit rng, schema)
        expected = Set.of(rows).into_list().sorted()
        expect model.split_and_rejoin(schema.fields, rows, parts) == expected
        expect own.rejoin(own.split(rows)).sorted() == expected
      }
      :lossy(example) => {
        expect model.obeys(schema.fields, schema.dependencies, example.rows)
        expect not example.rows.has(example.invented)
        expect model.split_and_rejoin(schema.fields, example.rows, parts).has(example.invented)
      }
    }
  }
}

test "the package's own proposal passes the check" (seed: u32) {
  var rng = random.new(seed)
  schema = random_schema(edit rng)
  expect schema.check(schema.propose().types.map(each => each.fields)) is :lossless(_)
}

test "any counterexample that a caller can build can be printed" (example: Counterexample) {
  expect "{example}".starts_with("rejoining ")
}

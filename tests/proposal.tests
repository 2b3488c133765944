import normalform { RecordType, Schema }
import random
import ./model
import ./samples {
  dependencies, lists, names, orders, random_schema, schema_of, schema_with_aliases,
}

fn proposed(fields: Str, declared: Str) -> Text {
  schema_of(fields, declared).propose().types.map(each => each.fields.join(" ")).join("; ")
}

test proposed {
  "a", ""                       => "a"
  "a b c", "a > b c"            => "a b c"
  "a b c", "a > b; b > c"       => "a b; b c"
  "a b c", "c > b; b > a"       => "b a; c b"
  "a b c d", "a > b; c > d"     => "a b; a c; c d"
  "a b c", "a b > c; c > b"     => "a b c"
  "a b c", "> c"                => "a b; c"
  "a b", "> a b"                => "a b"
  "a b c d", "a > b c; b > a d" => "a b c d"
}

test "a customer's address is stored once" {
  types = orders().propose().types
  expect types.map(each => each.fields)
    == lists("order product quantity; order customer; product price; customer address")
  expect types.map(each => each.key) == lists("order product; order; product; customer")
  expect types.flat_map(each => each.dependencies) == dependencies(
    "order product > quantity; order > customer; product > price; customer > address"
  )
}

// This is the example in Bernstein's paper. Joining the types of the keys "x y" and "c d" as they
// stand would put `a` beside `c`, which determines it and isn't a key.
test "keys that determine each other share a type, which stays in third normal form" {
  schema = schema_of("x y a b c d", "x y > a d; c d > x y; a x > b; b y > c; c > a")
  expect schema.propose().types.map(each => each.fields) == lists("x y c d; x a b; y b c; c a")
  check_proposal(schema)
}

test "an e-mail address is stored once, even if a dependency uses it in place of the id" {
  schema = schema_of(
    "id email course grade room",
    "id > email; email > id; id course > grade; email course > room",
  )

  tables = schema.propose().split(lists("1 ann@x math A 12; 1 ann@x art B 7"))
  expect tables.map(each => each.fields) == lists("id email; id course grade room")
  expect tables[0].rows == lists("1 ann@x")
}

test "if a minimal dependency fits in no type, the types list others that say the same" {
  declared = "id > email; email > id; id course > grade; email course > room"
  schema = schema_of("id email course grade room", declared)
  expect schema.minimal_dependencies() == dependencies(declared)

  types = schema.propose().types
  expect types.map(each => each.fields) == lists("id email; id course grade room")
  expect types.map(each => each.dependencies)
    == [dependencies("id > email; email > id"), dependencies("id course > grade room")]
}

// With "b c -> a", the last type implies "f b -> a", but it repeats that fact for each `d`.
test "a fact keeps the type that stores it once, even if another type has to repeat it" {
  schema = schema_of("a b c d f", "a > b c; b c > a; f b > a; d c > a; d b > f")
  expect schema.propose().types.map(each => each.fields) == lists("a b c; b f a; c d b f")
  check_proposal(schema)
}

test "a field that's in two of a type's keys is named once in a dependency" {
  types = schema_of("a b c d", "a > b c d; b c > a; b d > a").propose().types
  expect types.map(each => each.dependencies) == [dependencies("a > b c d; b c > a; b d > a")]
}

test "a redundant dependency doesn't come back in a type that has two keys" {
  // It takes just the flight to give the gate, and not the day too.
  declared = "flight day > slot; gate slot > flight day; flight > gate"
  types = schema_of("flight day gate slot", declared).propose().types
  expect types.map(each => Set.of(each.dependencies)) == [Set.of(dependencies(declared))]
}

test "a type lists the dependency that it was made for, so rejoining shows the pair" {
  proposal = schema_of(
    "street city zip city_code route",
    "zip > city_code; city > city_code; city_code > city; street city > zip; street zip > route",
  ).propose()

  expect proposal.types.map(each => each.fields)
    == lists("street city zip route; city city_code; zip city_code")
  expect proposal.types.map(each => each.dependencies) == [
    dependencies("street city > zip; street zip > route"),
    dependencies("city > city_code; city_code > city"),
    dependencies("zip > city_code"),
  ]

  var tables = proposal.split(lists("Elm York 10 YRK A; Oak Leeds 20 LDS B"))
  tables[2].rows.push(["10", "LDS"])
  refusal = ("{proposal.rejoin(tables)}") catch e { "{e}" }
  expect refusal == "in table 2, rows 0 and 2 break zip -> city_code"
}

fn check_proposal(schema: Schema) {
  (fields, declared) = (schema.fields, schema.dependencies)
  types = schema.propose().types
  kept = types.flat_map(each => each.dependencies)
  expect model.all_follow(fields, kept, declared) and model.all_follow(fields, declared, kept)
  expect model.is_minimal(fields, model.singles(kept))
  expect model.list_what_fits(types, schema.minimal_dependencies())
  expect schema.propose().lost_dependencies().is_empty()
  expect fields.all(field => types.any(each => each.fields.has(field)))

  for each in types {
    expect model.is_third_normal_form(fields, declared, each.fields)
    expect model.is_key(fields, declared, each.key, each.fields)
    expect each.fields[..each.key.size] == each.key
    expect Set.of(each.fields).size == each.fields.size
    expect each.dependencies.all(rule => model.is_subset(rule.from + rule.to, each.fields))
    expect types.count(other => model.is_subset(each.fields, other.fields)) == 1
    for field in model.repeated(fields, declared, each.fields) {
      expect not model.can_give_up(fields, declared, each.fields, field)
    }
  }
}

test "a proposal is in third normal form, and keeps every dependency" (seed: u32) {
  var rng = random.new(seed)
  for _ in 0..10 { check_proposal(random_schema(edit rng)) }
}

test "where fields stand for each other, a type repeats only those that it needs" (seed: u32) {
  var rng = random.new(seed)
  for _ in 0..3 { check_proposal(schema_with_aliases(edit rng)) }
}

test "the model knows a type that isn't in third normal form" {
  fields = names("a b c")
  expect not model.is_third_normal_form(fields, dependencies("a > b; b > c"), fields)
  expect not model.is_third_normal_form(fields, dependencies("a > c"), fields)
  expect model.is_third_normal_form(fields, dependencies("a b > c; c > b"), fields)
}

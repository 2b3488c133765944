import normalform { Dependency, FieldError }
import random
import ./model
import ./samples { names, orders, random_schema, schema_of }

test "a mistake in the names is refused" {
  expect schema_of("", "") fails :no_fields
  expect schema_of("a b a", "") fails :repeated("a")
  expect schema_of("a b", "c > a") fails :unknown("c")
  expect schema_of("a b", "a > B") fails :unknown("B")
  expect orders().determined_by(names("name")) fails :unknown("name")
}

test "a mistake in the names is put in words" {
  expect "{FieldError.no_fields}" == "the record has no fields"
  expect "{FieldError.repeated("a")}" == "the field 'a' is listed twice"
  expect "{FieldError.unknown("a")}" == "the record has no field 'a'"
  expect "{FieldError.left_out("a")}" == "the field 'a' isn't in any of the record types"
}

test "a dependency prints with an arrow" {
  expect "{Dependency(["a", "b"], ["c"])}" == "a, b -> c"
  expect "{Dependency([], ["c"])}" == "() -> c"
}

test "fields determine others through a chain, in whatever order it was declared" {
  schema = schema_of("a b c d e", "c > d; b > c; a > b")
  expect schema.determined_by(names("a")) == names("a b c d")
  expect schema.determined_by(names("e c")) == names("c d e")
}

test "a key is found, and earlier fields are preferred" {
  expect orders().key() == names("order product")
  expect schema_of("a b", "").key() == names("a b")
  expect schema_of("id email", "email > id; id > email").key() == names("id")
  expect schema_of("a b", "> a b").key().is_empty()
}

test "what fields determine, and the key, agree with the model" (seed: u32) {
  var rng = random.new(seed)
  schema = random_schema(edit rng)
  (fields, declared) = (schema.fields, schema.dependencies)
  for from in model.subsets(fields) {
    expected = fields.filter(field => model.follows(fields, declared, from, [field]))
    expect schema.determined_by(from) == expected
  }

  expect model.is_key(fields, declared, schema.key(), fields)
}

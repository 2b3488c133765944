import random
import ./model
import ./samples { dependencies, random_schema, schema_of }

fn minimal(declared: Str) -> Text {
  schema_of("a b c d", declared).minimal_dependencies().map(each => "{each}").join("; ")
}

test minimal {
  ""                      => ""
  "a > a; a b > b; a >"   => ""
  "a > b; a > b b"        => "a -> b"
  "a > b; b > c; a > c"   => "a -> b; b -> c"
  "a > b; a b > c"        => "a -> b, c"
  "b a a > c; a b > d"    => "a, b -> c, d"
  "> a; a > b"            => "() -> a, b"
  "a > b c; b > a c"      => "a -> b, c; b -> a"
  "a b > c; c > b; a > b" => "a -> c; c -> b"
}

test "the minimal dependencies say the same, with nothing to spare" (seed: u32) {
  var rng = random.new(seed)
  for _ in 0..10 {
    schema = random_schema(edit rng)
    kept = schema.minimal_dependencies()
    expect model.all_follow(schema.fields, kept, schema.dependencies)
    expect model.all_follow(schema.fields, schema.dependencies, kept)
    expect model.is_minimal(schema.fields, kept)
    expect Set.of(kept.map(each => each.from.sorted())).size == kept.size
  }
}

import normalform { Dependency }
import random
import ./model
import ./samples { dependencies, own_split, random_parts, random_schema, schema_of, streets }

test "a lossless split can still lose a dependency" {
  own = own_split(streets(), "street zip; zip city")
  expect own.lost_dependencies() == dependencies("street city > zip")
}

test "only the part of a dependency that's lost is reported" {
  own = own_split(schema_of("a b c d", "a > b d; b > c d"), "a b c; a d")
  expect own.lost_dependencies() == dependencies("b > d")
}

test "a dependency that fits in no type may follow from ones that weren't declared" {
  own = own_split(schema_of("a b c", "a > b; b > c; c > a"), "a b; b c")
  expect own.lost_dependencies().is_empty()
  expect own.types.map(each => each.dependencies)
    == [dependencies("a > b; b > a"), dependencies("b > c; c > b")]
}

test "the types keep true dependencies, and lose only those that they must" (seed: u32) {
  var rng = random.new(seed)
  for _ in 0..5 {
    schema = random_schema(edit rng)
    (fields, declared) = (schema.fields, schema.dependencies)
    parts = random_parts(edit rng, fields)
    :lossless(own) = schema.check(parts) else continue

    local = model.local_dependencies(fields, declared, parts)
    kept = own.types.flat_map(each => each.dependencies)
    lost = declared.map(each => {
      to = each.to.filter(field => not model.follows(fields, local, each.from, [field]))
      Dependency { from: each.from, to }
    })

    expect own.lost_dependencies() == lost.filter(each => not each.to.is_empty())
    expect model.all_follow(fields, local, kept)
    expect model.is_minimal(fields, model.singles(kept))
    for at, each in declared {
      expect model.follows(
        fields,
        kept,
        each.from,
        each.to.filter(field => not lost[at].to.has(field)),
      )
    }
  }
}

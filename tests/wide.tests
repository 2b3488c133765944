// Random schemas that have too many fields for the model to try every subset.

import normalform { Dependency, Schema }
import random
import ./model
import ./samples { random_schema }

// Applies the dependencies until nothing changes. It calls nothing of the package's.
fn reached(given: [Dependency], from: [Text]) -> Set<Text> {
  var known = Set.of(from)
  loop {
    size = known.size
    for each in given {
      if each.from.all(name => known.has(name)) { known.extend(each.to) }
    }

    if known.size == size { return known }
  }
}

test "applying the dependencies reaches just what follows from them" (seed: u32) {
  var rng = random.new(seed)
  schema = random_schema(edit rng)
  (fields, declared) = (schema.fields, schema.dependencies)
  for from in model.subsets(fields) {
    expect reached(declared, from)
      == Set.of(fields.filter(field => model.follows(fields, declared, from, [field])))
  }
}

// Draws 7 to 70 fields. Each dependency names neighbors, so that they overlap and form long chains.
fn wide_schema(edit rng: random.Rng) -> Schema {
  var fields = List.filled_by(7 + rng.below(64), at => "f{at}"), declared = List<Dependency>()
  for _ in 0..fields.size + rng.below(fields.size) {
    start = rng.below(fields.size - 4)
    from = List.filled_by(1 + rng.below(3), _ => fields[start + rng.below(5)])
    to = List.filled_by(1 + rng.below(3), _ => fields[start + rng.below(5)])
    declared.push(Dependency(from, to))
  }

  rng.shuffle(edit fields)
  Schema(fields, declared)
}

// Moves fields out of the wide record, each with a copy of those that determine it. That's always
// lossless, and often loses a dependency.
fn lossless_parts(schema: Schema) -> List<List<Text>> {
  var rest = copy schema.fields, parts = List<List<Text>>()
  for each in schema.dependencies {
    moved = rest.filter(name => each.to.has(name) and not each.from.has(name))
    if moved.is_empty() or not model.is_subset(each.from, rest) { continue }
    parts.push(rest.filter(name => each.from.has(name)) + moved)
    rest.retain(name => not moved.has(name))
  }

  parts + [rest]
}

// Finds what `from` determines, when only one part's fields may be looked at together.
fn reached_in_parts(given: [Dependency], parts: [List<Text>], from: [Text]) -> Set<Text> {
  var known = Set.of(from)
  loop {
    size = known.size
    for part in parts {
      fields = Set.of(part)
      known.add_all(reached(given, known.intersection(fields).keys()).intersection(fields))
    }

    if known.size == size { return known }
  }
}

test "what many fields determine, and their key" (seed: u32) {
  var rng = random.new(seed)
  schema = wide_schema(edit rng)
  (fields, declared) = (schema.fields, schema.dependencies)
  from = List.filled_by(rng.below(10), _ => fields[rng.below(fields.size)])
  known = reached(declared, from)
  expect schema.determined_by(from) == fields.filter(name => known.has(name))

  key = schema.key()
  expect reached(declared, key).size == fields.size

  // Each of the key's fields is needed, even beside all that were listed before it.
  for at, name in fields {
    if key.has(name) {
      expect not reached(declared, fields[..at] + model.without(key, name)).has(name)
    }
  }
}

test "many dependencies are made minimal" (seed: u32) {
  var rng = random.new(seed)
  schema = wide_schema(edit rng)
  (declared, kept) = (schema.dependencies, schema.minimal_dependencies())
  expect (declared + kept).all(each => reached(kept, each.from) == reached(declared, each.from))

  for at, each in kept {
    for column, name in each.to {
      expect each.from.all(spare => not reached(kept, model.without(each.from, spare)).has(name))
      var weaker = copy kept
      _ = weaker[at].to.remove(column)
      expect not reached(weaker, each.from).has(name)
    }
  }
}

test "a split of many fields keeps true dependencies, and loses only those that it must" (
  seed: u32,
) {
  var rng = random.new(seed)
  schema = wide_schema(edit rng)
  (declared, parts) = (schema.dependencies, lossless_parts(schema))
  :lossless(own) = schema.check(parts) else panic("it's lossless")
  kept = own.types.flat_map(each => each.dependencies)
  expect kept.all(each => reached(declared, each.from).has_all(Set.of(each.to)))

  var lost = List<Dependency>()
  for each in declared {
    possible = reached_in_parts(declared, parts, each.from)
    expect reached(kept, each.from).has_all(possible.intersection(Set.of(each.to)))
    to = each.to.filter(name => not possible.has(name))
    if not to.is_empty() { lost.push(Dependency { from: each.from, to }) }
  }

  expect own.lost_dependencies() == lost
}

test "most of those splits do lose a dependency" {
  var rng = random.new(1), losing = 0
  for _ in 0..10 {
    schema = wide_schema(edit rng)
    :lossless(own) = schema.check(lossless_parts(schema)) else panic("it's lossless")
    if not own.lost_dependencies().is_empty() { losing += 1 }
  }

  expect losing > 5
}

test "a proposal for many fields is in order, and has one type for each subject" (seed: u32) {
  var rng = random.new(seed)
  schema = wide_schema(edit rng)
  types = schema.propose().types
  expect model.list_what_fits(types, schema.minimal_dependencies())
  expect schema.check(types.map(each => each.fields)) is :lossless(_)
  expect types.map(each => each.fields.filter_map(name => schema.fields.find(name))).is_sorted()

  subjects = types.map(each => reached(schema.dependencies, each.key))
  for at, each in types {
    others = schema.fields.filter(name => each.fields.has(name) and not each.key.has(name))
    expect each.fields == each.key + others
    expect types.count(other => model.is_subset(each.fields, other.fields)) == 1
    expect subjects.count(subject => subject == subjects[at]) == 1
    expect each.dependencies.all(
      rule => Set.of(rule.from + rule.to).size == rule.from.size + rule.to.size
    )
  }
}

// Corrects rows that a trusted one overrules in several fields, as when a customer has moved.

import normalform { Dependency, Schema, SetAside, Sifted }
import random
import ./samples { corrections_of, lists, schema_of }

test "a move changes both the street and the zip" {
  declared = "customer > street zip"
  schema = schema_of("order customer street zip", "order > customer; {declared}")
  rows = lists("1 Bob Oak 11; 2 Bob Oak 11; 3 Bob Ash 22")
  expect schema.sift(rows, trusted: [2], correct: true) == Sifted {
    kept: lists("1 Bob Ash 22; 2 Bob Ash 22; 3 Bob Ash 22"),
    set_aside: [],
    corrections: [0, 1].flat_map(
      row => corrections_of(row, :overruled, declared, 2, "street: Oak > Ash; zip: 11 > 22")
    ),
  }
}

fn cities() -> Schema {
  schema_of("order customer street city zip", "order > customer; customer > zip street; zip > city")
}

test "it changes what those determine too, and its corrections are in the schema's order" {
  declared = "customer > zip street"
  rows = lists("1 Bob Oak York 11; 2 Ann Elm York 11; 3 Bob Ash Hull 22; 4 Bob Ash York 11")
  first =
    corrections_of(0, :overruled, declared, 2, "street: Oak > Ash; city: York > Hull; zip: 11 > 22")
  last = corrections_of(3, :overruled, declared, 2, "city: York > Hull; zip: 11 > 22")
  expect cities().sift(rows, trusted: [2], correct: true) == Sifted {
    kept: lists("1 Bob Ash Hull 22; 2 Ann Elm York 11; 3 Bob Ash Hull 22; 4 Bob Ash Hull 22"),
    set_aside: [],
    corrections: first + last,
  }
}

test "a field that's determined through another is corrected by the dependency that overruled" {
  schema = schema_of("order item customer street", "order > customer; customer > street")
  rows = lists("1 pen Bob Oak; 1 ink Ann Elm; 2 pen Ann Elm")
  changes = "customer: Ann > Bob; street: Elm > Oak"
  expect schema.sift(rows, trusted: [0], correct: true) == Sifted {
    kept: lists("1 pen Bob Oak; 1 ink Bob Oak; 2 pen Ann Elm"),
    set_aside: [],
    corrections: corrections_of(1, :overruled, "order > customer", 0, changes),
  }
}

test "a caller can read, print and compare what's frozen in a dispute or a correction" {
  home = Dependency(["customer"], ["street", "zip"])
  schema = Schema(["customer", "street", "zip"], [home])
  rows = lists("Bob Oak 11; Bob Ash 22")

  disputes = schema.disputes(rows)
  expect disputes.all(one => one.dependency.value == home and one.shared.value == ["Bob"])
  expect disputes.map(one => "{one.dependency.from[0]} {one.shared[0]}: {one.field}")
    == ["customer Bob: street", "customer Bob: zip"]

  corrections = schema.sift(rows, trusted: [1], correct: true).corrections
  expect corrections.all(one => one.dependency.value == home)
  expect corrections.map(one => "{one.old_value} became {one.new_value}, by {one.dependency}")
    == ["Oak became Ash, by customer -> street, zip", "11 became 22, by customer -> street, zip"]
}

test "an outvoted row may change in just one field, so it stays aside" {
  rows = lists("1 Bob Oak York 11; 2 Bob Oak York 11; 3 Bob Ash Hull 22")
  dependency = cities().dependencies[1]
  entry = SetAside { row: 2, step: :outvoted, dependency, field: "zip", rival: 0 }
  expect cities().sift(rows, correct: true) == Sifted<Text> { kept: rows[..2], set_aside: [entry] }
}

test "a row has no correction if it would contradict a kept one, with all its changes made" {
  declared = "customer > street zip"
  schema = schema_of("order customer street zip day van", "{declared}; zip day > van")
  rows = lists("1 Bob Oak 11 Mon A; 2 Bob Oak 11 Tue A; 3 Bob Ash 22 Mon B")
  dependency = schema.dependencies[0]
  expect schema.sift(rows, trusted: [2], correct: true) == Sifted {
    kept: lists("2 Bob Ash 22 Tue A; 3 Bob Ash 22 Mon B"),
    set_aside: [SetAside { row: 0, step: :overruled, dependency, field: "street", rival: 2 }],
    corrections: corrections_of(1, :overruled, declared, 2, "street: Oak > Ash; zip: 11 > 22"),
  }
}

// Each field is determined by an earlier one. One subject then gets new values for all that it
// determines, but only the trusted row has been told.
test "whatever a move changes, trusting one row brings all the others up to date" (seed: u32) {
  var rng = random.new(seed)
  fields = List.filled_by(3 + rng.below(6), at => "f{at}")
  (subject, newest) = (1 + rng.below(2), rng.below(12))
  var declared = List<Dependency>(), changed = List<Int>()
  var rows: List<List<Int>> = List.filled_by(12, at => [at])
  for field in 1..fields.size {
    (parent, divisor) = (rng.below(field), 1 + rng.below(3))
    declared.push(Dependency([fields[parent]], [fields[field]]))
    for edit row in rows { row.push(row[parent] / divisor) }
    if parent == subject or changed.has(parent) { changed.push(field) }
  }

  var current = copy rows
  for edit row in current {
    if row[subject] != rows[newest][subject] { continue }
    for field in changed { row[field] += 100 }
  }

  rows[newest] = current[newest]
  rng.shuffle(edit declared)
  expect Schema(fields, declared).sift(rows, [newest], correct: true).kept == current
}

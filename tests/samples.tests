// Schemas, rows and expected answers for the tests, written by hand or drawn at random.

import normalform { Correction, Decomposition, Dependency, Schema, SetAside, Step }
import random
import ./model

// Reads names such as "a b".
pub fn names(text: Str) -> List<Text> { text.words().map(word => copy word) }

// Reads lists such as "a b; b c", which may be record types or rows.
pub fn lists(text: Str) -> List<List<Text>> {
  if text.is_empty() { [] } else { text.split(';').map(each => names(each)) }
}

// Reads dependencies such as "a b > c; c > d".
pub fn dependencies(text: Str) -> List<Dependency> {
  if text.is_empty() { return [] }
  text.split(';').map(each => {
    (from, to) = each.cut('>')
    Dependency(names(from), names(to else panic("a dependency needs a >")))
  })
}

pub fn schema_of(fields: Str, declared: Str) -> Schema {
  Schema(names(fields), dependencies(declared))
}

pub fn own_split(schema: Schema, parts: Str) -> Decomposition {
  :lossless(own) = schema.check(lists(parts)) else panic("it's lossless")
  own
}

pub fn entry_of(row: Size, step: Step, declared: Str, rival: Size, field: Str) -> SetAside {
  SetAside { row, step, dependency: dependencies(declared)[0], field, rival }
}

// Reads one row's changes, such as "street: Oak Rd > Ash Ln; zip: 11 > 22".
pub fn corrections_of(
  row: Size,
  step: Step,
  declared: Str,
  rival: Size,
  changes: Str,
) -> List<Correction<Text>> {
  changes.split(';').map(change => {
    (field, values) = change.cut(':')
    (old_value, new_value) = (values else panic("a change needs a :")).cut('>')
    Correction<Text> {
      row,
      step,
      dependency: Frozen.of(dependencies(declared)[0]),
      field: field.trim(),
      rival,
      old_value: old_value.trim(),
      new_value: (new_value else panic("a change needs a >")).trim(),
    }
  })
}

pub fn orders() -> Schema {
  schema_of(
    "order product quantity customer address price",
    "order product > quantity price; order > customer address; customer > address; product > price",
  )
}

pub fn addresses() -> Schema {
  schema_of("order customer address", "order > customer address; customer > address")
}

pub fn order_items() -> Schema {
  schema_of("order item customer address", "order > customer; customer > address")
}

pub fn streets() -> Schema {
  schema_of("street city zip", "street city > zip; zip > city")
}

// Ann's address has a typo in row 0.
pub fn mistyped_rows() -> List<List<Text>> {
  [["1", "Ann", "Elm Stt"], ["2", "Ann", "Elm St"], ["3", "Bob", "Oak Rd"], ["4", "Ann", "Elm St"]]
}

// Ann has two orders each at Elm and Ash, and one at Fir.
pub fn tied_rows() -> List<List<Text>> {
  lists("1 Ann Elm; 2 Ann Ash; 3 Ann Fir; 4 Ann Ash; 5 Ann Elm; 6 Bob Oak")
}

// Draws up to six fields, so that dependencies often overlap and the model can try every subset. A
// side of a dependency is sometimes empty, and sometimes names a field twice.
pub fn random_schema(edit rng: random.Rng) -> Schema {
  fields = names("a b c d e f")[..1 + rng.below(6)].map(name => name)
  var declared = List<Dependency>()
  for _ in 0..rng.below(9) {
    declared.push(Dependency(random_side(edit rng, fields), random_side(edit rng, fields)))
  }

  Schema(fields, declared)
}

// Draws a schema in which some fields stand for each other, as an id and an e-mail address do. Its
// other dependencies have two fields on the left, so its types often have keys that overlap.
pub fn schema_with_aliases(edit rng: random.Rng) -> Schema {
  var fields = names("a b c d e f")
  var declared =
    dependencies(["a > b; b > a", "a > b c; b c > a", "a > b; b > c; c > a"][rng.below(3)])
  for _ in 0..2 + rng.below(3) {
    rng.shuffle(edit fields)
    declared.push(Dependency(fields[..2], fields[2..3]))
  }

  rng.shuffle(edit fields)
  rng.shuffle(edit declared)
  Schema(fields, declared)
}

fn random_side(edit rng: random.Rng, fields: [Text]) -> List<Text> {
  var side = List<Text>()
  size = if rng.below(25) == 0 { 0 } else { 1 + rng.below(2) + rng.below(4) / 3 }
  for _ in 0..size { side.push(fields[rng.below(fields.size)]) }
  side
}

// Draws rows from so few values that they often agree, and sometimes repeat.
pub fn random_rows(edit rng: random.Rng, width: Size, count: Int) -> List<List<Int>> {
  var rows = List<List<Int>>()
  choices = 2 + rng.below(3)
  for _ in 0..count { rows.push(List.filled_by(width, _ => rng.below(choices))) }
  rows
}

// Draws rows, and keeps each one that contradicts none before it.
pub fn obedient_rows(edit rng: random.Rng, schema: Schema) -> List<List<Int>> {
  var rows = List<List<Int>>()
  for row in random_rows(edit rng, schema.fields.size, rng.below(25)) {
    fits = schema.dependencies.all(each => {
      rows.all(other => not model.breaks(schema.fields, each, row, other))
    })

    if fits { rows.push(row) }
  }

  rows
}

// Draws rows that obey the dependencies, and then adds exact repeats and repeats with a typo. Some
// of the time it just draws rows at random, which gives many more disputes.
pub fn dirty_rows(edit rng: random.Rng, schema: Schema) -> List<List<Int>> {
  if rng.below(3) == 0 {
    return random_rows(edit rng, schema.fields.size, rng.below(14))
  }

  var rows = obedient_rows(edit rng, schema)
  for _ in 0..rng.below(8) {
    var row = copy (rng.choice(rows) else break)
    if rng.below(3) > 0 { row[rng.below(row.size)] = rng.below(5) }
    rows.push(row)
  }

  rng.shuffle(edit rows)
  rows
}

pub fn random_numbers(edit rng: random.Rng, count: Size) -> List<Int> {
  if count == 0 { [] } else { List.filled_by(rng.below(5), _ => rng.below(count)) }
}

// Draws the numbers of rows that don't contradict each other, in any order and with repeats.
fn random_trust(edit rng: random.Rng, schema: Schema, rows: [List<Int>]) -> List<Int> {
  var trusted = random_numbers(edit rng, rows.size)
  while not model.obeys(schema.fields, schema.dependencies, trusted.map(row => rows[row])) {
    _ = trusted.pop()
  }

  trusted
}

// Draws a schema, dirty rows, and the numbers of some that can be trusted.
pub fn sifting_input(edit rng: random.Rng) -> (Schema, List<List<Int>>, List<Int>) {
  schema = random_schema(edit rng)
  rows = dirty_rows(edit rng, schema)
  trusted = random_trust(edit rng, schema, rows)
  (schema, rows, trusted)
}

pub fn order_rows() -> List<List<Text>> {
  lists("1 pen 2 ann elm 3; 1 ink 1 ann elm 5; 2 pen 9 bob oak 3; 3 ink 4 ann elm 5")
}

// Draws up to four record types, which have every field between them. One may be empty, or
// repeated.
pub fn random_parts(edit rng: random.Rng, fields: [Text]) -> List<List<Text>> {
  var parts = List.filled(1 + rng.below(4), List<Text>())
  for field in fields {
    for _ in 0..1 + rng.below(3) { parts[rng.below(parts.size)].push_unique(field) }
  }

  for edit part in parts { rng.shuffle(edit part) }
  parts
}

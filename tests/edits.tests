// Rejoins tables that were edited, and so may contradict themselves.

import normalform { Decomposition, Table }
import random
import ./model
import ./samples { lists, own_split, random_parts, random_rows, random_schema, schema_of }

fn addresses() -> Decomposition {
  schema_of("order customer address", "order > customer address; customer > address").propose()
}

fn streets() -> Decomposition {
  own_split("street city zip", "street city > zip; zip > city", "street zip; zip city")
}

// Reads a table's rows for each of the types.
fn tables_of(own: Decomposition, rows: [Str]) -> List<Table<Text>> {
  List.filled_by(rows.size, at => Table { fields: own.types[at].fields, rows: lists(rows[at]) })
}

fn refusal(own: Decomposition, rows: [Str]) -> Text {
  joined = own.rejoin(tables_of(own, rows)) catch e { return "{e}" }
  "none, and {joined.size} rows"
}

test "a customer with two addresses is refused, and her rows are named" {
  expect refusal(addresses(), ["1 ann; 2 bob; 3 ann", "ann elm; bob oak; ann ash"])
    == "in table 1, rows 0 and 2 break customer -> address"
}

test "sound tables are refused if their wide rows break a lost dependency" {
  expect refusal(streets(), ["elm 10; elm 11", "10 york; 11 york"])
    == "rows 0 and 1 break street, city -> zip"
}

// Draws a proposal or a split that `check` accepts. Where it finds one that loses a dependency, it
// takes that, since those are rare.
fn random_split(edit rng: random.Rng) -> Decomposition {
  schema = random_schema(edit rng)
  var chosen = schema.propose()
  for _ in 0..rng.below(30) {
    :lossless(own) = schema.check(random_parts(edit rng, schema.fields)) else continue
    if not own.lost_dependencies().is_empty() { return own }
    chosen = own
  }

  chosen
}

// Cuts tables from rows that may break any dependency. Rows that would make a table unsound are
// often left out, and a table sometimes gets a stray row, so that each way to end is common.
fn edited_tables(edit rng: random.Rng, own: Decomposition) -> List<Table<Int>> {
  fields = own.schema.fields
  kept = if rng.below(4) == 0 { [] } else { own.types.flat_map(each => each.dependencies) }
  var rows = List<List<Int>>()
  for row in random_rows(edit rng, fields.size, rng.below(12)) {
    if model.obeys(fields, kept, rows + [row]) { rows.push(row) }
  }

  var tables = own.types.map(each => {
    Table { fields: each.fields, rows: rows.map(row => model.values(fields, row, each.fields)) }
  })

  for edit each in tables {
    if rng.below(5) == 0 { each.rows.append(random_rows(edit rng, each.fields.size, 1)) }
    rng.shuffle(edit each.rows)
  }

  tables
}

test "rejoined rows obey the dependencies, however the tables were edited" (seed: u32) {
  var rng = random.new(seed)
  for _ in 0..5 {
    own = random_split(edit rng)
    rows = own.rejoin(edited_tables(edit rng, own)) catch _ { continue }
    expect model.obeys(own.schema.fields, own.schema.dependencies, rows)
  }
}

// Rejoins tables that were edited, and so may contradict themselves.

import normalform {
  Contradictions, Decomposition, Dependency, Schema, Table, TableContradictions, Unmatched,
  Violation,
}
import random
import ./model
import ./samples {
  addresses, dependencies, lists, own_split, random_parts, random_rows, random_schema, schema_of,
  streets,
}

fn address_split() -> Decomposition { addresses().propose() }

fn street_split() -> Decomposition { own_split(streets(), "street zip; zip city") }

// Reads a table's rows for each of the types.
fn tables_of(own: Decomposition, rows: [Str]) -> List<Table<Text>> {
  List.filled_by(rows.size, at => Table { fields: own.types[at].fields, rows: lists(rows[at]) })
}

fn refusal(own: Decomposition, rows: [Str]) -> Text {
  joined = own.rejoin(tables_of(own, rows)) catch e { return "{e}" }
  "none, and {joined.size} rows"
}

fn broken(dependency: Str, pairs: [(Size, Size)]) -> Violation {
  Violation { dependency: dependencies(dependency)[0], pairs }
}

test "a customer with two addresses is refused, and her rows are named" {
  rows: [Str] = ["1 ann; 2 bob; 3 ann", "ann elm; bob oak; ann ash"]
  expect refusal(address_split(), rows) == "in table 1, rows 0 and 2 break customer -> address"

  tables = tables_of(address_split(), rows)
  violations = [broken("customer > address", [(0, 2)])]
  expect address_split().rejoin(tables) fails TableContradictions { table: 1, violations }
  expect address_split().rejoin_matched(tables)
    == lists("1 ann elm; 1 ann ash; 2 bob oak; 3 ann elm; 3 ann ash")
}

test "a row that's repeated is no contradiction, but it's counted" {
  var tables = tables_of(address_split(), ["1 ann; 2 bob; 3 ann", "ann elm; bob oak; ann elm"])
  expect address_split().rejoin(tables) == lists("1 ann elm; 2 bob oak; 3 ann elm")

  tables[1].rows.push(["ann", "ash"])
  violations = [broken("customer > address", [(0, 3)])]
  expect address_split().rejoin(tables) fails TableContradictions { table: 1, violations }
}

test "only the first table that contradicts itself is named" {
  expect refusal(address_split(), ["1 ann; 2 bob; 1 bob", "ann elm; bob oak; ann ash"])
    == "in table 0, rows 0 and 2 break order -> customer"
}

test "a wrong shape in a later table comes before a contradiction" {
  expect refusal(address_split(), ["1 ann; 1 bob", "ann elm; bob"])
    == "in table 1, row 1 has 1 value, but needs 2"
}

test "a contradiction comes before a row that has no match" {
  expect refusal(address_split(), ["1 ann; 2 cy", "ann elm; bob oak; bob ash"])
    == "in table 1, rows 1 and 2 break customer -> address"

  tables = tables_of(address_split(), ["1 ann; 2 cy", "ann elm; bob oak"])
  expect address_split().rejoin(tables) fails Unmatched { table: 0, row: 1 }
}

test "each of a type's dependencies is checked, and just the broken ones are named" {
  proposal = schema_of("order id email", "order > id; id > email; email > id").propose()
  expect refusal(proposal, ["1 7; 2 8", "7 a@x; 8 a@x"])
    == "in table 1, rows 0 and 1 break email -> id"
  expect refusal(proposal, ["1 7; 2 8", "7 a@x; 8 a@x; 8 b@x"])
    == "in table 1, rows 1 and 2 break id -> email; rows 0 and 1 break email -> id"
}

test "sound tables are refused if their wide rows break a lost dependency" {
  rows: [Str] = ["elm 10; elm 11", "10 york; 11 york"]
  expect refusal(street_split(), rows) == "rows 0 and 1 break street, city -> zip"

  violations = [broken("street city > zip", [(0, 1)])]
  expect street_split().rejoin(tables_of(street_split(), rows)) fails Contradictions { violations }
  expect street_split().rejoin(tables_of(street_split(), ["elm 10; elm 11", "10 york; 11 leeds"]))
    == lists("elm york 10; elm leeds 11")
}

test "a row that has no match comes before a lost dependency" {
  tables = tables_of(street_split(), ["elm 10; elm 11; oak 12", "10 york; 11 york"])
  expect street_split().rejoin(tables) fails Unmatched { table: 0, row: 2 }
}

test "a dependency that's partly lost is named as it was declared" {
  own = own_split(schema_of("a b c d", "a > b d; b > c d"), "a b c; a d")
  expect refusal(own, ["1 x p; 2 x p", "1 m; 2 n"]) == "rows 0 and 1 break b -> c, d"
}

test "a table that breaks a key that its type doesn't list is refused only as unmatched" {
  own = own_split(addresses(), "order customer; customer address; order address")
  expect own.types[2].key == ["order"] and own.types[2].dependencies.is_empty()
  expect refusal(own, ["1 Ann", "Ann Elm", "1 Elm; 1 Oak"])
    == "in table 2, row 1 has no match in the other tables"
}

test "tables that would make 2^40 rows are refused without being joined" {
  xs = List.filled_by(40, at => "x{at + 1}")
  ys = List.filled_by(40, at => "y{at + 1}")
  declared =
    xs.map(x => Dependency(["id"], [x])) + List.filled_by(40, at => Dependency([xs[at]], [ys[at]]))
  hub: List<Text> = ["id"] + xs
  parts: List<List<Text>> = [hub] + List.filled_by(40, at => [xs[at], ys[at]])
  :lossless(own) = Schema(hub + ys, declared).check(parts) else panic("it's lossless")

  var tables = parts.map(fields => Table { fields, rows: lists("1 a; 1 b") })
  tables[0].rows = [hub.map(_ => "1")]
  violations = [broken("x1 > y1", [(0, 1)])]
  expect own.rejoin(tables) fails TableContradictions { table: 1, violations }
}

// Draws a proposal or a split that `check` accepts. Where it finds one that loses a dependency, it
// takes that, since those are rare.
fn random_split(edit rng: random.Rng) -> Decomposition {
  schema = random_schema(edit rng)
  var chosen = schema.propose()
  for _ in 0..rng.below(30) {
    :lossless(own) = schema.check(random_parts(edit rng, schema.fields)) else continue
    if not own.lost_dependencies().is_empty() { return own }
    chosen = own
  }

  chosen
}

// Cuts tables from rows that may break any dependency. Rows that would make a table unsound are
// often left out, and a table sometimes gets a stray row, so that each way to end is common.
fn edited_tables(edit rng: random.Rng, own: Decomposition) -> List<Table<Int>> {
  fields = own.schema.fields
  kept = if rng.below(4) == 0 { [] } else { own.types.flat_map(each => each.dependencies) }
  var rows = List<List<Int>>()
  for row in random_rows(edit rng, fields.size, rng.below(12)) {
    if model.obeys(fields, kept, rows + [row]) { rows.push(row) }
  }

  var tables = own.types.map(each => {
    Table { fields: each.fields, rows: rows.map(row => model.values(fields, row, each.fields)) }
  })

  for edit each in tables {
    if rng.below(5) == 0 { each.rows.append(random_rows(edit rng, each.fields.size, 1)) }
    rng.shuffle(edit each.rows)
  }

  tables
}

test "rejoined rows obey the dependencies, however the tables were edited" (seed: u32) {
  var rng = random.new(seed)
  for _ in 0..5 {
    own = random_split(edit rng)
    rows = own.rejoin(edited_tables(edit rng, own)) catch _ { continue }
    expect model.obeys(own.schema.fields, own.schema.dependencies, rows)
  }
}

test "any tables at all join as the model says" (seed: u32) {
  var rng = random.new(seed)
  schema = random_schema(edit rng)
  proposal = schema.propose()
  var tables = List<Table<Int>>()
  for each in proposal.types {
    rows = random_rows(edit rng, each.fields.size, rng.below(12))
    tables.push(Table { fields: each.fields, rows })
  }

  expect proposal.rejoin_matched(tables).sorted() == model.join(schema.fields, tables)
  expect_rejoin_as_modeled(proposal, tables)
}

test "edited tables are refused for the first fault that the model finds" (seed: u32) {
  var rng = random.new(seed)
  for _ in 0..5 {
    own = random_split(edit rng)
    expect_rejoin_as_modeled(own, edited_tables(edit rng, own))
  }
}

fn expect_rejoin_as_modeled(own: Decomposition, tables: [Table<Int>]) {
  for at, each in own.types {
    violations = model.violations(each.fields, each.dependencies, tables[at].rows)
    if not violations.is_empty() {
      expect own.rejoin(tables) fails TableContradictions { table: at, violations }
      return
    }
  }

  fields = own.schema.fields
  joined = model.join(fields, tables)
  for at, each in tables {
    matched = model.pieces(fields, joined, each.fields)
    if each.rows.find_where(piece => not matched.has(piece)) is some(row) {
      expect own.rejoin(tables) fails Unmatched { table: at, row }
      return
    }
  }

  rows = own.rejoin_matched(tables)
  expect rows.sorted() == joined
  violations = model.violations(fields, own.schema.dependencies, rows)
  if violations.is_empty() {
    expect own.rejoin(tables) == rows
  } else {
    expect own.rejoin(tables) fails Contradictions { violations }
  }
}

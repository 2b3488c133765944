import normalform { Contradictions, Table, TableError, Unmatched, WrongSize }
import random
import ./model
import ./samples {
  lists, names, obedient_rows, order_rows, orders, random_rows, random_schema, schema_of,
}

fn table_of(fields: Str, rows: Str) -> Table<Text> {
  Table { fields: names(fields), rows: lists(rows) }
}

test "a split stores each fact once" {
  expect orders().propose().split(order_rows()) == [
    table_of("order product quantity", "1 pen 2; 1 ink 1; 2 pen 9; 3 ink 4"),
    table_of("order customer", "1 ann; 2 bob; 3 ann"),
    table_of("product price", "pen 3; ink 5"),
    table_of("customer address", "ann elm; bob oak"),
  ]
}

test "rows that contradict each other aren't split" {
  rows = order_rows() + lists("4 pen 1 bob ash 4")
  violations = orders().violations(rows)
  expect orders().propose().split(rows) fails Contradictions { violations }
  expect "{Contradictions { violations }}"
    == "rows 2 and 4 break customer -> address; rows 0 and 4 break product -> price"
}

test "a row of the wrong size isn't split" {
  expect orders().propose().split(lists("1 pen")) fails WrongSize { row: 0, size: 2, expected: 6 }
}

test "each table has what the model says" (seed: u32) {
  var rng = random.new(seed)
  schema = random_schema(edit rng)
  rows = obedient_rows(edit rng, schema)
  proposal = schema.propose()
  expect proposal.split(rows) == proposal.types.map(each => {
    Table { fields: each.fields, rows: model.pieces(schema.fields, rows, each.fields) }
  })
}

test "rows rejoin as they were, without their repeats" {
  proposal = orders().propose()
  expect proposal.rejoin(proposal.split(order_rows() + order_rows())) == order_rows()
  expect proposal.rejoin(proposal.split(lists(""))).is_empty()
}

test "an address that's changed once changes on every order" {
  proposal = schema_of("order customer address", "order > customer; customer > address").propose()
  var tables = proposal.split(lists("1 ann elm; 2 bob oak; 3 ann elm"))
  tables[1].rows[0][1] = "ash"
  expect proposal.rejoin(tables) == lists("1 ann ash; 2 bob oak; 3 ann ash")
}

test "a row that has no match is only left out on request" {
  proposal = schema_of("a b c", "a > b; b > c").propose()
  tables = [table_of("a b", "1 x; 2 y"), table_of("b c", "x p")]
  expect proposal.rejoin(tables) fails Unmatched { table: 0, row: 1 }
  expect proposal.rejoin_matched(tables) == lists("1 x p")
  expect proposal.rejoin([table_of("a b", ""), tables[1]]) fails Unmatched { table: 1, row: 0 }
  expect "{Unmatched { table: 1, row: 0 }}" == "in table 1, row 0 has no match in the other tables"
}

test "tables of the wrong shape are refused" {
  proposal = schema_of("a b c", "a > b; b > c").propose()
  (first, second) = (table_of("a b", "1 x"), table_of("b c", "x p"))
  expect proposal.rejoin([first]) fails :wrong_count(1)
  expect proposal.rejoin([second, first]) fails :wrong_fields(0)
  expect proposal.rejoin([first, table_of("c b", "p x")]) fails :wrong_fields(1)
  expect proposal.rejoin([first, table_of("b c", "x p; y")]) fails :wrong_size(1, WrongSize {
    row: 1,
    size: 1,
    expected: 2,
  })
}

test "a wrong shape is put in words" {
  expect "{TableError.wrong_count(3)}"
    == "there has to be one table for each record type, and not 3"
  expect "{TableError.wrong_fields(1)}"
    == "table 1 doesn't have the fields of record type 1, in their order"
  expect "{TableError.wrong_size(1, WrongSize { row: 4, size: 3, expected: 2 })}"
    == "in table 1, row 4 has 3 values, but needs 2"
}

test "rows that obey the dependencies rejoin to the same set" (seed: u32) {
  var rng = random.new(seed)
  for _ in 0..5 {
    schema = random_schema(edit rng)
    rows = obedient_rows(edit rng, schema)
    proposal = schema.propose()
    expect proposal.rejoin(proposal.split(rows)).sorted() == Set.of(rows).into_list().sorted()
  }
}

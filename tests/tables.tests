import normalform { Contradictions, Table, WrongSize }
import random
import ./model
import ./samples { lists, names, obedient_rows, order_rows, orders, random_schema }

fn table_of(fields: Str, rows: Str) -> Table<Text> {
  Table { fields: names(fields), rows: lists(rows) }
}

test "a split stores each fact once" {
  expect orders().propose().split(order_rows()) == [
    table_of("order product quantity", "1 pen 2; 1 ink 1; 2 pen 9; 3 ink 4"),
    table_of("order customer", "1 ann; 2 bob; 3 ann"),
    table_of("product price", "pen 3; ink 5"),
    table_of("customer address", "ann elm; bob oak"),
  ]
}

test "rows that contradict each other aren't split" {
  rows = order_rows() + lists("4 pen 1 bob ash 4")
  violations = orders().violations(rows)
  expect orders().propose().split(rows) fails Contradictions { violations }
  expect "{Contradictions { violations }}"
    == "rows 2 and 4 break customer -> address; rows 0 and 4 break product -> price"
}

test "a row of the wrong size isn't split" {
  expect orders().propose().split(lists("1 pen")) fails WrongSize { row: 0, size: 2, expected: 6 }
}

test "each table has what the model says" (seed: u32) {
  var rng = random.new(seed)
  schema = random_schema(edit rng)
  rows = obedient_rows(edit rng, schema)
  proposal = schema.propose()
  expect proposal.split(rows) == proposal.types.map(each => {
    Table { fields: each.fields, rows: model.pieces(schema.fields, rows, each.fields) }
  })
}

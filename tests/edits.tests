// Rejoins tables that were edited, and so may contradict themselves.

import normalform { Decomposition, Table }
import ./samples { lists, own_split, schema_of }

fn addresses() -> Decomposition {
  schema_of("order customer address", "order > customer address; customer > address").propose()
}

fn streets() -> Decomposition {
  own_split("street city zip", "street city > zip; zip > city", "street zip; zip city")
}

// Reads a table's rows for each of the types.
fn tables_of(own: Decomposition, rows: [Str]) -> List<Table<Text>> {
  List.filled_by(rows.size, at => Table { fields: own.types[at].fields, rows: lists(rows[at]) })
}

fn refusal(own: Decomposition, rows: [Str]) -> Text {
  joined = own.rejoin(tables_of(own, rows)) catch e { return "{e}" }
  "none, and {joined.size} rows"
}

test "a customer with two addresses is refused, and her rows are named" {
  expect refusal(addresses(), ["1 ann; 2 bob; 3 ann", "ann elm; bob oak; ann ash"])
    == "in table 1, rows 0 and 2 break customer -> address"
}

test "sound tables are refused if their wide rows break a lost dependency" {
  expect refusal(streets(), ["elm 10; elm 11", "10 york; 11 york"])
    == "rows 0 and 1 break street, city -> zip"
}

// Joins that run into a test's time limit, if they look in their tables in the wrong order.

import ./samples { lists, own_split, schema_of }

// Tries all six orders of three items.
fn each_order<T: Copy + Owned>(take items: List<T>) -> List<T> {
  items.swap(0, each(0..3))
  items.swap(1, each(1..3))
  items
}

test "60,000 open orders invent no row, in any order of the parts" {
  rows: List<List<Text>> = List.filled_by(60_000, at => ["{at}", "{at}", "open"])
  parts = each_order(lists("order status; status item; order item"))
  expect schema_of("order item status", "").invented_rows(parts, rows, 10).is_empty()
}

test "60,000 streets of one city split and rejoin, in any order of the parts" {
  rows: List<List<Text>> = List.filled_by(60_000, at => ["{at}", "X", "{at}"])
  schema = schema_of("street city zip", "street city > zip; zip > city")
  parts = each_order(lists("street city; zip city; street zip"))
  :lossless(own) = schema.check(parts) else panic("it's lossless")
  expect Set.of(own.rejoin(own.split(rows))) == Set.of(rows)
}

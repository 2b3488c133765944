// Joins that run into a test's time limit, if they look in their tables in the wrong order.

import normalform { Schema }
import random
import ./samples { lists, names, schema_of, streets }

// Tries all six orders of three items.
fn each_order<T: Copy + Owned>(take items: List<T>) -> List<T> {
  items.swap(0, each(0..3))
  items.swap(1, each(1..3))
  items
}

test "60,000 open orders invent no row, in any order of the parts" {
  rows: List<List<Text>> = List.filled_by(60_000, at => ["{at}", "{at}", "open"])
  parts = each_order(lists("order status; status item; order item"))
  expect schema_of("order item status", "").invented_rows(parts, rows, 10).is_empty()
}

test "60,000 streets of one city split and rejoin, in any order of the parts" {
  expect_round_trip(List.filled_by(60_000, at => names("{at} X {at}")))
}

// Beginning with (street, city) is slow here, whichever table comes next.
test "so do a large city, a street that's in many cities and a large zip, all at once" {
  expect_round_trip(
    List.filled_by(60_000, at => lists("{at} X {at}; Elm {at} {at}; {at} Y Z")[at % 3])
  )
}

fn expect_round_trip(rows: [List<Text>]) {
  parts = each_order(lists("street city; zip city; street zip"))
  :lossless(own) = streets().check(parts) else panic("it's lossless")
  expect Set.of(own.rejoin(own.split(rows))) == Set.of(rows)
}

// Each part has two neighbors in a ring of fields. One or two of those have very few values, so a
// join that looks a table up by those alone tries hundreds of millions of combinations.
test "a ring of parts joins quickly, whichever is listed first" (seed: u32) {
  var rng = random.new(seed)
  var fields = List.filled_by(3 + rng.below(3), at => "f{at}")
  var parts = List.filled_by(fields.size, at => names("f{at} f{(at + 1) % fields.size}"))
  crowded = copy fields[..min(1 + rng.below(2), fields.size - 2)]
  rng.shuffle(edit fields)
  rng.shuffle(edit parts)
  for edit part in parts { rng.shuffle(edit part) }

  values = 1 + rng.below(2)
  rows = List.filled_by(20_000, at => {
    fields.map(field => if crowded.has(field) { at % values } else { at })
  })

  expect Schema(fields, []).invented_rows(parts, rows, 10).is_empty()
}

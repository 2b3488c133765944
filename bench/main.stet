// Times each call on many rows and on many fields, and checks its answer.

import normalform { Contradictions, Dependency, Schema }
import ./memory

fn timed<T: Owned, E>(label: Str, work: fn() -> T fails E) -> T fails E {
  start = Clock.monotonic()
  result = work()
  Console.print("  {label}: {(Clock.monotonic() - start).ms()} ms")
  result
}

fn order_schema() -> Schema {
  Schema(
    ["order", "product", "quantity", "customer", "address", "price"],
    [
      Dependency(["order", "product"], ["quantity"]),
      Dependency(["order"], ["customer"]),
      Dependency(["customer"], ["address"]),
      Dependency(["product"], ["price"]),
    ],
  )
}

fn order_lines(count: Size) -> List<List<Text>> {
  List.filled_by(count, at => {
    (order, product) = (at / 4, at % 1000)
    customer = order % 50_000
    ["{order}", "p{product}", "{at % 9}", "c{customer}", "{customer} Elm Street", "{product}.99"]
  })
}

fn many_rows(count: Size) {
  Console.print("{count} rows of 6 fields")
  (schema, rows) = (order_schema(), order_lines(count))
  proposal = schema.propose()
  tables = timed("split", () => proposal.split(rows))
  if timed("rejoin", () => proposal.rejoin(tables)) != rows { panic("the rows changed") }

  parts: List<List<Text>> = [
    ["order", "customer", "address", "quantity"],
    ["quantity", "product", "price"],
  ]
  invented = timed("invented_rows", () => schema.invented_rows(parts, rows, 100))
  if invented.size != 100 { panic("the split is lossy") }
}

// Gives a typo to about five rows in each thousand, in any field from `first_field` on.
fn many_typos(schema: Schema, clean: [List<Text>], first_field: Size) {
  Console.print("{clean.size} rows of {schema.fields.size} fields, with typos")
  _ = timed("split before the typos", () => schema.propose().split(clean))

  var rows = copy clean, spoilt = List<Size>()
  for at in 0..rows.size by 199 {
    rows[at][first_field + spoilt.size % (schema.fields.size - first_field)].add("?{at}")
    spoilt.push(at)
  }

  disputes = timed("disputes", () => schema.disputes(rows))
  outliers = disputes.flat_map(each => each.candidates[1..].flat_map(other => other.rows))
  if outliers.sorted() != spoilt { panic("those aren't the typos") }

  sifted = timed("sift", () => schema.sift(rows))
  if sifted.set_aside.map(entry => entry.row) != spoilt { panic("those aren't the typos") }

  corrected = timed("sift, correcting", () => schema.sift(rows, correct: true))
  if corrected.kept != clean or corrected.corrections.map(each => each.row) != spoilt {
    panic("the typos weren't corrected")
  }

  unspoilt = List.filled_by(rows.size, at => at).filter(at => at % 199 != 0)
  checked = timed("sift, trusting all the unspoilt rows", () => schema.sift(rows, unspoilt))
  if checked.kept != sifted.kept { panic("those aren't the unspoilt rows") }
}

// There are so few groups that every row is in a dispute over every field but the first two.
fn many_wide_typos(count: Size, width: Size) {
  fields = List.filled_by(width, at => "f{at}")
  rows = List.filled_by(count, at => ["{at}"] + List.filled(width - 1, "v{at % 10}"))
  many_typos(Schema(fields, [Dependency(fields[1..2], fields[2..])]), rows, first_field: 2)
}

fn one_large_dispute(count: Size) {
  Console.print("{count} rows in one dispute, with a different value each")
  schema = Schema(
    ["order", "customer", "address"],
    [Dependency(["order"], ["customer", "address"]), Dependency(["customer"], ["address"])],
  )

  rows: List<List<Text>> = List.filled_by(count, at => ["{at}", "Ann", "{at}"])
  [dispute] = timed("disputes", () => schema.disputes(rows)) else panic("there's one dispute")
  if dispute.candidates.map(each => each.value) != rows.map(row => row[2]) {
    panic("the values aren't in the order of their rows")
  }

  sifted = timed("sift", () => schema.sift(rows))
  if sifted.set_aside.count(entry => entry.step == :undecided) != count {
    panic("every row is undecided")
  }

  corrected = timed("sift, correcting all to one", () => schema.sift(rows, [0], correct: true))
  if corrected.kept.count(row => row[2] == "0") != count {
    panic("every row takes the trusted value")
  }
}

// The split loses `street, city -> zip`, so `rejoin` has to look for it in the wide rows.
fn many_edited_rows(count: Size) {
  Console.print("{count} rows of a split that loses a dependency")
  schema = Schema(
    ["street", "city", "zip"],
    [Dependency(["street", "city"], ["zip"]), Dependency(["zip"], ["city"])],
  )

  :lossless(own) = schema.check([["street", "zip"], ["zip", "city"]]) else panic("it's lossless")
  rows: List<List<Text>> =
    List.filled_by(count, at => ["s{at / 1000}", "c{at % 1000}", "z{at % 1000}"])
  var tables = own.split(rows)
  if timed("rejoin", () => own.rejoin(tables)) != rows { panic("the rows changed") }

  // Two zips are now in one city, and every street has both.
  tables[1].rows[1][1] = "c0"
  _ = own.rejoin(tables) catch Contradictions(found) {
    if found.violations.map(each => each.pairs.size) == [count / 1000] { return }
  }

  panic("the edit wasn't refused for each street")
}

// Joining the first two parts by their status would try every order with every item.
fn one_status(count: Size) {
  Console.print("{count} rows of a split whose parts form a ring")
  schema = Schema(["order", "item", "status"], [])
  parts: List<List<Text>> = [["order", "status"], ["status", "item"], ["order", "item"]]
  rows: List<List<Text>> = List.filled_by(count, at => ["{at}", "{at}", "open"])
  invented = timed("invented_rows", () => schema.invented_rows(parts, rows, 10))
  if not invented.is_empty() { panic("no row is invented") }
}

// Each field determines the next. Declaring those from the end is the slowest order to follow.
fn chain(width: Size) {
  Console.print("a chain of {width} fields, declared backward")
  fields = List.filled_by(width, at => "f{at}")
  declared = List.filled_by(width - 1, at => Dependency([fields[at]], [fields[at + 1]]))
  time_design(Schema(fields, declared.reversed()))
}

// One id determines those of other subjects, and each of those determines nine more fields.
fn star(width: Size) {
  Console.print("a star of {width} fields")
  fields = List.filled_by(width, at => "f{at}")
  var declared: List<Dependency> = [Dependency([fields[0]], fields)]
  for subject in fields[10..].chunks(10) { declared.push(Dependency([subject[0]], subject[1..])) }
  time_design(Schema(fields, declared))
}

fn many_types(count: Size) {
  Console.print("{count} record types")
  schema = Schema(["a", "b"], [])
  parts: List<List<Text>> = List.filled_by(count, at => [schema.fields[at % 2]])
  rows: List<List<Int>> = [[0, 0], [1, 1]]
  invented = timed("invented_rows", () => schema.invented_rows(parts, rows, 9))
  if invented.sorted() != [[0, 1], [1, 0]] { panic("those aren't the invented rows") }
}

fn time_design(schema: Schema) {
  proposal = timed("propose", () => schema.propose())
  verdict = timed("check", () => schema.check(proposal.types.map(each => each.fields)))
  if verdict is :lossy(_) { panic("the proposal is lossy") }

  rows = List.filled_by(100, at => List.filled(schema.fields.size, at))
  if timed("split and rejoin 100 rows", () => proposal.rejoin(proposal.split(rows))) != rows {
    panic("the rows changed")
  }
}

fn main() {
  if Env.args().is_empty() { time_all() } else { memory.measure() }
}

fn time_all() {
  many_rows(1_000_000)
  many_typos(order_schema(), order_lines(1_000_000), first_field: 4)
  many_wide_typos(1_000_000, 20)
  one_large_dispute(1_000_000)
  many_edited_rows(1_000_000)
  one_status(1_000_000)
  star(2000)
  chain(200)
  chain(600)
  many_types(10_000)
}

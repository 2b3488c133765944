import normalform {
  Contradictions, Correction, Dependency, NoSuchRow, Schema, Sifted, Step, Violation, WrongSize,
}
import random
import ./model
import ./samples {
  addresses, corrections_of, dirty_rows, entry_of, lists, mistyped_rows, order_items, random_schema,
  schema_of, sifting_input, tied_rows,
}

fn all_kept(kept: [List<Text>], corrections: [Correction<Text>]) -> Sifted<Text> {
  Sifted { kept, set_aside: [], corrections }
}

fn entries(sifted: Sifted<Text>) -> List<(Size, Step, Size)> {
  sifted.set_aside.map(entry => (entry.row, entry.step, entry.rival))
}

test "a typo is corrected in its place, but only if that's asked for" {
  rows = mistyped_rows()
  var kept = copy rows
  kept[0][2] = "Elm St"
  typo = corrections_of(0, :outvoted, "customer > address", 1, "address: Elm Stt > Elm St")
  expect addresses().sift(rows, correct: true) == all_kept(kept, typo)

  plain = addresses().sift(rows)
  expect plain.kept == rows[1..] and entries(plain) == [(0, :outvoted, 1)]
  expect plain.corrections.is_empty()
  expect addresses().sift(lists(""), correct: each(false, true)) == all_kept([], [])
}

test "a trusted row's value replaces the majority's, and is otherwise replaced by it" {
  var rows = mistyped_rows()
  rows.append([["5", "Bob", "Oak Rd"], ["6", "Bob", "Ash Ln"]])
  typo = corrections_of(0, :outvoted, "customer > address", 1, "address: Elm Stt > Elm St")

  var kept = copy rows
  kept[0][2] = "Elm St"
  kept[5][2] = "Oak Rd"
  undone = corrections_of(5, :outvoted, "customer > address", 2, "address: Ash Ln > Oak Rd")
  expect addresses().sift(rows, correct: true) == all_kept(kept, typo + undone)

  for row in [2, 4, 5] { kept[row][2] = "Ash Ln" }
  moves = [2, 4].flat_map(
    row => corrections_of(row, :overruled, "customer > address", 5, "address: Oak Rd > Ash Ln")
  )
  expect addresses().sift(rows, trusted: [5], correct: true) == all_kept(kept, typo + moves)
}

test "each repeat has its own correction, and a row that now repeats another is kept" {
  typos = [1, 3].flat_map(
    row => corrections_of(row, :outvoted, "customer > address", 0, "address: Elmm > Elm")
  )
  expect addresses().sift(lists("1 Ann Elm; 1 Ann Elmm; 2 Ann Elm; 1 Ann Elmm"), correct: true)
    == all_kept(lists("1 Ann Elm; 1 Ann Elm; 2 Ann Elm; 1 Ann Elm"), typos)
}

test "a row that's corrected into a repeat of another is stored once, as the README warns" {
  schema = schema_of("order item customer", "order > customer")
  found = schema.sift(lists("1 pen Ann; 1 ink Ann; 1 pen Bob; 7 ink Bob"), correct: true)
  kept = lists("1 pen Ann; 1 ink Ann; 1 pen Ann; 7 ink Bob")
  expect found
    == all_kept(kept, corrections_of(2, :outvoted, "order > customer", 0, "customer: Bob > Ann"))

  proposal = schema.propose()
  expect proposal.rejoin(proposal.split(found.kept)) == lists("1 pen Ann; 1 ink Ann; 7 ink Bob")
}

fn tie_and_typo() -> List<List<Text>> {
  lists("1 Ann Elm; 2 Ann Ash; 3 Bob Oka; 4 Bob Oak; 5 Bob Oak")
}

test "undecided rows are still set aside, with the same entries" {
  found = addresses().sift(tie_and_typo(), correct: true)
  expect found.kept == lists("3 Bob Oak; 4 Bob Oak; 5 Bob Oak")
  expect found.corrections
    == corrections_of(2, :outvoted, "customer > address", 3, "address: Oka > Oak")
  expect entries(found) == [(0, :undecided, 1), (1, :undecided, 0)]
  expect found.set_aside == addresses().sift(tie_and_typo()).set_aside[..2]
}

test "a field that determines another can be corrected" {
  rows = lists("1 pen Ann Elm; 1 ink Ann Elm; 1 pad Anne Elm; 2 pen Bob Oak")
  kept = lists("1 pen Ann Elm; 1 ink Ann Elm; 1 pad Ann Elm; 2 pen Bob Oak")
  expect order_items().sift(rows, correct: true)
    == all_kept(kept, corrections_of(2, :outvoted, "order > customer", 0, "customer: Anne > Ann"))
}

test "sift refuses the same inputs, whether or not it corrects" {
  correct = each(false, true)
  var rows = tie_and_typo()
  violation = Violation { dependency: Dependency(["customer"], ["address"]), pairs: [(0, 1)] }
  expect addresses().sift(rows, [1, 0], correct) fails Contradictions { violations: [violation] }
  expect addresses().sift(rows, [1, 0, 5], correct) fails NoSuchRow { row: 5 }

  rows[3].truncate(2)
  expect addresses().sift(rows, [1, 0, 5], correct) fails WrongSize { row: 3, size: 2, expected: 3 }
}

test "a row isn't corrected if its dispute's lead is tied" {
  rows = each(tied_rows(), tied_rows()[1..] + tied_rows()[..1])
  expect addresses().sift(rows, correct: true) == addresses().sift(rows)
}

test "nor if one of the tied values then loses elsewhere, since it may be the rival's" {
  (elm, ash) = (lists("1 pen Ann Elm; 2 pen Ann Elm"), lists("3 pen Ann Ash; 3 ink Ann Ash"))
  rest = lists("4 pen Ann Fir; 3 pad Bob Oak; 3 cap Bob Oak; 3 nib Bob Oak")
  rows = each(elm + ash, ash + elm) + rest
  expect order_items().sift(rows, correct: true).kept == elm + rest[1..]
}

test "a row with two typos stays aside, unless its rival is trusted" {
  schema = schema_of("order customer name zip", "customer > zip name")
  rows = lists("1 7 Ann 10; 2 7 Ann 10; 3 7 Anne 11")
  expect schema.sift(rows, correct: true) == schema.sift(rows)
  expect schema.sift(rows, [0], correct: true).kept == lists("1 7 Ann 10; 2 7 Ann 10; 3 7 Ann 10")
}

test "a row stays aside if its new value would make it contradict a kept row" {
  rows = lists("1 pen Ann Elm; 1 ink Ann Elm; 1 pad Bob Oak; 2 pen Bob Oak")
  expect order_items().sift(rows, correct: true) == order_items().sift(rows)
}

fn discounts() -> Schema {
  schema_of("order item customer price", "order > customer; customer item > price")
}

test "two rows both stay aside if they would contradict each other once corrected" {
  rows = lists("1 pen Ann 3; 1 ink Ann 5; 1 pad Anne 7; 1 pad An 8")
  expect discounts().sift(rows, correct: true) == discounts().sift(rows)
}

test "a row that a kept one rules out doesn't stop another's correction" {
  rows = lists("1 pen Ann 3; 1 ink Ann 5; 1 pad Anne 7; 1 pad An 8; 2 pad Ann 7")
  found = discounts().sift(rows, correct: true)
  expect found.corrections
    == corrections_of(2, :outvoted, "order > customer", 0, "customer: Anne > Ann")
  expect entries(found) == [(3, :outvoted, 0)]
}

test "a row takes the value of a rival that is itself corrected, or set aside" {
  schema = schema_of("order customer name zip", "customer > zip name")
  found = schema.sift(lists("1 7 Anne 10; 2 7 Ann 11; 3 7 Ann 10"), correct: true)
  expect found.kept == lists("1 7 Ann 10; 2 7 Ann 10; 3 7 Ann 10")
  expect found.corrections.map(one => (one.row, one.rival)) == [(0, 1), (1, 0)]

  tied = schema.sift(lists("1 7 Anne 10; 2 7 An 11; 3 7 Ann 10"), correct: true)
  expect tied.kept == lists("2 7 An 10")
  expect entries(tied) == [(0, :undecided, 2), (2, :undecided, 0)]
}

test "a corrected row is kept, even if it now repeats an undecided one" {
  schema = schema_of("order item customer price", "order > customer; item > price")
  rows = lists("1 pen Ann 3; 1 ink Ann 5; 1 pen Anne 3; 2 pen Bob 4; 3 pen Cy 4")
  expect schema.sift(rows, correct: true) == Sifted {
    kept: lists("1 ink Ann 5; 1 pen Ann 3"),
    set_aside: [
      entry_of(0, :undecided, "item > price", 3, "price"),
      entry_of(3, :undecided, "item > price", 0, "price"),
      entry_of(4, :undecided, "item > price", 0, "price"),
    ],
    corrections: corrections_of(2, :outvoted, "order > customer", 0, "customer: Anne > Ann"),
  }
}

test "whether a row is corrected can depend on the order of the dependencies" {
  rows = lists("1 pen Ann Elm; 1 ink Ann Elm; 1 pad Bob Elm; 2 pen Bob Oak; 3 pen Bob Oak")
  kept = lists("1 pen Ann Elm; 1 ink Ann Elm; 1 pad Ann Elm; 2 pen Bob Oak; 3 pen Bob Oak")
  expect order_items().sift(rows, correct: true)
    == all_kept(kept, corrections_of(2, :outvoted, "order > customer", 0, "customer: Bob > Ann"))

  swapped = Schema(order_items().fields, order_items().dependencies.reversed())
  expect swapped.sift(rows, correct: true) == Sifted<Text> {
    kept: rows[..2] + rows[3..],
    set_aside: [entry_of(2, :outvoted, "customer > address", 3, "address")],
  }
}

test "a right row stays aside, even if those that outvoted it are corrected to its value" {
  schema = schema_of("order item customer address", "order > customer address; customer > address")
  rows = lists("1 pen Ann Elmm; 1 ink Ann Elmm; 1 pad Ann Elm; 2 pen Ann Elm; 3 pen Ann Elm")
  expect schema.sift(rows, correct: true) == Sifted {
    kept: lists("1 pen Ann Elm; 1 ink Ann Elm; 2 pen Ann Elm; 3 pen Ann Elm"),
    set_aside: [entry_of(2, :outvoted, "order > customer address", 0, "address")],
    corrections: [0, 1].flat_map(
      row => corrections_of(row, :outvoted, "customer > address", 2, "address: Elmm > Elm")
    ),
  }
}

// Corrected rows seldom contradict each other, so each seed draws several schemas.
test "correcting gives what the slow model does, and keeps rows that split" (seed: u32) {
  var rng = random.new(seed)
  for _ in 0..5 {
    (schema, rows, trusted) = sifting_input(edit rng)
    found = schema.sift(rows, trusted, correct: true)
    expect found == model.sift_and_correct(schema.fields, schema.dependencies, rows, trusted)
    expect model.obeys(schema.fields, schema.dependencies, found.kept)
  }
}

test "without a tie, every outvoted row is corrected if the rows would then split" (seed: u32) {
  var rng = random.new(seed)
  schema = random_schema(edit rng)
  rows = dirty_rows(edit rng, schema)
  put_out = schema.sift(rows).set_aside
  outvoted = put_out.filter(entry => entry.step == :outvoted)
  wanted = model.correct(schema.fields, schema.dependencies, rows, put_out, outvoted)
  has_tie = schema.disputes(rows).any(one => one.candidates[0].votes == one.candidates[1].votes)
  if not has_tie and model.obeys(schema.fields, schema.dependencies, wanted.kept) {
    expect schema.sift(rows, correct: true) == wanted
  }
}

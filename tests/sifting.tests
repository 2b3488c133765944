import normalform {
  Contradictions, Dependency, NoSuchRow, SetAside, Sifted, Step, Violation, WrongSize,
}
import random
import ./model
import ./samples {
  addresses, dirty_rows, entry_of, lists, mistyped_rows, order_items, random_numbers, random_schema,
  schema_of, sifting_input, tied_rows,
}

fn address_entry(row: Size, step: Step, rival: Size) -> SetAside {
  entry_of(row, step, "customer > address", rival, "address")
}

fn sifted(rows: [List<Text>], kept: [Size], set_aside: [SetAside]) -> Sifted<Text> {
  Sifted { kept: kept.map(row => rows[row]), set_aside }
}

test "a typo is outvoted, and the other rows split and rejoin" {
  rows = mistyped_rows()
  found = addresses().sift(rows)
  expect found == sifted(rows, [1, 2, 3], [address_entry(0, :outvoted, 1)])
  expect "{found.set_aside[0]}"
    == "row 0 is outvoted: its address differs from row 1's, breaking customer -> address"

  proposal = addresses().propose()
  expect proposal.rejoin(proposal.split(found.kept)) == rows[1..]
  expect proposal.split(rows) fails Contradictions { .. }
  expect addresses().sift(rows[1..]) == sifted(rows, [1, 2, 3], [])
  expect addresses().sift(lists("")) == sifted([], [], [])
}

test "repeats win no vote, and are all kept or all set aside" {
  rows = lists("1 Ann Ash; 1 Ann Ash; 1 Ann Ash; 2 Ann Elm; 3 Ann Elm; 3 Ann Elm")
  entries = [
    address_entry(0, :outvoted, 3),
    address_entry(1, :outvoted, 3),
    address_entry(2, :outvoted, 3),
  ]
  expect addresses().sift(rows) == sifted(rows, [3, 4, 5], entries)
}

test "a tie leaves both sides undecided" {
  entries = [
    address_entry(0, :undecided, 1),
    address_entry(1, :undecided, 0),
    address_entry(2, :outvoted, 0),
    address_entry(3, :undecided, 0),
    address_entry(4, :undecided, 1),
  ]
  expect addresses().sift(tied_rows()) == sifted(tied_rows(), [5], entries)
}

test "a row that's outvoted on one dependency ends a tie on another" {
  rows = lists("1 pen Ann Elm; 1 ink Ann Elm; 1 pad Bob Elm; 2 pen Bob Oak")
  expect order_items().sift(rows)
    == sifted(rows, [0, 1, 3], [entry_of(2, :outvoted, "order > customer", 0, "customer")])
}

test "a step judges all fields at once, and an entry names the first that put its row out" {
  declared = "customer > zip name"
  rows = lists("1 7 Anne 10; 2 7 Ann 11; 3 7 Ann 10; 4 7 An 12")
  entries = [
    entry_of(0, :outvoted, declared, 1, "name"),
    entry_of(1, :outvoted, declared, 0, "zip"),
    entry_of(3, :outvoted, declared, 0, "zip"),
  ]
  expect schema_of("order customer name zip", declared).sift(rows) == sifted(rows, [2], entries)
}

test "there's no second vote, and an undecided row's rival is the first that's left" {
  // Row 0 loses on b. That turns a tie on c into 2 votes to 1, and row 1 becomes the first.
  rows = lists("0 x p; 1 y q; 2 y q; 3 y p")
  entries = [
    entry_of(0, :outvoted, "> b c", 1, "b"),
    entry_of(1, :undecided, "> b c", 3, "c"),
    entry_of(2, :undecided, "> b c", 3, "c"),
    entry_of(3, :undecided, "> b c", 1, "c"),
  ]
  expect schema_of("a b c", "> b c").sift(rows) == sifted(rows, [], entries)
}

test "a trusted row overrules any number of votes" {
  rows = tied_rows()
  expect addresses().sift(rows, trusted: [2])
    == sifted(rows, [2, 5], [0, 1, 3, 4].map(row => address_entry(row, :overruled, 2)))

  expect addresses().sift(rows, trusted: [4, 5, 4])
    == sifted(rows, [0, 4, 5], [1, 2, 3].map(row => address_entry(row, :overruled, 4)))
}

test "the first trusted row is the one with the lowest number" {
  expect addresses().sift(tied_rows(), trusted: [4, 0]).set_aside.all(each => each.rival == 0)
}

test "the rows of a disputed value can be passed as the trusted ones" {
  ash = addresses().disputes(tied_rows())[0].candidates[1]
  expect addresses().sift(tied_rows(), trusted: ash.rows).kept
    == lists("2 Ann Ash; 4 Ann Ash; 6 Bob Oak")
}

test "overruled rows no longer vote" {
  rows = lists("1 Ann Ash; 2 Ann Ash; 3 Ann Elm; 4 Ann Elm; 5 Ann Elm; 3 Bob Elm; 4 Cy Elm")
  entries = [
    entry_of(2, :overruled, "order > customer address", 5, "customer"),
    entry_of(3, :overruled, "order > customer address", 6, "customer"),
    address_entry(4, :outvoted, 0),
  ]
  expect addresses().sift(rows, trusted: [5, 6]) == sifted(rows, [0, 1, 5, 6], entries)
}

test "sift refuses a wrong size, then a number that's no row's, then trusted rows that disagree" {
  var rows = tied_rows()
  violation = Violation { dependency: Dependency(["customer"], ["address"]), pairs: [(1, 4)] }
  expect addresses().sift(rows, trusted: [4, 5, 1]) fails Contradictions { violations: [violation] }
  expect addresses().sift(rows, trusted: [4, 1, 9, 6]) fails NoSuchRow { row: 9 }
  expect addresses().sift(rows, trusted: [6, 9]) fails NoSuchRow { row: 6 }
  expect addresses().sift(rows, trusted: [0, -1]) fails NoSuchRow { row: -1 }
  expect "{NoSuchRow { row: 9 }}" == "there's no row 9 to trust"

  rows[3].truncate(2)
  for trusted in [List<Int>(), [4, 5, 1], [4, 1, 9, 6]] {
    expect addresses().sift(rows, trusted) fails WrongSize { row: 3, size: 2, expected: 3 }
  }
}

test "sifting gives what the slow model does, and keeps trusted rows that split" (seed: u32) {
  var rng = random.new(seed)
  (schema, rows, trusted) = sifting_input(edit rng)
  found = schema.sift(rows, trusted)
  expect found == model.sift(schema.fields, schema.dependencies, rows, trusted)
  expect model.obeys(schema.fields, schema.dependencies, found.kept)
  expect trusted.all(row => found.kept.has(rows[row]))
}

test "reordering and repeating rows doesn't change which are kept" (seed: u32) {
  var rng = random.new(seed)
  (schema, rows, trusted) = sifting_input(edit rng)
  var others = rows + random_numbers(edit rng, rows.size).map(row => rows[row])
  rng.shuffle(edit others)
  same_trusted = trusted.map(row => others.find(rows[row]) else panic("it's there"))
  for correct in [false, true] {
    (one, other) = (schema.sift(rows, trusted, correct), schema.sift(others, same_trusted, correct))
    expect Set.of(other.kept) == Set.of(one.kept)
    expect Set.of(other.set_aside.map(entry => others[entry.row]))
      == Set.of(one.set_aside.map(entry => rows[entry.row]))
  }
}

test "trusted rows that disagree fail as splitting them would, by the caller's numbers" (
  seed: u32,
) {
  var rng = random.new(seed)
  schema = random_schema(edit rng)
  rows = dirty_rows(edit rng, schema)
  trusted = random_numbers(edit rng, rows.size) + random_numbers(edit rng, rows.size)
  numbers = Set.of(trusted).keys().sorted()
  _ = schema.propose().split(numbers.map(row => rows[row])) catch Contradictions(found) {
    violations = found.violations.map(each => {
      Violation { ..each, pairs: each.pairs.map(((a, b)) => (Size(numbers[a]), Size(numbers[b]))) }
    })

    expect schema.sift(rows, trusted) fails Contradictions { violations }
    return
  }

  expect schema.sift(rows, trusted) == model.sift(schema.fields, schema.dependencies, rows, trusted)
}

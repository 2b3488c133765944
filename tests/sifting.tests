import normalform { Contradictions, Dependency, SetAside, Sifted, Step, WrongSize }
import random
import ./model
import ./samples { addresses, dependencies, dirty_rows, lists, random_schema, schema_of, tied_rows }

fn entry(row: Size, step: Step, dependency: Str, field: Str, rival: Size) -> SetAside {
  SetAside { row, step, dependency: dependencies(dependency)[0], field, rival }
}

fn on_address(row: Size, step: Step, rival: Size) -> SetAside {
  entry(row, step, "customer > address", "address", rival)
}

fn sifted(rows: [List<Text>], kept: [Size], set_aside: [SetAside]) -> Sifted<Text> {
  Sifted { kept: kept.map(row => rows[row]), set_aside }
}

test "a typo is outvoted, and the other rows split and rejoin" {
  rows: List<List<Text>> = [
    ["1", "Ann", "Elm Stt"],
    ["2", "Ann", "Elm St"],
    ["3", "Bob", "Oak Rd"],
    ["4", "Ann", "Elm St"],
  ]
  found = addresses().sift(rows)
  expect found == sifted(rows, [1, 2, 3], [on_address(0, :outvoted, 1)])
  expect "{found.set_aside[0]}"
    == "row 0 is outvoted: its address differs from row 1's, breaking customer -> address"

  proposal = addresses().propose()
  expect proposal.rejoin(proposal.split(found.kept)) == rows[1..]
  expect proposal.split(rows) fails Contradictions { .. }
  expect addresses().sift(rows[1..]) == sifted(rows, [1, 2, 3], [])
  expect addresses().sift(lists("")) == sifted([], [], [])
}

test "repeats win no vote, and are all kept or all set aside" {
  rows = lists("1 Ann Ash; 1 Ann Ash; 1 Ann Ash; 2 Ann Elm; 3 Ann Elm; 3 Ann Elm")
  entries = [on_address(0, :outvoted, 3), on_address(1, :outvoted, 3), on_address(2, :outvoted, 3)]
  expect addresses().sift(rows) == sifted(rows, [3, 4, 5], entries)
}

test "a tie leaves both sides undecided" {
  entries = [
    on_address(0, :undecided, 1),
    on_address(1, :undecided, 0),
    on_address(2, :outvoted, 0),
    on_address(3, :undecided, 0),
    on_address(4, :undecided, 1),
  ]
  expect addresses().sift(tied_rows()) == sifted(tied_rows(), [5], entries)
}

test "a row that's outvoted on one dependency ends a tie on another" {
  schema = schema_of("order item customer address", "order > customer; customer > address")
  rows = lists("1 pen Ann Elm; 1 ink Ann Elm; 1 pad Bob Elm; 2 pen Bob Oak")
  expect schema.sift(rows)
    == sifted(rows, [0, 1, 3], [entry(2, :outvoted, "order > customer", "customer", 0)])
}

test "a step judges all fields at once, and an entry names the first that put its row out" {
  declared = "customer > zip name"
  rows = lists("1 7 Anne 10; 2 7 Ann 11; 3 7 Ann 10; 4 7 An 12")
  entries = [
    entry(0, :outvoted, declared, "name", 1),
    entry(1, :outvoted, declared, "zip", 0),
    entry(3, :outvoted, declared, "zip", 0),
  ]
  expect schema_of("order customer name zip", declared).sift(rows) == sifted(rows, [2], entries)
}

test "there's no second vote, and an undecided row's rival is the first that's left" {
  // Row 0 loses on b. That turns a tie on c into 2 votes to 1, and row 1 becomes the first.
  rows = lists("0 x p; 1 y q; 2 y q; 3 y p")
  entries = [
    entry(0, :outvoted, "> b c", "b", 1),
    entry(1, :undecided, "> b c", "c", 3),
    entry(2, :undecided, "> b c", "c", 3),
    entry(3, :undecided, "> b c", "c", 1),
  ]
  expect schema_of("a b c", "> b c").sift(rows) == sifted(rows, [], entries)
}

test "sift refuses a row of the wrong size" {
  var rows = tied_rows()
  rows[3].truncate(2)
  expect addresses().sift(rows) fails WrongSize { row: 3, size: 2, expected: 3 }
}

test "sifting gives what the slow model does, and rows that split" (seed: u32) {
  var rng = random.new(seed)
  schema = random_schema(edit rng)
  rows = dirty_rows(edit rng, schema)
  found = schema.sift(rows)
  expect found == model.sift(schema.fields, schema.dependencies, rows)
  expect model.obeys(schema.fields, schema.dependencies, found.kept)
}

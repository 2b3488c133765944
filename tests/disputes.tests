import normalform { Candidate, Dependency, Dispute, Violation, WrongSize }
import random
import ./model
import ./samples {
  addresses, dirty_rows, lists, mistyped_rows, order_items, random_schema, schema_of, tied_rows,
}

fn candidate(value: Str, votes: Size, rows: [Size]) -> Candidate<Text> {
  Candidate { value, votes, rows }
}

fn over_address(customer: Text, candidates: [Candidate<Text>]) -> Dispute<Text> {
  dependency = Frozen.of(Dependency(["customer"], ["address"]))
  Dispute { dependency, field: "address", shared: Frozen.of([customer]), candidates }
}

test "a typo makes one dispute, and clean rows make none" {
  rows = mistyped_rows()
  expect addresses().disputes(rows)
    == [over_address("Ann", [candidate("Elm St", 2, [1, 3]), candidate("Elm Stt", 1, [0])])]

  expect addresses().disputes(rows[1..]).is_empty()
  expect addresses().disputes(lists("")).is_empty()
}

test "an exact repeat is listed, but adds no vote" {
  rows = lists("1 Ann Ash; 1 Ann Ash; 1 Ann Ash; 2 Ann Elm; 3 Ann Elm; 3 Ann Elm")
  expect addresses().disputes(rows)
    == [over_address("Ann", [candidate("Elm", 2, [3, 4, 5]), candidate("Ash", 1, [0, 1, 2])])]
}

test "values with the same votes come by their first rows" {
  expected = [candidate("Elm", 2, [0, 4]), candidate("Ash", 2, [1, 3]), candidate("Fir", 1, [2])]
  expect addresses().disputes(tied_rows()) == [over_address("Ann", expected)]
}

test "disputes come in the order of the dependencies" {
  rows = lists("1 pen Ann Elm; 1 ink Ann Elm; 1 pad Bob Elm; 2 pen Bob Oak")
  over_customer = Dispute<Text> {
    dependency: Frozen.of(Dependency(["order"], ["customer"])),
    field: "customer",
    shared: Frozen.of(["1"]),
    candidates: [candidate("Ann", 2, [0, 1]), candidate("Bob", 1, [2])],
  }

  expect order_items().disputes(rows)
    == [over_customer, over_address("Bob", [candidate("Elm", 1, [2]), candidate("Oak", 1, [3])])]
}

test "a dependency's disputes come in the order of its right, where a field counts once" {
  schema = schema_of("order customer name zip", "customer > " + each("zip name", "zip name zip"))
  found = schema.disputes(lists("1 7 Anne 10; 2 7 Ann 11; 3 7 Ann 10; 4 7 An 12"))
  expect found.map(dispute => dispute.field) == ["zip", "name"]
  expect found.map(dispute => dispute.candidates.map(one => one.value))
    == lists("10 11 12; Ann Anne An")
}

test "groups come by their first rows, and share values in the order of the left" {
  found = schema_of("a b c", "b a > c").disputes(lists("1 x p; 2 y p; 2 y q; 1 x q"))
  expect found.map(dispute => dispute.shared.value) == lists("x 1; y 2")
}

test "a dependency that's declared twice is disputed twice, and a field named twice is shared twice" {
  schema =
    schema_of("order customer address", "customer customer > address; customer customer > address")
  rows = lists("1 Ann Elm; 2 Ann Ash; 3 Ann Elm")
  dependency = Dependency(["customer", "customer"], ["address"])
  dispute = Dispute<Text> {
    dependency: Frozen.of(dependency),
    field: "address",
    shared: Frozen.of(["Ann", "Ann"]),
    candidates: [candidate("Elm", 2, [0, 2]), candidate("Ash", 1, [1])],
  }

  expect schema.disputes(rows) == [dispute, dispute]

  violation = Violation { dependency, pairs: [(0, 1)] }
  expect schema.violations(rows) == [violation, violation]
}

test "none can compete like any other value" {
  rows: List<List<Int?>> = [[1, 5], [2, none], [3, none]]
  [dispute] = schema_of("a b", "> b").disputes(rows) else panic("there's one")
  expect dispute.shared.is_empty()
  expect dispute.candidates.map(one => (one.value, one.votes)) == [(none, 2), (5, 1)]
}

test "disputes refuses a row of the wrong size" {
  var rows = tied_rows()
  rows[3].truncate(2)
  expect addresses().disputes(rows) fails WrongSize { row: 3, size: 2, expected: 3 }
}

test "the disputes are those of the slow model" (seed: u32) {
  var rng = random.new(seed)
  schema = random_schema(edit rng)
  rows = dirty_rows(edit rng, schema)
  numbers: List<Size> = List.filled_by(rows.size, at => at)
  expect schema.disputes(rows) == model.disputes(schema.fields, schema.dependencies, rows, numbers)
}

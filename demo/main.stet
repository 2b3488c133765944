// Splits a shop's orders, so that each customer's address and each product's price is stored once.

import normalform { Contradictions, Dependency, Schema }
import unicode

fn print_table(fields: [Text], rows: [List<Text>]) {
  Console.print(unicode.format_table([copy fields] + rows, []))
}

fn main() {
  schema = Schema(
    ["order", "product", "quantity", "customer", "address", "price"],
    [
      Dependency(["order", "product"], ["quantity", "price"]),
      Dependency(["order"], ["customer", "address"]),
      Dependency(["customer"], ["address"]),
      Dependency(["product"], ["price"]),
    ],
  )

  rows: List<List<Text>> = [
    ["1", "pen", "2", "Ann", "4 Elm St", "3.00"],
    ["1", "ink", "1", "Ann", "4 Elm St", "5.50"],
    ["2", "pen", "9", "Bob", "7 Oak Rd", "3.00"],
    ["3", "ink", "4", "Ann", "4 Elm St", "5.50"],
  ]

  Console.print(
    "The key is {schema.key().join(", ")}. Without what's redundant, the dependencies are:"
  )
  for dependency in schema.minimal_dependencies() { Console.print("  {dependency}") }

  Console.print("\nThe proposed tables are:\n")
  proposal = schema.propose()
  var tables = proposal.split(rows)
  for each in tables { print_table(each.fields, each.rows) }

  Console.print("Ann moves, which changes one row. Rejoined, the orders are:\n")
  tables[3].rows[0][1] = "9 Ash Ln"
  print_table(schema.fields, proposal.rejoin(tables))

  mistyped: List<Text> = ["4", "pen", "1", "Bob", "7 Oak St", "3.00"]
  _ = proposal.split(rows + [mistyped]) catch Contradictions(found) {
    Console.print("A mistyped address stops the split: {found}\n")
  }

  for dispute in schema.disputes(rows + [mistyped]) {
    votes =
      dispute.candidates.map(each => "{each.value} has {each.votes.with_noun("vote", "votes")}")
    Console.print("For {dispute.shared.join(", ")}, {votes.join(" and ")}.")
  }

  Console.print("The votes are tied, but the first four rows were checked by hand, so:")
  sifted = schema.sift(rows + [mistyped], trusted: [0, 1, 2, 3])
  for entry in sifted.set_aside { Console.print("  {entry}\n") }

  // This split forgets which order each product was on.
  parts: List<List<Text>> = [
    ["order", "customer", "address"],
    ["customer", "product", "quantity", "price"],
  ]
  if schema.check(parts) is :lossy(example) {
    Console.print(
      "A split by customer isn't safe: {example}\n\nFrom the real orders, it invents:\n"
    )
    print_table(schema.fields, schema.invented_rows(parts, rows, limit: 10))
  }
}

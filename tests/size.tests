// Larger cases than the model can check. bench/ times far larger ones.

import normalform { Correction, Dependency, Schema }
import ./samples { addresses, orders }

test "20,000 rows split and rejoin" {
  rows = List.filled_by(20_000, at => {
    (order, product) = (at / 4, at % 100)
    [order, product, at % 9, order % 500, order % 500 + 7, product * 3].map(value => value)
  })

  proposal = orders().propose()
  tables = proposal.split(rows)
  expect tables.map(each => each.rows.size) == [20_000, 5000, 100, 500]
  expect proposal.rejoin(tables) == rows
}

test "200,000 rows in one dispute, with a different value each, are all undecided" {
  set_time_limit(120s)
  rows: List<List<Text>> = List.filled_by(200_000, at => ["{at}", "Ann", "{at}"])
  [dispute] = addresses().disputes(rows) else panic("there's one")
  expect dispute.candidates.size == rows.size
  for at, each in dispute.candidates {
    expect each.value == "{at}" and each.votes == 1 and each.rows == [at]
  }

  sifted = addresses().sift(rows)
  expect sifted.kept.is_empty() and sifted.set_aside.size == rows.size
  for at, entry in sifted.set_aside {
    expect entry.row == at and entry.step == :undecided and entry.rival == Int(at == 0)
  }
}

test "199,998 rows that lose one dispute are all corrected" {
  set_time_limit(120s)
  rows: List<List<Text>> =
    List.filled_by(200_000, at => ["{at}", "Ann", if at < 2 { "Elm" } else { "{at}" }])
  sifted = addresses().sift(rows, correct: true)
  expect sifted.kept.size == rows.size and sifted.set_aside.is_empty()
  for at, row in sifted.kept { expect row == ["{at}", "Ann", "Elm"] }

  expect sifted.corrections.size == 199_998
  dependency = Frozen.of(Dependency(["customer"], ["address"]))
  for row in 2..rows.size {
    expect sifted.corrections[row - 2] == Correction<Text> {
      row,
      step: :outvoted,
      dependency,
      field: "address",
      rival: 0,
      old_value: "{row}",
      new_value: "Elm",
    }
  }
}

test "a chain of 100 fields becomes 99 record types" {
  fields = List.filled_by(100, at => "f{at}")
  declared = List.filled_by(99, at => Dependency([fields[at]], fields[at + 1..min(at + 3, 100)]))
  schema = Schema(fields, declared.reversed())
  proposal = schema.propose()
  parts = proposal.types.map(each => each.fields)
  expect parts == List.filled_by(99, at => copy fields[at..at + 2])
  expect schema.check(parts) is :lossless(_)

  rows = List.filled_by(50, row => List.filled_by(100, field => max(row, field)))
  expect proposal.rejoin(proposal.split(rows)) == rows
}

#!/bin/sh
# Like slow/importer.sh, but the user's program makes every call, with a type of value that the
# package never uses, and has a claim that rests on the package's. Run it from the package's folder.
set -eu
. test/new_importer

cat >src/main.stet <<'END'
must not panic
must terminate

import shop/normalform { Decomposition, Dependency, Schema }

type Cell = blank | number(Int) | words(Text)

fn round_trip(own: Decomposition, rows: [List<Text>]) -> List<List<Text>> {
  claim if succeeds { own.schema.accepts(rows) }

  own.rejoin(own.split(rows))
}

fn sifted(schema: Schema, rows: [List<Text>], correct: Bool) -> List<List<Text>> {
  claim if succeeds { schema.accepts(result) }

  schema.sift(rows, [], correct).kept
}

fn use_rows<V: Key + Copy + Owned>(own: Decomposition, rows: [List<V>]) {
  tables = own.split(rows)
  Console.print("{own.rejoin(tables).size} {own.rejoin_matched(tables).size}")
  Console.print("{own.schema.violations(rows)}")
  Console.print("{own.schema.disputes(rows).size} {own.schema.sift(rows, [0]).set_aside}")
  Console.print("{own.schema.sift(rows, correct: true).corrections.size}")
  Console.print("{own.schema.invented_rows([["a"], ["b"]], rows, 3).size}")
}

fn main() {
  schema = Schema(["a", "b"], [Dependency(["a"], ["b"])])
  Console.print("{schema.key()} {schema.determined_by(["a"])} {schema.minimal_dependencies()}")
  match schema.check([["a"], ["b"]]) {
    :lossless(own) => Console.print("{own.lost_dependencies()}")
    :lossy(example) => Console.print("{example}")
  }

  use_rows(schema.propose(), round_trip(schema.propose(), sifted(schema, [["1", "2"]], true)))
  use_rows<Cell?>(schema.propose(), [[none, Cell.blank], [Cell.number(1), Cell.words("one")]])
}
END

stet prove --fresh --time-limit none

# This also proves the claims that the program doesn't rely on.
stet prove deps --fresh

#!/bin/sh
# Proves a user's program, which makes every call and has a claim that rests on the package's.
# `stet add` leaves proofs/found/ behind, so a proof that needs a long search passes in the package
# and fails here. To mend one, give it a step, with a comment so that `stet prove --prune` keeps it.
set -eu
. test/new_importer

cat >src/main.stet <<'END'
import shop/normalform { Decomposition, Dependency, Schema }

type Cell = blank | number(Int) | words(Text)

fn round_trip(own: Decomposition, rows: [List<Text>]) -> List<List<Text>> {
  claim if succeeds { own.schema.accepts(rows) }

  own.rejoin(own.split(rows))
}

fn use_rows<V: Key + Copy + Owned>(own: Decomposition, rows: [List<V>]) {
  tables = own.split(rows)
  Console.print("{own.rejoin(tables).size} {own.rejoin_matched(tables).size}")
  Console.print("{own.schema.violations(rows)}")
  Console.print("{own.schema.invented_rows([["a"], ["b"]], rows, 3).size}")
}

fn main() {
  schema = Schema(["a", "b"], [Dependency(["a"], ["b"])])
  Console.print("{schema.key()} {schema.determined_by(["a"])} {schema.minimal_dependencies()}")
  match schema.check([["a"], ["b"]]) {
    :lossless(own) => Console.print("{own.lost_dependencies()}")
    :lossy(example) => Console.print("{example}")
  }

  use_rows(schema.propose(), round_trip(schema.propose(), [["1", "2"]]))
  use_rows<Cell?>(schema.propose(), [[none, Cell.blank], [Cell.number(1), Cell.words("one")]])
}
END

# This is the short search that users run. --thorough and `stet prove deps` search longer, and so
# pass where it doesn't. Without --fresh, this machine's cache could supply a proof.
stet prove --fresh --time-limit none

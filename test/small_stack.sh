#!/bin/sh
# Joins 10,000 tables in Wasm, whose stack is far smaller than a native program's.
set -eu

mkdir -p tmp/small_stack
cat >tmp/small_stack/main.stet <<'END'
import normalform { Schema }

fn main() {
  schema = Schema(["a", "b"], [])
  parts: List<List<Text>> = List.filled_by(10_000, at => [schema.fields[at % 2]])
  rows: List<List<Int>> = [[0, 0], [1, 1]]
  Console.print("{schema.invented_rows(parts, rows, 9).sorted()}")
}
END

printed=$(stet run --wasm tmp/small_stack/main.stet)
test "$printed" = '[[0, 1], [1, 0]]'

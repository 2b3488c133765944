// Laws about several calls, which are here only to be proved. Users can't import this file.

import ./normalform { Decomposition, split_tables_hold_their_rows }

// Rows that obey the dependencies split and rejoin to exactly the same set.
pub fn round_trip(decomposition: Decomposition, rows: [List<Text>]) -> List<List<Text>> {
  claim succeeds == decomposition.schema.accepts(rows)
  claim if succeeds {
    every row: List<Text> { result.has(row) == rows.has(row) }
  }

  tables = decomposition.split(rows)
  proof split_tables_hold_their_rows(decomposition, tables, rows)
  decomposition.rejoin(tables)
}

// Laws about several calls, which are here only to be proved. Users can't import this file.

import ./normalform {
  Decomposition, Dependency, Schema, nothing_is_lost, split_tables_are_sound,
  split_tables_hold_their_rows,
}

// Rows that obey the dependencies split and rejoin to exactly the same set.
pub fn round_trip(decomposition: Decomposition, rows: [List<Text>]) -> List<List<Text>> {
  claim succeeds == decomposition.schema.accepts(rows)
  claim if succeeds {
    every row: List<Text> { result.has(row) == rows.has(row) }
  }

  tables = decomposition.split(rows)
  proof split_tables_hold_their_rows(decomposition, tables, rows)
  proof split_tables_are_sound(decomposition, tables, rows)
  decomposition.rejoin(tables)
}

// A proposal loses no dependency.
pub fn lost_by_proposal(schema: Schema) -> List<Dependency> {
  claim result.is_empty()

  proposal = schema.propose()
  lost = proposal.lost_dependencies()
  proof nothing_is_lost(proposal.types, schema.dependencies, lost)
  lost
}

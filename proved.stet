// Laws about several calls, which are here only to be proved. Users can't import this file.

import ./core/fates { have_same_rows }
import ./core/rows { rows_at }
import ./normalform {
  Decomposition, Dependency, Schema, Sifted, are_sifted_alike, nothing_is_lost, same_rows_are_kept,
  split_tables_are_sound, split_tables_hold_their_rows,
}

// Rows that obey the dependencies split and rejoin to exactly the same set.
pub fn round_trip(decomposition: Decomposition, rows: [List<Text>]) -> List<List<Text>> {
  claim succeeds == decomposition.schema.accepts(rows)
  claim if succeeds {
    every row: List<Text> { result.has(row) == rows.has(row) }
  }

  tables = decomposition.split(rows)
  proof split_tables_hold_their_rows(decomposition, tables, rows)
  proof split_tables_are_sound(decomposition, tables, rows)
  decomposition.rejoin(tables)
}

// A proposal loses no dependency.
pub fn lost_by_proposal(schema: Schema) -> List<Dependency> {
  claim result.is_empty()

  proposal = schema.propose()
  lost = proposal.lost_dependencies()
  proof nothing_is_lost(proposal.types, schema.dependencies, lost)
  lost
}

// Reordering or repeating rows, with the same ones trusted, never changes which are kept.
pub fn kept_both_ways(
  schema: Schema,
  rows: [List<Text>],
  trusted: [Int],
  others: [List<Text>],
  other_trusted: [Int],
  correct: Bool,
) -> (Sifted<Text>, Sifted<Text>) {
  spec trusted_rows = rows_at(rows, trusted)
  spec other_trusted_rows = rows_at(others, other_trusted)

  claim if succeeds
      and have_same_rows(rows, others)
      and have_same_rows(trusted_rows, other_trusted_rows) {
    are_sifted_alike(result.0, rows, result.1, others)
  }

  (one, other) = (schema.sift(rows, trusted, correct), schema.sift(others, other_trusted, correct))
  proof same_rows_are_kept(
    schema, one, rows, trusted_rows, other, others, other_trusted_rows, correct,
  )
  (one, other)
}

// Every row that's kept without correcting is also kept with it, unchanged.
pub fn plain_and_corrected(
  schema: Schema,
  rows: [List<Text>],
  trusted: [Int],
) -> (Sifted<Text>, Sifted<Text>) {
  claim if succeeds {
    every row in result.0.kept { result.1.kept.has(row) }
  }

  claim if succeeds {
    every at in 0..rows.size {
      result.0.sets_aside(at) == (result.1.sets_aside(at) or result.1.corrects(at))
    }
  }

  (schema.sift(rows, trusted), schema.sift(rows, trusted, correct: true))
}

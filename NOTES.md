# Notes

## Open questions
- **Which rows does a lossy split show?** SPEC.md could mean made-up rows that expose the flaw, or the user's own. The package does both: `check` needs no data and makes up an example, and `invented_rows` uses real rows.
- **Is every pair of contradicting rows reported?** No, since a million rows could make 10^11 pairs. Each row that contradicts the first row with the same determining values is paired with that row, so at least one row of every contradicting pair is named.

## Rules that must always hold
1. Rows that obey my dependencies split and rejoin to exactly the same set.
2. Every dependency that I declared follows from those kept in the proposed types.
3. Rows that break a dependency are reported in pairs, and nothing is split.
4. Removing redundant dependencies doesn't change what mine say, and leaves none that's redundant.
5. The key determines every field, and has no field to spare.
6. Every proposed type is in third normal form.
7. My own split is accepted only if it can never invent a row. Otherwise I'm shown rows that obey my dependencies, and a row that rejoining them invents.

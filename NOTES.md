# Notes

## Rules that must always hold
1. Rows that obey my dependencies split and rejoin to exactly the same set.
2. Every dependency that I declared follows from those kept in the proposed types.
3. Rows that break a dependency are reported in pairs, and nothing is split.
4. Removing redundant dependencies doesn't change what mine say, and leaves none that's redundant, in a record type either.
5. The key determines every field, and has no field to spare.
6. Every proposed type is in third normal form.
7. My own split is accepted only if it can never invent a row. Otherwise I'm shown rows that obey my dependencies, and a row that rejoining them invents.
8. I'm shown every row that my split invents from my own rows, up to my limit.
9. My split's types get only dependencies that follow from mine, and I'm told of just those that they can't keep.
10. Rows that `rejoin` returns obey every dependency that I declared.
11. A field, a row, a trusted number or a table that a failure names really is at fault, and each pair of rows really breaks the dependency that it's named for.
12. Every call ends, and none panics unless memory runs out, or one of my own values is nested too deeply to compare.
13. The rows that sifting keeps obey every dependency that I declared, and include every row that I trust.
14. Every row is either kept or set aside, never both, and one that's set aside really contradicts its rival, in the dependency and field named.
15. Reordering or repeating my rows, with the same ones trusted, never changes which are kept.
16. No value changes without a correction that gives its row, its field, what it was and what it became.
17. Every row that's kept without correcting is also kept with it, unchanged.

## Other rules that a user would notice
- Field names are compared exactly, with their case and spaces. Values are compared with `==`, so none equals none, unlike SQL's NULL.
- A dependency with nothing on its left says that its fields have the same values in every row. One that says nothing, or names a field twice, is accepted.
- Where there's a choice of keys or of dependencies to keep, those that were listed earlier are preferred. So a key has no field to spare, but a smaller one may exist. The schema's key goes by the order of the fields, and a proposed type's by that of the dependencies.
- Keys that determine each other, such as a customer's number and e-mail address, share one proposed type.
- A proposed type doesn't repeat a field that its keys can do without. If `id` and `email` determine each other, then `id, course -> grade` and `email, course -> room` give a type with just the one that the schema lists first.
- A proposal keeps every dependency, even where a fact then has to repeat: with `street, city -> zip` and `zip -> city`, all three fields stay in one type.
- If each minimal dependency fits in some proposed type, taking one field on its right at a time, then every type lists just those that fit in it. Otherwise a type may list one that I didn't declare, or none. So may a type of my own split.
- Proposed types have no names. Each lists its key first and then its other fields in the schema's order, and they're sorted by those lists.
- The user's own split has to have every field, and none twice in one type. It's tested for invented rows and lost dependencies, and not for a normal form.
- A lossy split shows both made-up rows and the user's own: `check` needs no data and makes up an example, and `invented_rows` uses real rows.
- Each row that contradicts the first row with the same determining values is paired with that row. Other pairs aren't listed, since a million rows could make 10^11 of them.
- If a split is lossy or loses a dependency, the order of its joined rows, and which ones fall within my limit, can depend on how many matches its tables have.
- Such a split may still join slowly, and `check` may be slow on hundreds of fields that all determine each other. README.md gives those limits.
- Rows are a set, so a repeated row is stored once. Rows and tables are counted from 0.
- `rejoin` needs the tables in the order of the types, each with its type's fields in order.
- `TableContradictions` names a dependency as the type lists it, which may not be how it was declared. `Contradictions` names it as it was declared, even if only a part of it was lost.
- If several rows have no match, `Unmatched` names the first one in the first table that has any.
- A `Counterexample` that a caller builds has to have one value for each field in every row.
- A dispute is a declared dependency, one field on its right, and a group of rows that agree on its left but differ in that field. Disputes come in the order of the dependencies, then of the fields on the right, then of each group's first row.
- A field that's named twice on a dependency's right is disputed once. One that's named twice on its left has its shared value twice, and a dependency that's declared twice has its disputes twice, as it has its violations.
- A value has one vote for each different row that holds it. Values come by most votes, and then by first row.
- Sifting sets aside the rows that are overruled, then those that are outvoted, and then those that are undecided. Each step judges all the dependencies at once, and sees only the rows that were left when it began.
- A rival may itself be set aside, in the same step or a later one. A row that a step puts out never comes back unless it's corrected, even if no kept row contradicts it.
- Correcting is off unless I ask for it, and changes neither how the steps judge nor what sifting refuses. An overruled row takes its trusted rival's value in every field that the left of its entry's dependency determines, directly or through my other dependencies. An outvoted row takes its rival's value in just the field that its entry would name.
- A corrected row is kept in its place. But it stays aside, with its usual entry and no correction, if its dispute's lead is tied, or if with all of its changes made it would contradict a row that's kept without correcting, or another corrected row that passes those two tests (rules 13 and 15).
- A new value is the rival's as I passed it, even if the rival is itself corrected or set aside. A corrected row casts no new vote, and is kept even if it now repeats an undecided one.
- Each field that changes has its own correction, with the step, dependency and rival of the row's entry, so its field needn't be on that dependency's right. Corrections come by row, and then in the schema's order of fields. Each repeat of a row has its own.
- The first trusted row in a dispute is the one with the lowest number, whatever the order of my list.
- Sifting refuses a row of the wrong size, then the first trusted number that isn't a row's, which may be negative, and then trusted rows that contradict each other.
- On a million rows with a few typos in each thousand, listing the disputes or sifting, with or without correcting, takes at most a few times as long as splitting clean rows. On very wide rows, such as 200 Ints in one group, sifting or correcting may take up to about nine times as long. Neither takes time that grows with the square of the rows.
- Disputes and corrections take memory in proportion to the fields, on either side of a dependency. With 2,000 rows of 400 fields that are all in dispute, each call takes under 1 GB.

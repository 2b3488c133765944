# Notes

## Rules that must always hold
1. Rows that obey my dependencies split and rejoin to exactly the same set.
2. Every proposed type is in third normal form, and every dependency that I declared follows from those kept in them.
3. Rows that break a dependency are reported in pairs, and nothing is split.
4. Removing redundant dependencies doesn't change what mine say, and leaves none that's redundant, in a record type either.
5. The key determines every field, and has no field to spare.
6. My own split is accepted only if it can never invent a row. Otherwise I'm shown rows that obey my dependencies, and a row that rejoining them invents.
7. I'm shown every row that my split invents from my own rows, up to my limit.
8. My split's types get only dependencies that follow from mine, and I'm told of just those that they can't keep.
9. The rows that `rejoin` returns, and those that sifting keeps, obey every dependency that I declared.
10. A field, a row, a trusted number or a table that a failure names really is at fault. Each pair of rows really breaks the dependency that it's named for, and a row that's set aside really contradicts its rival, in the dependency and field named.
11. Every call ends, and none panics unless memory runs out, or one of my own values is nested too deeply to compare.
12. Every row is either kept or set aside, never both. Every row that I trust is kept, and every row that's kept without correcting is also kept with it, unchanged.
13. Reordering or repeating my rows, with the same ones trusted, never changes which are kept.
14. No value changes without a correction that gives its row, its field, what it was and what it became.

## Other rules that a user would notice
### Schemas and proposals
- Field names are compared exactly, with their case and spaces. Values are compared with `==`, so none equals none, unlike SQL's NULL.
- A dependency with nothing on its left says that its fields have the same values in every row. One that says nothing, or names a field twice, is accepted.
- Where there's a choice of keys or of dependencies to keep, those that were listed earlier are preferred, even if a smaller key exists. The schema's key goes by the order of the fields, and a proposed type's by that of the dependencies.
- `determined_by` lists each field once, in the schema's order. `lost_dependencies` come in my order, each with just the fields on its right that are lost.
- Proposed types have no names. Each lists its key first and then its other fields in the schema's order, and they're sorted by those lists.
- Where either of two keys would do in a proposed type, it has just the one that the schema lists first. So if `id` and `email` determine each other, then `id, course -> grade` and `email, course -> room` give one type, with only one of the two.
- Whether the minimal dependencies fit in a proposal is judged for one field on the right at a time. A dependency that's kept is listed in each type that has all of its fields.

### Splitting and rejoining
- My own split has to have every field, and none twice in one type. It isn't tested for a normal form.
- A `Counterexample` that a caller builds has to have one value for each field in every row.
- A row that's repeated exactly is no contradiction, though it has its own number. A row of the wrong size is refused with `WrongSize`.
- Each row that contradicts the first row with the same determining values is paired with that row, once for each dependency. Other pairs aren't listed, since a million rows could make 10^11 of them.
- `rejoin` needs the tables in the order of the types, each with its type's fields in order.
- `TableContradictions` names the first table that contradicts itself, and numbers the rows within it. Of any two rows there that break a dependency, at least one is named. It gives the dependencies as the type lists them, and in that order, which may not be how I declared them.
- `Contradictions` holds just what `violations` says. That gives the dependencies as I declared them, and in my order, even if only a part of one was lost.
- If several rows have no match, `Unmatched` names the first one in the first table that has any.
- If a split is lossy or loses a dependency, the order of its joined rows, and which ones fall within my limit, can depend on how many matches its tables have.
- `rejoin`'s checks take about as long as a call of `violations`.

### Disputes, sifting and correcting
- A dispute is over one declared dependency and one field on its right. Disputes come in the order of the dependencies, then of the fields on the right, then of each group's first row. Values with the same votes come by first row, and each lists all of its rows in ascending order.
- A field that's named twice on a dependency's right is disputed once. One that's named twice on its left has its shared value twice, and a dependency that's declared twice has its disputes twice, as it has its violations.
- Each step of sifting judges all the dependencies at once, and sees only the rows that were left when it began. A row that a step puts out never comes back unless it's corrected, even if no kept row contradicts it. Repeats of a kept row are all kept.
- An entry names the first dispute that put its row out. An overruled row's rival is the trusted row there with the lowest number, an outvoted row's is the first row of the first value, and an undecided row's is the first row with a different value.
- A rival may itself be set aside or corrected, in the same step or a later one. A new value is always the rival's as I passed it.
- Correcting changes neither how the steps judge nor what sifting refuses. It goes by the dependency and field that the row's entry would name, and a row that stays aside has its usual entry and no correction. A corrected row casts no new vote, and is kept even if it now repeats an undecided one.
- Each field that changes has its own correction, with the step, dependency and rival of the row's entry, so its field needn't be on that dependency's right. Corrections come by row, and then in the schema's order of fields. Each repeat of a row has its own.
- Sifting refuses a row of the wrong size first. Then it fails with `NoSuchRow` for the first trusted number that isn't a row's, which may be negative. Then it fails with the `Contradictions` that splitting just the trusted rows would give, but with my numbers for them.
- On a million rows with a few typos in each thousand, listing the disputes or sifting, with or without correcting, takes at most a few times as long as splitting clean rows. On very wide rows, such as 200 Ints in one group, sifting or correcting may take up to about nine times as long. None of these takes time that grows with the square of the rows.
- Disputes and corrections take memory in proportion to the fields, on either side of a dependency. With 2,000 rows of 400 fields that are all in dispute, each call takes under 1 GB.

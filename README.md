# normalform
A wide record that repeats a customer's address on every order invites contradictions. List its fields and say which ones determine others, and this package proposes smaller record types in third normal form. It splits your rows into those types and rejoins them, corrects or sets aside those that contradict each other, and can test a split of your own.

Add it to a program with `stet add PATH_TO_THIS_FOLDER shop/normalform`, where `shop` is any scope that you like.

```stet
import shop/normalform { Dependency, Schema }

fn main() {
  schema = Schema(
    ["order", "customer", "address"],
    [Dependency(["order"], ["customer", "address"]), Dependency(["customer"], ["address"])],
  )

  rows: List<List<Text>> = [["1", "Ann", "Elm St"], ["2", "Bob", "Oak Rd"], ["3", "Ann", "Elm St"]]

  proposal = schema.propose()
  tables = proposal.split(rows)  // This would fail if Ann had two addresses.
  for each in tables { Console.print("{each.fields.join(", ")}: {each.rows.size} rows") }
  Console.print("{proposal.rejoin(tables).size} rows after rejoining")

  if schema.check([["order", "address"], ["customer", "address"]]) is :lossy(example) {
    Console.print("{example}")
  }
}
```
```text
order, customer: 3 rows
customer, address: 2 rows
3 rows after rejoining
rejoining (order=0, customer=1, address=0) and (order=2, customer=0, address=0) would invent (order=0, customer=0, address=0)
```

A row is a list with one value for each field, in the schema's order. The values can be of any one type that can be a Map's key, such as Text, Int, an optional or a variant of your own, but not a float. demo/main.stet is a longer example.

| Call | What it does |
|-|-|
| `Schema(fields, dependencies)` | Declares the wide record. It fails if there are no fields, or a name is repeated or unknown. |
| `schema.minimal_dependencies()` | Returns the dependencies without what's redundant. |
| `schema.key()` | Returns fields that determine all the others, with none to spare. |
| `schema.determined_by(names)` | Returns all the fields that these ones determine. |
| `schema.violations(rows)` | Returns each dependency that the rows break, with pairs of rows that break it. |
| `schema.disputes(rows)` | Returns each group of rows that disagree in a field, with the competing values and their votes. |
| `schema.sift(rows, trusted, correct)` | Returns the rows that are `kept`, which are ready to split, an entry for each that's `set_aside`, and any `corrections`. By default, no row is trusted and none is corrected. |
| `schema.propose()` | Returns a `Decomposition` in third normal form. |
| `schema.check(parts)` | Tests your own split, and returns `:lossless(decomposition)` or `:lossy(counterexample)`. |
| `schema.invented_rows(parts, rows, limit)` | Returns up to `limit` rows that your split would invent from these real ones. |
| `decomposition.types` | The smaller record types, each with its `fields`, `key` and `dependencies`. |
| `decomposition.lost_dependencies()` | Returns the declared dependencies that your own types can't enforce by themselves. |
| `decomposition.split(rows)` | Returns a table for each type. It fails with `Contradictions` if the rows break a dependency. |
| `decomposition.rejoin(tables)` | Returns the wide rows, which obey your dependencies. It refuses edited tables that contradict themselves or have a row with no match. |
| `decomposition.rejoin_matched(tables)` | Returns a plain inner join, which leaves out a row that has no match. **It checks no dependency**, so if Ann has two addresses, each of her orders comes back twice. |

Take the `minimal_dependencies`, one field on the right at a time. If each fits in some proposed type, then every type lists just those that fit in it. Otherwise the types list others that together say the same, so a type may list a dependency that you didn't declare, or none.

`rejoin` fails with the first of these that applies:
1. `TableError`: the tables don't have the types' shape.
2. `TableContradictions`: two rows of one table break one of the `dependencies` that its type lists. It gives the first such `table`, and its `violations` in the type's order, as in "in table 1, rows 0 and 2 break customer -> address". Rows are numbered from 0 within that table, as you passed it, and a row that's repeated exactly is no contradiction. This is found before anything is joined.
3. `Unmatched`: a table's row would be left out.
4. `Contradictions`: each table is sound, but the wide rows break a declared dependency, as they can if your split has `lost_dependencies`. Look its row numbers up in what `rejoin_matched` returns for the same tables.

Everything is done in memory. In bench/main.stet, a million rows of six texts split in about 2 s and rejoin in about 3 s, and 200 record types are proposed for 2,000 fields in about 0.1 s. `rejoin`'s checks take about as long as a call of `violations`. Some inputs take far longer:
- The time to design can grow with the fourth power of the schema's size, or worse. A chain of 600 dependencies takes about a second, but `check` can take 20 s on a ring of 400.
- If a split of yours is lossy or has `lost_dependencies`, a join counts the matches in your rows to choose an order for its tables. Where it finds no good order, the time can still grow with the square of the rows, or worse. Take the parts (a, b), (b, c), (c, d), (d, a), with no dependencies, and the rows (x, 0, 0, 0), (1, x, 1, 1), (2, 2, x, 2), (3, 3, 3, x), (x, 4, 4, 4) and so on. `invented_rows` takes about 12 s for 20,000 of those.
- The split (order, status), (status, item), (order, item) joins quickly whenever some order of its parts would. No order is good if a third of the rows share an order, a third an item and a third a status, and all their other values differ. That takes about 5 s for 20,000 rows.
- On edited tables, and in `invented_rows`, a join may try many combinations that lead to no row. `limit` doesn't bound those.

## Dirty rows
One typo stops `split`. `disputes` shows where the rows disagree, and `sift` sets the doubtful ones aside so that you can split the rest.

```stet
import shop/normalform { Dependency, Schema }

fn main() {
  schema = Schema(
    ["order", "customer", "address"],
    [Dependency(["order"], ["customer", "address"]), Dependency(["customer"], ["address"])],
  )

  rows: List<List<Text>> = [
    ["1", "Ann", "Elm Stt"],
    ["2", "Ann", "Elm St"],
    ["3", "Bob", "Oak Rd"],
    ["4", "Ann", "Elm St"],
    ["5", "Bob", "Oak Rd"],
    ["6", "Bob", "Ash Ln"],
  ]

  for dispute in schema.disputes(rows) {
    Console.print("The {dispute.field} of {dispute.shared.join(", ")} is in dispute:")
    for each in dispute.candidates {
      Console.print("  {each.value} has {each.votes.with_noun("vote", "votes")}, from rows {each.rows}")
    }
  }

  // Bob has just moved. Row 5 was checked by hand, or his old address would have outvoted it.
  sifted = schema.sift(rows, trusted: [5])
  for entry in sifted.set_aside { Console.print("{entry}") }

  tables = schema.propose().split(sifted.kept)
  for each in tables { Console.print("{each.fields.join(", ")}: {each.rows.size} rows") }
}
```
```text
The address of Ann is in dispute:
  Elm St has 2 votes, from rows [1, 3]
  Elm Stt has 1 vote, from rows [0]
The address of Bob is in dispute:
  Oak Rd has 2 votes, from rows [2, 4]
  Ash Ln has 1 vote, from rows [5]
row 0 is outvoted: its address differs from row 1's, breaking customer -> address
row 2 is overruled: its address differs from row 5's, breaking customer -> address
row 4 is overruled: its address differs from row 5's, breaking customer -> address
order, customer: 3 rows
customer, address: 2 rows
```

**The majority can be wrong.** When a customer has just moved, the old address has more votes than the new one. And a row that's set aside takes its whole order with it, as Bob's two older ones show. So read `set_aside`, mend those rows and sift again, or have `sift` correct them, as shown below.

A `Dispute` has a declared `dependency`, one `field` on its right, the values that its group has `shared` on the left, and the `candidates`. Each of those has a `value`, its `votes` and all of its `rows`. A value has one vote for each different row that holds it, so an exact repeat adds none. Candidates come by most votes, and then by first row. Disputes come in the order of your dependencies, then of the fields on the right, then of each group's first row.

`sift` takes three steps. Each judges all the dependencies at once, and sees only the rows that were left when it began.

| `step` | Sets aside a row that | Its `rival` is |
|-|-|-|
| `:overruled` | contradicts a trusted row, whatever the votes | the first trusted row in that dispute |
| `:outvoted` | has a value with fewer votes than another, in some dispute | the first row of that dispute's first value |
| `:undecided` | is still in any dispute | that dispute's first row with a different value |

The `kept` rows are in your order, with any repeats, and are unchanged unless you ask for corrections. Each `SetAside` has its `row` and `step`, and the `dependency`, `field` and `rival` of the first dispute that put it out. Rows are always numbered as you passed them, from 0. A rival may have been set aside too.

Both calls fail with `WrongSize` as `split` does. After that, `sift` fails with `NoSuchRow` for the first trusted number that isn't a row's, and then with `Contradictions` if the trusted rows contradict each other.

In bench/main.stet, with a million rows and five typos in each thousand, each call takes about as long as splitting the clean rows. It takes up to three times as long if nearly all the rows are trusted, or are in disputes over many fields.

### Correcting the typos
With `correct: true`, the three steps judge your rows in the same way. A row that's overruled or outvoted is then corrected, and kept in its place. An undecided row is still set aside.
- An overruled row takes its trusted rival's value in every field that the left of its entry's dependency determines, directly or through your other dependencies. With `customer -> street, zip` and `zip -> city`, trusting Bob's newest row gives his older ones its street, zip and city.
- An outvoted row changes in just one field, which is the one that its entry would have named, since nobody has checked its rival.

```stet
import shop/normalform { Dependency, Schema }

fn main() {
  schema = Schema(
    ["order", "customer", "address"],
    [Dependency(["order"], ["customer", "address"]), Dependency(["customer"], ["address"])],
  )

  rows: List<List<Text>> = [
    ["1", "Ann", "Elm Stt"],
    ["2", "Ann", "Elm St"],
    ["3", "Bob", "Oak Rd"],
    ["4", "Ann", "Elm St"],
    ["5", "Bob", "Oak Rd"],
    ["6", "Bob", "Ash Ln"],
  ]

  sifted = schema.sift(rows, correct: true)
  for each in sifted.corrections {
    Console.print("row {each.row}'s {each.field} was {each.old_value}, and is now {each.new_value}")
  }

  for entry in sifted.set_aside { Console.print("{entry}") }

  tables = schema.propose().split(sifted.kept)
  for each in tables { Console.print("{each.fields.join(", ")}: {each.rows.size} rows") }
}
```
```text
row 0's address was Elm Stt, and is now Elm St
row 5's address was Ash Ln, and is now Oak Rd
order, customer: 6 rows
customer, address: 2 rows
```

**A wrong majority now overwrites a right value, so read the `corrections`.** Bob had moved, and his new address has just been replaced by his old one. With `trusted: [5]`, his two older orders would have been corrected instead.

Each `field` that changes has a `Correction`, with its `old_value` and `new_value`, and the `row`, `step`, `dependency` and `rival` that the row's entry would have had. They come by row, and then in the schema's order of fields. Each repeat of a row has its own. The new value is the rival's as you passed it, even if the rival is itself corrected or set aside.

The kept rows still have to split, and not depend on the order of yours. So an overruled or outvoted row stays in `set_aside`, with its usual entry and no correction, if:
1. The lead in its dispute is tied, as with two votes each for Elm and Ash and one for its own Fir.
2. With all of its changes made, it would contradict a row that's kept without the option. An outvoted row with two typos usually does, since only one field is changed.
3. With all of its changes made, it would contradict another corrected row that passes those two tests. Then both stay aside.

On the million rows in bench/main.stet, sifting with corrections takes under twice as long as splitting the clean rows, or about three times as long with 20 fields that are nearly all in dispute. Correcting every one of a million rows takes about 4 s.

**Correcting can lose a sale, even when the majority is right.** If Bob's order number is mistyped as Ann's, his row takes her name. If it then repeats one of hers, both are in `kept`, but `split` stores them once. The rows can't tell this from a line that was entered twice, once with the wrong name. To notice it, look for kept rows that are the same, but were different as you passed them, and check those by hand before you split:

```stet
import shop/normalform { Dependency, Schema }

fn main() {
  schema = Schema(["order", "item", "customer"], [Dependency(["order"], ["customer"])])
  rows: List<List<Text>> = [
    ["1", "pen", "Ann"],
    ["1", "ink", "Ann"],
    ["1", "pen", "Bob"],  // This was meant to be order 7.
    ["7", "ink", "Bob"],
  ]

  sifted = schema.sift(rows, correct: true)
  aside = Set.of(sifted.set_aside.map(entry => Int(entry.row)))
  kept_numbers = List.filled_by(rows.size, row => Int(row)).filter(row => not aside.has(row))

  var firsts = Map<List<Text>, Int>()
  for place, row in kept_numbers {
    first = firsts.get_or_insert(sifted.kept[place], row)
    if rows[first] != rows[row] { Console.print("rows {first} and {row} will be stored as one") }
  }

  proposal = schema.propose()
  rejoined = proposal.rejoin(proposal.split(sifted.kept))
  Console.print("{sifted.kept.size} rows were kept, and {rejoined.size} came back")
}
```
```text
rows 0 and 2 will be stored as one
4 rows were kept, and 3 came back
```

### Wide rows
Disputes and corrections take memory in proportion to the fields. For that, the `dependency` of each, and a dispute's `shared` values, are `Frozen`, so that many can hold one copy. You can read, print, index and pass those as if they weren't. To compare one with a plain value, add `.value`, and to build one, use `Frozen.of`.

```stet
import shop/normalform { Dependency, Schema }

fn main() {
  home = Dependency(["customer"], ["street", "zip"])
  schema = Schema(["customer", "street", "zip"], [home])
  rows: List<List<Text>> = [["Bob", "Oak", "11"], ["Bob", "Ash", "22"]]

  for each in schema.disputes(rows) {
    if each.dependency.value == home and each.shared.value == ["Bob"] {
      Console.print("{each.dependency.from[0]} {each.shared[0]} has a disputed {each.field}")
    }
  }

  for each in schema.sift(rows, trusted: [1], correct: true).corrections {
    if each.dependency.value == home {
      Console.print("{each.old_value} became {each.new_value}, by {each.dependency}")
    }
  }
}
```
```text
customer Bob has a disputed street
customer Bob has a disputed zip
Oak became Ash, by customer -> street, zip
11 became 22, by customer -> street, zip
```

## What's proved
Rows:
- Rows that obey the dependencies split and rejoin to exactly the same set, with a proposal or with a split of yours that `check` accepted (proved.stet).
- `split` refuses rows of the right size exactly when two of them break a dependency, and reports them in pairs. Each pair really breaks its dependency, and of any two rows that do, at least one is named.
- `rejoin` and `rejoin_matched` return just the wide rows that match a row of every table, even if the tables were edited. Neither returns a row twice, and no table from `split` repeats one.
- The rows that `rejoin` returns obey every declared dependency, however the tables were edited.
- `rejoin` refuses tables exactly when one of its four failures applies, and fails with the first that does.
- `TableContradictions` names the first table that breaks one of its type's dependencies. Each pair really breaks the dependency that it's named for, and of any two rows there that break one, at least one is named. A `Contradictions` from `rejoin` holds just what `violations` says of the rows from `rejoin_matched`.
- The row that `Unmatched` names really has no match. The row or table that a `WrongSize` or a `TableError` names really has that fault.

Disputes and sifting:
- Each dispute is a whole group of rows, with two or more different values in order of their votes. Each value lists just the rows that hold it, in ascending order, and has a vote for each different one. Every row that contradicts another is in a dispute over that dependency and field.
- The kept rows obey every declared dependency, with or without corrections, and include every trusted row unchanged.
- Every row is either kept or set aside, never both, and both lists are in your order. A row that's set aside really contradicts its rival, in the dependency and field that are named.
- A row is set aside or corrected exactly when it's overruled, outvoted or undecided, and its entry or correction says which.
- No value changes without a correction that gives its row, its field, what it was and what it became. Corrections come by row and then by field, and each really changes a value, to that of a rival that the row really contradicted.
- An overruled row that's corrected takes a trusted row's values in just the fields that are determined by the left of the first dependency that overrules it. An outvoted one changes in just one field.
- Without `correct: true`, there are no corrections. With it, an overruled or outvoted row is corrected exactly when none of the three exceptions under "Correcting the typos" applies. An undecided row never is.
- Every row that's kept without `correct: true` is also kept with it, unchanged (proved.stet).
- Reordering or repeating rows, with the same ones trusted, never changes which are kept, or the set of rows that correcting gives (proved.stet). Reordering your dependencies can change what's corrected.
- `disputes` fails only for a row of the wrong size. `sift` fails exactly when one of its three failures applies, and with the first that does. `NoSuchRow` names the first number that isn't a row's, and each pair in its `Contradictions` is two trusted rows that really break that dependency.

Dependencies and proposals:
- The minimal dependencies say just what the declared ones do, and taking any field from either side of one would change that. No two have the same fields on the left.
- The name in a `FieldError` really is repeated, unknown or left out, as it says.
- `determined_by` returns just the fields that are determined by those you pass, each once.
- By your declared dependencies, the schema's key determines every field, and each type's key determines that type's fields. No key has a field to spare.
- Every proposed type is in third normal form. That doesn't mean that every fact is stored once: with `street, city -> zip` and `zip -> city`, a zip's city is repeated for each street.
- Every declared dependency follows from those kept in the proposed types, and a proposal's `lost_dependencies` is empty.
- In a proposal or a split of yours, a type's dependencies name only its own fields, say nothing that the declared ones don't, and have no field to spare on either side.

Your own split:
- When `check` calls a split lossy, its example obeys the dependencies, and the row that it shows really is invented.
- `invented_rows` returns every row that your split invents, or `limit` of them if there are more. It returns no other row, and none twice.
- `lost_dependencies` returns just the declared dependencies that don't follow from the types' own, each with just the fields that don't. No other choice of true dependencies for those types would have kept them.

Every call ends, and none panics, with the exceptions below.

### Where the proofs stop
- The kept rows are proved to agree with each other, and not to be right. If the typo is in an order's number, correcting can give that row another order's customer, and so lose a sale.
- A call can run out of memory, and nothing proves how long it takes.
- If your values are of a recursive type, comparing a very deep one can run out of stack.
- The rules about rows are proved for values of Text and Int, except that those marked "proved.stet" are proved only for Text. The same code runs for other types.
- The proofs take the claims of Stet's standard library as given.

`stet add` still reports "1 unproved guard that could panic and 5 loops that may not terminate. Its claims may rule those out." They do. To have your own project check that, write `must not panic` and `must terminate` above your `main`. Your project repeats many of the package's proofs, so the first `stet add` or `stet prove` takes a minute or two on four cores, or longer if you use several types of value.

## What's only tested
- No proposed type's fields are all in another, no two have keys that determine each other, and a proposed type's dependencies name no field twice. These are tested on random schemas of up to 70 fields.
- So are the order of a proposal's types and fields, the order of what `determined_by` and `lost_dependencies` return, and which key is preferred.
- So is the rule that proposed types list just the minimal dependencies, if those all fit.
- A proposed type repeats no field that its keys could do without, on random schemas of up to six fields. Third normal form alone would let any field of a key repeat.
- No type has a dependency that follows from different ones in other types, on random schemas of up to six fields. The same dependency is listed in each type that has all of its fields.
- A contradicting row is reported once for each dependency, and paired with the first row that has its determining values. Broken dependencies come in the schema's order, or in the type's.
- `rejoin` refuses a table that contradicts itself without joining anything. This is tested on tables that would make 2^40 rows.
- If a split keeps every dependency, rejoining its unedited tables finds one match in each, after the first. This is tested on seven fields.
- A join finds a quick order for its tables, however the parts and fields are listed. This is tested on rings of three to five parts, with 20,000 to 60,000 rows.
- `Unmatched` names the first row that has no match, on random tables of up to six fields.
- The order of disputes and of values that have the same votes, that no dispute is listed twice for one dependency, and which dispute and rival an entry or a correction names, are compared with a slow model on random rows. So are the pairs that `sift` lists when trusted rows contradict each other, with those from `split`.
- The wording of messages, and which of several equivalent dependencies are kept, are tested by example.

Most of what's proved is also compared with slow versions of the textbook definitions, in tests/.

`stet test --scripts` also adds the package to a new project, where it runs the examples above. It runs the benchmark too, which checks its answers, measures the memory that disputes and corrections take on up to 400 fields, and joins 10,000 tables on Wasm's small stack. A proof can pass here and fail in a user's project, so after you change or prune one, also run slow/importer.sh, which proves the demo there from scratch, and slow/other_values.sh, which proves an importer that has its own type of value.

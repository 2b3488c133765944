# normalform
A wide record that repeats a customer's address on every order invites contradictions. You list its fields and say which ones determine others, and this package proposes smaller record types in third normal form. It splits your rows into those types and rejoins them. It can also correct or set aside rows that contradict each other, and test a split of your own.

## Splitting your rows
Add the package to your program with `stet add PATH_TO_THIS_FOLDER shop/normalform`, where `shop` is any scope that you like. Then put this in src/main.stet, and run it with `stet run`.

```stet
import shop/normalform { Dependency, Schema }

fn main() {
  schema = Schema(
    ["order", "customer", "address"],
    [Dependency(["order"], ["customer", "address"]), Dependency(["customer"], ["address"])],
  )

  rows: List<List<Text>> = [["1", "Ann", "Elm St"], ["2", "Bob", "Oak Rd"], ["3", "Ann", "Elm St"]]

  proposal = schema.propose()
  tables = proposal.split(rows)  // This would fail if Ann had two addresses.
  for each in tables { Console.print("{each.fields.join(", ")}: {each.rows.size} rows") }
  Console.print("{proposal.rejoin(tables).size} rows after rejoining")

  if schema.check([["order", "address"], ["customer", "address"]]) is :lossy(example) {
    Console.print("{example}")
  }
}
```
```text
order, customer: 3 rows
customer, address: 2 rows
3 rows after rejoining
rejoining (order=0, customer=1, address=0) and (order=2, customer=0, address=0) would invent (order=0, customer=0, address=0)
```

A row is a list with one value for each field, in the schema's order. Rows and tables are numbered from 0, as you passed them. The values can be of any one type that can be a Map's key, such as Text, Int or a variant of your own, but not a float. demo/main.stet is a longer example.

| Call | What it does |
|-|-|
| `Schema(fields, dependencies)` | It declares the wide record, and fails if there are no fields, or a name is repeated or unknown. |
| `schema.propose()` | It returns a `Decomposition`, whose `types` each have `fields`, a `key` and `dependencies`. |
| `decomposition.split(rows)` | It returns a table for each type, or fails with `Contradictions` if the rows break a dependency. |
| `decomposition.rejoin(tables)` | It returns the wide rows, or refuses edited tables as described below. |
| `decomposition.rejoin_matched(tables)` | It returns a plain inner join, which leaves out a row that has no match. **It checks no dependency**, so if Ann has two addresses, each of her orders comes back twice. |
| `schema.minimal_dependencies()` | It returns the dependencies without what's redundant. |
| `schema.key()` | It returns fields that determine all the others. |
| `schema.determined_by(names)` | It returns all the fields that these ones determine. |
| `schema.violations(rows)` | It returns each dependency that the rows break, with pairs of rows that break it. |
| `schema.disputes(rows)` | It returns each group of rows that disagree in a field, with the competing values and their votes. |
| `schema.sift(rows, trusted, correct)` | It returns the rows that are `kept`, an entry for each that's `set_aside`, and any `corrections`. By default, no row is trusted or corrected. |
| `schema.check(parts)` | It tests your own split, and returns `:lossless(decomposition)` or `:lossy(counterexample)`. |
| `schema.invented_rows(parts, rows, limit)` | It returns up to `limit` rows that your split would invent from these real ones. |
| `decomposition.lost_dependencies()` | It returns the declared dependencies that your own types can't enforce by themselves. |

You can edit the tables before you rejoin them, so `rejoin` fails with the first of these that applies:
1. `TableError` means that the tables don't have the types' shape.
2. `TableContradictions` means that two rows of one table break a dependency that its type lists.
3. `Unmatched` means that a table's row would be left out.
4. `Contradictions` means that the wide rows break a declared dependency, as they can if your split has `lost_dependencies`. Look its row numbers up in what `rejoin_matched` returns for the same tables.

## Dirty rows
One typo stops `split`. `disputes` shows where the rows disagree, and `sift` sets the doubtful ones aside or corrects them, so that you can split the rest.

```stet
import shop/normalform { Dependency, Schema }

fn print_split(schema: Schema, rows: [List<Text>]) {
  tables = schema.propose().split(rows)
  for each in tables { Console.print("{each.fields.join(", ")}: {each.rows.size} rows") }
}

fn main() {
  schema = Schema(
    ["order", "customer", "address"],
    [Dependency(["order"], ["customer", "address"]), Dependency(["customer"], ["address"])],
  )

  rows: List<List<Text>> = [
    ["1", "Ann", "Elm Stt"],
    ["2", "Ann", "Elm St"],
    ["3", "Bob", "Oak Rd"],
    ["4", "Ann", "Elm St"],
    ["5", "Bob", "Oak Rd"],
    ["6", "Bob", "Ash Ln"],
  ]

  for dispute in schema.disputes(rows) {
    Console.print("The {dispute.field} of {dispute.shared.join(", ")} is in dispute:")
    for each in dispute.candidates {
      Console.print("  {each.value} has {each.votes.with_noun("vote", "votes")}, from rows {each.rows}")
    }
  }

  // Bob has just moved. Row 5 was checked by hand, or his old address would have outvoted it.
  sifted = schema.sift(rows, trusted: [5])
  for entry in sifted.set_aside { Console.print("{entry}") }
  print_split(schema, sifted.kept)

  // This corrects rows instead of setting them aside. Nothing is trusted, so it undoes Bob's move.
  corrected = schema.sift(rows, correct: true)
  for each in corrected.corrections {
    Console.print("row {each.row}'s {each.field} was {each.old_value}, and is now {each.new_value}")
  }

  print_split(schema, corrected.kept)
}
```
```text
The address of Ann is in dispute:
  Elm St has 2 votes, from rows [1, 3]
  Elm Stt has 1 vote, from rows [0]
The address of Bob is in dispute:
  Oak Rd has 2 votes, from rows [2, 4]
  Ash Ln has 1 vote, from rows [5]
row 0 is outvoted: its address differs from row 1's, breaking customer -> address
row 2 is overruled: its address differs from row 5's, breaking customer -> address
row 4 is overruled: its address differs from row 5's, breaking customer -> address
order, customer: 3 rows
customer, address: 2 rows
row 0's address was Elm Stt, and is now Elm St
row 5's address was Ash Ln, and is now Oak Rd
order, customer: 6 rows
customer, address: 2 rows
```

A value has one vote for each different row that holds it. `sift` takes three steps, and gives each row that it puts out a `rival`, which is a row that it contradicts.
1. A row is *overruled* if it contradicts a trusted row, whatever the votes.
2. A row is *outvoted* if its value has fewer votes than another in some dispute.
3. A row is *undecided* if it's still in any dispute.

**The majority can be wrong.** When a customer has just moved, the old address has more votes than the new one. And a row that's set aside takes its whole order with it, as Bob's two older ones show. So read `set_aside`, and then mend those rows or have `sift` correct them.

### Correcting
With `correct: true`, an overruled row takes its rival's value in every field that's determined by the left of the first dependency that overrules it, directly or through your other dependencies. An outvoted row changes in just one field, since nobody has checked its rival. The row is then kept in its place, unless one of these holds:
1. The lead in its dispute is tied.
2. With all of its changes made, it would contradict a row that's kept without correcting. An outvoted row with two typos usually does.
3. With all of its changes made, it would contradict another corrected row that passes those two tests. Then both stay aside.

**A wrong majority overwrites a right value, so read the `corrections`.** In the example, Bob's new address was replaced by his old one. With `trusted: [5]`, his two older orders would have been corrected instead.

**Correcting can lose a sale, even when the majority is right.** If Bob's order number is mistyped as Ann's, his row takes her name. If it then repeats one of hers, `split` stores the two as one. The rows can't tell this from a line that was entered twice. So before you split, check by hand any kept rows that are the same, but were different as you passed them. This finds them:

```stet
import shop/normalform { Dependency, Schema }

fn main() {
  schema = Schema(["order", "item", "customer"], [Dependency(["order"], ["customer"])])
  rows: List<List<Text>> = [
    ["1", "pen", "Ann"],
    ["1", "ink", "Ann"],
    ["1", "pen", "Bob"],  // This was meant to be order 7.
    ["7", "ink", "Bob"],
  ]

  sifted = schema.sift(rows, correct: true)
  aside = Set.of(sifted.set_aside.map(entry => Int(entry.row)))
  kept_numbers = List.filled_by(rows.size, row => Int(row)).filter(row => not aside.has(row))

  var firsts = Map<List<Text>, Int>()
  for place, row in kept_numbers {
    first = firsts.get_or_insert(sifted.kept[place], row)
    if rows[first] != rows[row] { Console.print("rows {first} and {row} will be stored as one") }
  }

  proposal = schema.propose()
  rejoined = proposal.rejoin(proposal.split(sifted.kept))
  Console.print("{sifted.kept.size} rows were kept, and {rejoined.size} came back")
}
```
```text
rows 0 and 2 will be stored as one
4 rows were kept, and 3 came back
```

To save memory, a dispute's `dependency` and `shared` values, and a correction's `dependency`, are `Frozen`. You can read and print them as usual. To compare one with a plain value, add `.value`, as in `dispute.shared.value == ["Bob"]`, and to build one, use `Frozen.of`.

## What's proved
About splitting and rejoining:
- Rows that obey the dependencies split and rejoin to exactly the same set, with a proposal or with a split of yours that `check` accepted.
- `split` refuses rows of the right size exactly when two of them break a dependency. Each pair that it reports really does, and of any two rows that do, at least one is named.
- `rejoin` and `rejoin_matched` return just the wide rows that match a row of every table, each once. No table from `split` repeats a row.
- However the tables were edited, the rows that `rejoin` returns obey every declared dependency. It fails exactly when one of its four failures applies, and with the first that does.
- A field, a row, a trusted number or a table that any failure names really has that fault.

About the design:
- The minimal dependencies say just what the declared ones do, and have no field to spare on either side. No two have the same left.
- `determined_by` returns just the fields that are determined. The schema's key determines every field, each type's key determines that type's fields, and no key has a field to spare.
- Every proposed type is in third normal form, and every declared dependency follows from those that the proposed types list.
- In any split, a type's dependencies name only its own fields, follow from the declared ones, and have no field to spare.
- When `check` calls a split lossy, its example obeys the dependencies, and the row that it shows really is invented.
- `invented_rows` returns just the rows that your split invents, each once, up to `limit`.
- `lost_dependencies` returns just what doesn't follow from the types' own dependencies. No other choice of true dependencies for those types would have kept it.

About dirty rows:
- Each dispute is a whole group of rows, with its values in order of their votes. Every row that contradicts another is in a dispute over that dependency and field.
- The kept rows obey every declared dependency, and include every trusted row unchanged.
- Every row is either kept or set aside, never both, and both lists are in your order. A row that's set aside really contradicts its rival, in the dependency and field that are named.
- Just the rows that are overruled, outvoted or undecided are set aside or corrected. They're corrected only if you ask, and then exactly as "Correcting" says. An undecided row never is.
- No value changes without a correction that gives its row, its field, what it was and what it became.
- Every row that's kept without correcting is also kept with it, unchanged.
- Reordering or repeating rows, with the same ones trusted, never changes which are kept, or the set of rows that correcting gives.
- `disputes` fails only for a row of the wrong size. `sift` fails only for that, for a trusted number that isn't a row's, or for trusted rows that contradict each other.

Every call ends, and none panics unless memory runs out, or a value of your own recursive type is too deep to compare.

The rules about rows are proved for values of Text and Int, and the same code runs for other types. The round trip and the two rules that compare calls of `sift` are proved only for Text, in proved.stet. The proofs take the claims of Stet's standard library as given.

## What's only tested
- The order of a proposal's types and fields is tested on random schemas, as are the order of other lists of fields or dependencies, and which key is preferred.
- So is the tidiness of a proposal. No type's fields are all in another, no two types have keys that determine each other, and no type repeats a field that its keys could do without.
- So is which dependencies a type lists. None follows from different ones in other types. In a proposal, none names a field twice, and if the minimal dependencies all fit, each type lists just those that fit in it.
- Which pairs a failure reports, which row `Unmatched` names, the order of disputes and of tied values, and which dispute and rival an entry or a correction names, are compared with a slow model on random rows.
- The wording of messages, and which of several equivalent dependencies are kept, are tested by example.
- Speed and memory are only tested, on up to a million rows. The tests show that a join chooses a quick order, that it finds one match in each later table if the split keeps every dependency, and that a table that contradicts itself is refused before anything is joined.

Most of what's proved is also compared with slow versions of the textbook definitions, in tests/. `stet test --scripts` runs those tests, the examples above and the benchmark in bench/.

## Limits
The answers have these limits:
- The kept rows agree with each other, but they may not be right, as the warnings above show.
- A right row that's outvoted stays aside, even if the rows that outvoted it are corrected to its value.
- Reordering your dependencies can change what's corrected.
- Third normal form can still repeat a fact. With `street, city -> zip` and `zip -> city`, all three fields stay in one type, which repeats a zip's city for each street.
- A type may list a dependency that you didn't declare, or none. That can happen in your own split, and in a proposal if one of the minimal dependencies fits in no type.
- If a table breaks its key, but its type lists no such dependency, `rejoin` refuses it only as `Unmatched`, and shows no pair of rows.

Everything is done in memory. A million rows of six texts split in about 2 s and rejoin in about 3 s. If they have a few typos in each thousand, listing the disputes, sifting or correcting takes up to about three times as long as a clean split. Proposing 200 types for 2,000 fields takes about 0.1 s. These inputs take far longer:
- On a million rows of 200 Ints in one group, sifting or correcting takes up to about nine times as long as a clean split.
- The time to design can grow with the fourth power of the schema's size, or worse. A chain of 600 dependencies takes about a second, but `check` can take 20 s on a ring of 400.
- Designing is slow for tens of thousands of dependencies, as a tool might mine from your rows, even on few fields. `propose` takes about 30 s for 30,000 of them on 18 fields.
- If your split is lossy or loses a dependency, a join looks for a good order for its tables. Where it finds none, the time can grow with the square of the rows, or worse. Here are two such splits, with no dependencies:
  - The split (order, status), (status, item), (order, item) is quick whenever some order of its parts would be. None is if a third of the rows share an order, a third an item and a third a status, and all their other values differ. That takes about 5 s for 20,000 rows.
  - The split (a, b), (b, c), (c, d), (d, a) takes about 12 s in `invented_rows` for the 20,000 rows (x, 0, 0, 0), (1, x, 1, 1), (2, 2, x, 2), (3, 3, 3, x), (x, 4, 4, 4) and so on.
- On edited tables, and in `invented_rows`, a join may try many combinations that lead to no row. `limit` doesn't bound those.
- Refusing tables that break a key that their types don't list can take exponential time. Take `id -> xN, yN` and `xN -> yN`, for N from 1 to 27. List each part (id, yN) first, with the rows (1, 1) and (1, 2), and then each (id, xN) and (xN, yN), with the row (1, 1). `rejoin` takes over a minute to refuse those 108 rows, and each further N doubles that.

Your project repeats many of the package's proofs, so the first `stet add` or `stet prove` takes a few minutes, or longer if you use several types of value. `stet add` also reports "1 unproved guard that could panic and 6 loops that may not terminate. Its claims may rule those out." They do, and your project checks that if you write `must not panic` and `must terminate` above your `main`.

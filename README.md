# normalform
A wide record that repeats a customer's address on every order invites contradictions. List its fields and say which ones determine others, and this package proposes smaller record types in third normal form. It splits your rows into those types and rejoins them, and it can test a split of your own.

Add it to a program with `stet add PATH_TO_THIS_FOLDER shop/normalform`, where `shop` is any scope that you like.

```stet
import shop/normalform { Dependency, Schema }

fn main() {
  schema = Schema(
    ["order", "customer", "address"],
    [Dependency(["order"], ["customer", "address"]), Dependency(["customer"], ["address"])],
  )

  rows: List<List<Text>> = [["1", "Ann", "Elm St"], ["2", "Bob", "Oak Rd"], ["3", "Ann", "Elm St"]]

  proposal = schema.propose()
  tables = proposal.split(rows)  // This would fail if Ann had two addresses.
  for each in tables { Console.print("{each.fields.join(", ")}: {each.rows.size} rows") }
  Console.print("{proposal.rejoin(tables).size} rows after rejoining")

  if schema.check([["order", "address"], ["customer", "address"]]) is :lossy(example) {
    Console.print("{example}")
  }
}
```
```text
order, customer: 3 rows
customer, address: 2 rows
3 rows after rejoining
rejoining (order=0, customer=1, address=0) and (order=2, customer=0, address=0) would invent (order=0, customer=0, address=0)
```

A row is a list with one value for each field, in the schema's order. The values can be of any one type that can be a Map's key, such as Text, Int, an optional or a variant of your own. demo/main.stet is a longer example.

| Call | What it does |
|-|-|
| `Schema(fields, dependencies)` | Declares the wide record. It fails if there are no fields, or a name is repeated or unknown. |
| `schema.minimal_dependencies()` | Returns the dependencies without what's redundant. |
| `schema.key()` | Returns fields that determine all the others, with none to spare. |
| `schema.determined_by(names)` | Returns all the fields that these ones determine. |
| `schema.violations(rows)` | Returns each dependency that the rows break, with pairs of rows that break it. |
| `schema.propose()` | Returns a `Decomposition` in third normal form. |
| `schema.check(parts)` | Tests your own split, and returns `:lossless(decomposition)` or `:lossy(counterexample)`. |
| `schema.invented_rows(parts, rows, limit)` | Returns up to `limit` rows that your split would invent from these real ones. |
| `decomposition.types` | The smaller record types, each with its `fields`, `key` and `dependencies`. |
| `decomposition.lost_dependencies()` | Returns the declared dependencies that your own types can't enforce by themselves. |
| `decomposition.split(rows)` | Returns a table for each type. It fails with `Contradictions` if the rows break a dependency. |
| `decomposition.rejoin(tables)` | Returns the wide rows. It fails with `Unmatched` if a row of an edited table would be left out. |
| `decomposition.rejoin_matched(tables)` | Returns the wide rows, and leaves such a row out. |

Everything is done in memory. In bench/main.stet, a million rows of six texts split in about 2 s and rejoin in about 3 s, and 200 record types are proposed for 2,000 fields in about 0.1 s. The time to design grows with up to the cube of the number of dependencies, and a chain of 600 takes about a second.

## What's proved
- Rows that obey the dependencies split and rejoin to exactly the same set, with a proposal or with a split of yours that `check` accepted (proved.stet).
- Every declared dependency follows from those kept in the proposed types. Those name only their own type's fields, and say nothing that the declared ones don't.
- `split` refuses rows of the right size exactly when two of them break a dependency, and reports them in pairs. Each pair really breaks its dependency, and of any two rows that do, at least one is named.
- Every proposed type is in third normal form.
- The schema's key and each type's key determine all of its fields, and have no field to spare.
- The minimal dependencies say just what the declared ones do.
- When `check` calls a split lossy, its example obeys the dependencies, and the row that it shows really is invented. So is each row that `invented_rows` returns.
- `rejoin` and `rejoin_matched` return just the rows that have a piece in every table, even if the tables were edited.

The proofs about your rows are checked for values of Text, and the same code runs for other types. They cover calls that return: that no call panics or runs forever is only tested.

## What's only tested
These are compared with slow versions of the textbook definitions, on random schemas of up to six fields:
- The list that `minimal_dependencies` returns has nothing to spare.
- `determined_by`, `lost_dependencies`, and which dependencies are kept in the types of your own split.
- `invented_rows` misses none below its limit.
- No table or rejoined list has a row twice, and no proposed type's fields are all in another.

The wording of messages, and the positions in a failure about a row's size or a table, are tested by example.

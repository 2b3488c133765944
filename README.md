# normalform
A wide record that repeats a customer's address on every order invites contradictions. List its fields and say which ones determine others, and this package proposes smaller record types in third normal form. It splits your rows into those types and rejoins them, and it can test a split of your own.

Add it to a program with `stet add PATH_TO_THIS_FOLDER shop/normalform`, where `shop` is any scope that you like.

```stet
import shop/normalform { Dependency, Schema }

fn main() {
  schema = Schema(
    ["order", "customer", "address"],
    [Dependency(["order"], ["customer", "address"]), Dependency(["customer"], ["address"])],
  )

  rows: List<List<Text>> = [["1", "Ann", "Elm St"], ["2", "Bob", "Oak Rd"], ["3", "Ann", "Elm St"]]

  proposal = schema.propose()
  tables = proposal.split(rows)  // This would fail if Ann had two addresses.
  for each in tables { Console.print("{each.fields.join(", ")}: {each.rows.size} rows") }
  Console.print("{proposal.rejoin(tables).size} rows after rejoining")

  if schema.check([["order", "address"], ["customer", "address"]]) is :lossy(example) {
    Console.print("{example}")
  }
}
```
```text
order, customer: 3 rows
customer, address: 2 rows
3 rows after rejoining
rejoining (order=0, customer=1, address=0) and (order=2, customer=0, address=0) would invent (order=0, customer=0, address=0)
```

A row is a list with one value for each field, in the schema's order. The values can be of any one type that can be a Map's key, such as Text, Int, an optional or a variant of your own, but not a float. demo/main.stet is a longer example.

| Call | What it does |
|-|-|
| `Schema(fields, dependencies)` | Declares the wide record. It fails if there are no fields, or a name is repeated or unknown. |
| `schema.minimal_dependencies()` | Returns the dependencies without what's redundant. |
| `schema.key()` | Returns fields that determine all the others, with none to spare. |
| `schema.determined_by(names)` | Returns all the fields that these ones determine. |
| `schema.violations(rows)` | Returns each dependency that the rows break, with pairs of rows that break it. |
| `schema.propose()` | Returns a `Decomposition` in third normal form. |
| `schema.check(parts)` | Tests your own split, and returns `:lossless(decomposition)` or `:lossy(counterexample)`. |
| `schema.invented_rows(parts, rows, limit)` | Returns up to `limit` rows that your split would invent from these real ones. |
| `decomposition.types` | The smaller record types, each with its `fields`, `key` and `dependencies`. |
| `decomposition.lost_dependencies()` | Returns the declared dependencies that your own types can't enforce by themselves. |
| `decomposition.split(rows)` | Returns a table for each type. It fails with `Contradictions` if the rows break a dependency. |
| `decomposition.rejoin(tables)` | Returns the wide rows, which obey your dependencies. It refuses edited tables that contradict themselves or have a row with no match. |
| `decomposition.rejoin_matched(tables)` | Returns a plain inner join, which leaves out a row that has no match. **It checks no dependency**, so if Ann has two addresses, each of her orders comes back twice. |

`rejoin` fails with the first of these that applies:
1. `TableError`: the tables don't have the types' shape.
2. `TableContradictions`: two rows of one table break one of the `dependencies` that its type lists. It gives the first such `table`, and its `violations` in the type's order, as in "in table 1, rows 0 and 2 break customer -> address". Rows are numbered from 0 within that table, as you passed it, and a row that's repeated exactly is no contradiction. This is found before anything is joined.
3. `Unmatched`: a table's row would be left out.
4. `Contradictions`: each table is sound, but the wide rows break a declared dependency, as they can if your split has `lost_dependencies`. Look its row numbers up in what `rejoin_matched` returns for the same tables.

Everything is done in memory. In bench/main.stet, a million rows of six texts split in about 2 s and rejoin in about 3 s, and 200 record types are proposed for 2,000 fields in about 0.1 s. `rejoin`'s checks take about as long as a call of `violations`. Some inputs take far longer:
- The time to design can grow with the fourth power of the schema's size, or worse. A chain of 600 dependencies takes about a second, but `check` can take 20 s on a ring of 400.
- If a split of yours has `lost_dependencies`, rejoining can take time that grows with the square of the rows, or worse. One split into five types takes 30 s for 20,000 rows.
- On edited tables, and in `invented_rows`, a join may try many combinations that lead to no row. `limit` doesn't bound those.

## What's proved
Rows:
- Rows that obey the dependencies split and rejoin to exactly the same set, with a proposal or with a split of yours that `check` accepted (proved.stet).
- `split` refuses rows of the right size exactly when two of them break a dependency, and reports them in pairs. Each pair really breaks its dependency, and of any two rows that do, at least one is named.
- `rejoin` and `rejoin_matched` return just the rows that have a piece in every table, even if the tables were edited. No row is returned twice, by them or in a table from `split`.
- The rows that `rejoin` returns obey every declared dependency, however the tables were edited.
- `rejoin` refuses tables exactly when one of its four failures applies, and fails with the first that does.
- `TableContradictions` names the first table that breaks one of its type's dependencies. Each pair really breaks the dependency that it's named for, and of any two rows there that break one, at least one is named. A `Contradictions` from `rejoin` holds just what `violations` says of the rows from `rejoin_matched`.
- The row that `Unmatched` names really has no match. The row or table that a `WrongSize` or a `TableError` names really has that fault.

Dependencies and proposals:
- The minimal dependencies say just what the declared ones do, and taking any field from either side of one would change that. No two have the same fields on the left.
- The name in a `FieldError` really is repeated, unknown or left out, as it says.
- `determined_by` returns just the fields that yours determine, each once.
- The schema's key and each type's key determine all of its fields, and have no field to spare.
- Every proposed type is in third normal form.
- Every declared dependency follows from those kept in the proposed types, and a proposal's `lost_dependencies` is empty.
- In a proposal or a split of yours, a type's dependencies name only its own fields, say nothing that the declared ones don't, and have no field to spare on either side.

Your own split:
- When `check` calls a split lossy, its example obeys the dependencies, and the row that it shows really is invented.
- `invented_rows` returns every row that your split invents, or `limit` of them if there are more. It returns no other row, and none twice.
- `lost_dependencies` returns just the declared dependencies that don't follow from the types' own, each with just the fields that don't. No other choice of true dependencies for those types would have kept them.

Every call ends, and none panics, with the exceptions below.

### Where the proofs stop
- A call can run out of memory, and nothing proves how long it takes.
- If your values are of a recursive type, comparing a very deep one can run out of stack.
- That an accepted split rejoins to the same rows is proved for values of Text, and the other claims about your rows for Text and Int. The same code runs for other types.
- The proofs take the claims of Stet's standard library as given.

`stet add` still reports "1 unproved guard that could panic and 5 loops that may not terminate. Its claims may rule those out." They do. To have your own project check that, write `must not panic` and `must terminate` above your `main`. Your project repeats many of the package's proofs, so the first `stet add` or `stet prove` takes a minute or two on four cores, or longer if you use several types of value.

## What's only tested
- No proposed type's fields are all in another, no two have keys that determine each other, and a proposed type's dependencies name no field twice. These are tested on random schemas of up to 70 fields.
- So are the order of a proposal's types and fields, the order of what `determined_by` and `lost_dependencies` return, and which key is preferred.
- A proposed type repeats no field that its keys could do without, on random schemas of up to six fields. Third normal form alone would let any field of a key repeat.
- No type has a dependency that follows from different ones in other types, on random schemas of up to six fields. The same dependency is listed in each type that has all of its fields.
- A contradicting row is reported once for each dependency, and paired with the first row that has its determining values. Broken dependencies come in the schema's order, or in the type's.
- `rejoin` refuses a table that contradicts itself without joining anything. This is tested on tables that would make 2^40 rows.
- If a split keeps every dependency, rejoining its unedited tables finds one match in each, after the first. This is tested on seven fields.
- `Unmatched` names the first row that has no match, on random tables of up to six fields.
- The wording of messages, and which of several equivalent dependencies are kept, are tested by example.

Most of what's proved is also compared with slow versions of the textbook definitions, in tests/.

`stet test --scripts` also adds the package to a new project, where it runs the example above. It runs the benchmark too, which checks its answers, and joins 10,000 tables on Wasm's small stack. A proof can pass here and fail in a user's project, so after you change or prune one, also run slow/importer.sh, which proves the demo there from scratch, and slow/other_values.sh, which proves an importer that has its own type of value.

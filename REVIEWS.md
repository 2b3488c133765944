# Reviews

## 2027-01-08, of 4191dfb
**No bug found.** The gaps below could hurt a user, and are for the owner to decide.

### What I tried
All of it went through callers that aren't committed.
- 30,000 random schemas with dirty rows, against a model that I wrote in Python from README.md: `disputes`, `sift` with and without correcting, the round trip and `invented_rows`. They had many ties and repeats, trusted rows, empty sides and parts, and odd names and values (empty, NUL, two spellings of é). Every answer matched.
- 300,000 proposals of up to nine fields, many with keys that determine each other, looking for needless repeats. On 100,000 of them I also checked order, losslessness and kept dependencies. Some have a field or a type that could go, but in those that I traced, a fact would then be left only in a type that repeats it.
- 115,000 random splits through `check`. For each that it accepted, `lost_dependencies` matched the model.
- A million shuffled rows with typos in any field, the ticket's 200,000 rows in one dispute (0.5 s), and schemas of 1,000 fields with ten keys (under 1 s).
- A new project that adds the package, with values of `Text?`, `u8`, a Decimal and `List<u8>`. It runs, and proves `must not panic` and `must terminate`.

### For the owner to decide
Worst first. Items 1 to 4 use `correct: true`, and each follows README.md's rules.

1. **A typo on a dependency's left overwrites a right value, and can lose a sale.** The fields are `order, item, customer`, with `order -> customer`. The rows are (1, pen, Ann), (1, ink, Ann), (1, pen, Bob), (7, ink, Bob), where Bob's 1 was meant to be 7. Row 2 becomes (1, pen, Ann), which repeats row 0, so three rows come back after splitting and rejoining. The correction is listed, but README.md's warning is about a wrong majority, and this majority is right. Should it warn of this too?
2. **A move is never corrected if it changes two fields.** With `order -> customer` and `customer -> street, zip`, take (1, Bob, Oak, 11), (2, Bob, Oak, 11), (3, Bob, Ash, 22), and trust row 2. Both older orders are set aside, and nothing is corrected. This is the second exception in NOTES.md's open question, with no typo at all. Should a row take all of the dependency's fields from its rival?
3. **Whether a single typo is corrected can depend on the order of the dependencies.** The fields are `order, item, customer, address`. The rows are (1, pen, Ann, Elm), (1, ink, Ann, Elm), (1, pad, Bob, Elm), (2, pen, Bob, Oak), (3, pen, Bob, Oak). With `order -> customer` before `customer -> address`, row 2 is corrected to Ann. With those two swapped, it's set aside. Should its other disputes be tried?
4. **The right row can be set aside, while the typos take its value and are kept.** With the same fields, `order -> customer, address` and `customer -> address`, take (1, pen, Ann, Elmm), (1, ink, Ann, Elmm), (1, pad, Ann, Elm), (2, pen, Ann, Elm), (3, pen, Ann, Elm). Rows 0 and 1 are corrected to Elm, with rival 2. Row 2 is set aside, though it contradicts no kept row. NOTES.md says that such a row never comes back. Should it?
5. **The slow joins that README.md names need only three fields, and turn on the order of the parts.** Is that worth mending?
   - The fields are `order, item, status`, with no dependencies, and row N is (N, N, open). On 60,000 rows with a limit of 10, `invented_rows` takes 196 s for the parts (order, status), (status, item), (order, item). It takes 0.09 s if the last part is listed first.
   - The fields are `street, city, zip`, with `street, city -> zip` and `zip -> city`, and row N is (N, X, N). On 20,000 rows, the round trip takes 16 s for (street, city), (zip, city), (street, zip). It takes 0.02 s if the last part is listed first.
6. **`disputes` needs a great deal of memory on wide rows.** Take 400 fields, of which the first determines the rest, and let row N have N / 2 in the first and N in all the others, as when two exports reuse their ids. 2,000 rows take 6.4 GB, where `sift` takes 0.17 GB, and 4,000 rows take 12.8 GB. I didn't go on until memory ran out. README.md says only that a call can. Should it give this limit?
7. **Sifting numbers is at the edge of "a few times as long as splitting".** On a million rows of 50 Ints in ten groups, with five typos in each thousand, a clean split takes 0.27 s, sifting 1.1 s and correcting 1.3 s. README.md's "three times" is from its benchmark, on Text. Is five times acceptable?

## 2027-01-08, of b8d4813
**One small bug found.** It loses no data. I looked where the review above didn't.

### The bug
**A proposal can drop a declared dependency from the type that was made for it, and leave that type with none.** The fields are `street, city, zip, city_code, route`, and the dependencies are, in order:
1. `zip -> city_code`
2. `city -> city_code`
3. `city_code -> city`
4. `street, city -> zip`
5. `street, zip -> route`

`propose` gives the types (street, city, zip, route), (city, city_code) and (zip, city_code).

- **The right answer:** the last type lists `zip -> city_code`. NOTES.md says that where there's a choice of dependencies to keep, those that were listed earlier are preferred. This one is listed first, and `minimal_dependencies` keeps it. So does `check`, given the same three types.
- **What it did:** the last type's `dependencies` are empty, though its key is `zip`. The first type lists `zip -> city` instead, which wasn't declared. The (zip, city_code) type has none in any order of the fields and dependencies.
- **What a user then sees:** split (Elm, York, 10, YRK, A) and (Oak, Leeds, 20, LDS, B), and add (10, LDS) to the last table, so that zip 10 has two codes. `rejoin` should say "in table 2, rows 0 and 2 break zip -> city_code", as it does with the result of `check`. With the proposal, it says "in table 2, row 2 has no match in the other tables", and doesn't show the pair.

### What I tried
All of it went through callers that aren't committed, in a new project that adds the package.
- 160,000 sets of tables, most of them edited, for 20,000 random proposals and splits of up to ten fields, against a model in Python. Rows were added, removed, changed, repeated and shuffled, and tables were emptied, swapped and left out. The rows, failures and pairs from `rejoin` and `rejoin_matched` all matched, given the dependencies that each type lists. So did `violations`, `determined_by` and `key`, including their order.
- 30,000 proposals of up to 22 fields, in which a subject has up to three ids and each dependency uses any of them. No type repeats two ids of one subject, and no two types have keys that determine each other. In 131 types, the listed dependencies don't make the key a key, which led to the bug.
- Designs for dependencies that were mined from rows, for keys of hundreds of fields, and for a split into 998 types.
- `stet release` of an importer with `must not panic` and `must terminate`, and values of Bool, a ranged Int and a record with a `where`. It passes in three minutes.
- Values that might hash badly, such as multiples of 2^32 and 2^64, and long texts that differ only in the middle. None was slow.
- The failures' messages, limits of 0 and 2^56, the smallest and largest Int as trusted numbers, and eight tasks that share one proposal.

### For the owner to decide
1. **A table in a split of your own can break its key without `rejoin` saying so, and the refusal can take over a minute.** Both cases follow README.md's rules. Should `rejoin` check each type's key too?
   - Split README.md's schema into (order, customer), (customer, address) and (order, address), and give an order two addresses in the last table. That type lists no dependency, so the failure is `Unmatched`, with no pair.
   - Take `id -> xN, yN` and `xN -> yN`, for N from 1 to 27. List all the parts (id, yN) first, each with the rows (1, 1) and (1, 2). Then list each (id, xN) and (xN, yN), with the row (1, 1). No dependency is lost, but `rejoin` takes 71 s to refuse these 108 rows, and each further N doubles that. With the parts (id, yN) last, it takes under 1 ms.
2. **Mined dependencies make designing slow on few fields.** README.md's slow examples have hundreds of fields. Take 200 random rows of 18 fields, where field N, from 0, has N + 2 values, and declare all 30,824 minimal dependencies that they obey, as a profiling tool would list them. `propose` takes 30 s, to return one type. With 15 fields and 9,071 dependencies, it takes 1.3 s. Should README.md give this limit?
3. **Item 7 above gets worse with more fields and fewer groups.** On a million rows of 200 Ints in one group, with five typos in each thousand, a clean split takes about 1 s, sifting 4 to 7 s and correcting 7 to 9 s. Is seven or eight times still "a few"?

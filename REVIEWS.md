# Reviews

## 2027-01-08, of 4191dfb
**No bug found.** The gaps below could hurt a user, and are for the owner to decide.

### What I tried
All of it went through callers that aren't committed.
- 30,000 random schemas with dirty rows, against a model that I wrote in Python from README.md: `disputes`, `sift` with and without correcting, the round trip and `invented_rows`. They had many ties and repeats, trusted rows, empty sides and parts, and odd names and values (empty, NUL, two spellings of é). Every answer matched.
- 300,000 proposals of up to nine fields, many with keys that determine each other, looking for needless repeats. On 100,000 of them I also checked order, losslessness and kept dependencies. Some have a field or a type that could go, but in those that I traced, a fact would then be left only in a type that repeats it.
- 115,000 random splits through `check`. For each that it accepted, `lost_dependencies` matched the model.
- A million shuffled rows with typos in any field, the ticket's 200,000 rows in one dispute (0.5 s), and schemas of 1,000 fields with ten keys (under 1 s).
- A new project that adds the package, with values of `Text?`, `u8`, a Decimal and `List<u8>`. It runs, and proves `must not panic` and `must terminate`.

### For the owner to decide
Worst first. Items 1 to 4 use `correct: true`, and each follows README.md's rules.

1. **A typo on a dependency's left overwrites a right value, and can lose a sale.** The fields are `order, item, customer`, with `order -> customer`. The rows are (1, pen, Ann), (1, ink, Ann), (1, pen, Bob), (7, ink, Bob), where Bob's 1 was meant to be 7. Row 2 becomes (1, pen, Ann), which repeats row 0, so three rows come back after splitting and rejoining. The correction is listed, but README.md's warning is about a wrong majority, and this majority is right. Should it warn of this too?
2. **A move is never corrected if it changes two fields.** With `order -> customer` and `customer -> street, zip`, take (1, Bob, Oak, 11), (2, Bob, Oak, 11), (3, Bob, Ash, 22), and trust row 2. Both older orders are set aside, and nothing is corrected. This is the second exception in NOTES.md's open question, with no typo at all. Should a row take all of the dependency's fields from its rival?
3. **Whether a single typo is corrected can depend on the order of the dependencies.** The fields are `order, item, customer, address`. The rows are (1, pen, Ann, Elm), (1, ink, Ann, Elm), (1, pad, Bob, Elm), (2, pen, Bob, Oak), (3, pen, Bob, Oak). With `order -> customer` before `customer -> address`, row 2 is corrected to Ann. With those two swapped, it's set aside. Should its other disputes be tried?
4. **The right row can be set aside, while the typos take its value and are kept.** With the same fields, `order -> customer, address` and `customer -> address`, take (1, pen, Ann, Elmm), (1, ink, Ann, Elmm), (1, pad, Ann, Elm), (2, pen, Ann, Elm), (3, pen, Ann, Elm). Rows 0 and 1 are corrected to Elm, with rival 2. Row 2 is set aside, though it contradicts no kept row. NOTES.md says that such a row never comes back. Should it?
5. **The slow joins that README.md names need only three fields, and turn on the order of the parts.** Is that worth mending?
   - The fields are `order, item, status`, with no dependencies, and row N is (N, N, open). On 60,000 rows with a limit of 10, `invented_rows` takes 196 s for the parts (order, status), (status, item), (order, item). It takes 0.09 s if the last part is listed first.
   - The fields are `street, city, zip`, with `street, city -> zip` and `zip -> city`, and row N is (N, X, N). On 20,000 rows, the round trip takes 16 s for (street, city), (zip, city), (street, zip). It takes 0.02 s if the last part is listed first.
6. **`disputes` needs a great deal of memory on wide rows.** Take 400 fields, of which the first determines the rest, and let row N have N / 2 in the first and N in all the others, as when two exports reuse their ids. 2,000 rows take 6.4 GB, where `sift` takes 0.17 GB, and 4,000 rows take 12.8 GB. I didn't go on until memory ran out. README.md says only that a call can. Should it give this limit?
7. **Sifting numbers is at the edge of "a few times as long as splitting".** On a million rows of 50 Ints in ten groups, with five typos in each thousand, a clean split takes 0.27 s, sifting 1.1 s and correcting 1.3 s. README.md's "three times" is from its benchmark, on Text. Is five times acceptable?

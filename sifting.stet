// Sets doubtful rows aside, so that the rest can be split.

part of normalform

// The step of sifting that set a row aside, which is `:overruled`, `:outvoted` or `:undecided`.
pub type Step = rulings.Step

// A row that was set aside. It agrees with its rival on the dependency's `from`, but differs in
// this field of its `to`. The rival may have been set aside too.
pub data SetAside { row: Size, step: Step, dependency: Dependency, field: Text, rival: Size }

SetAside is Shown {
  fn text(self) -> Text {
    "row {@row} is {@step.name}: its {@field} differs from row {@rival}'s, breaking {@dependency}"
  }
}

// Each row is in one of these lists, which are both in the order of the rows.
pub data Sifted<V: Owned> { kept: List<List<V>>, set_aside: List<SetAside> }

// A trusted number that isn't a row's.
pub data NoSuchRow { row: Int }

NoSuchRow is Shown {
  fn text(self) -> Text { "there's no row {@row} to trust" }
}

// Sets rows aside until the rest obey the declared dependencies. Each step judges all of those at
// once, and sees only the rows that were left when it began. A row is:
// 1. Overruled, if it contradicts one of the `trusted` rows. Its rival is the first trusted row in
//    that dispute.
// 2. Outvoted, if its value in some dispute has fewer votes than another. Its rival is the first
//    row of that dispute's first value.
// 3. Undecided, if it's still in any dispute. Its rival is that dispute's first row with a
//    different value.
//
// An entry names the first dispute that put its row out. Rows are always numbered as they were
// passed, from 0. It fails with the first of these that applies:
// - WrongSize, as `split` does.
// - NoSuchRow, for the first number in `trusted` that isn't a row's.
// - Contradictions, if the trusted rows alone couldn't be split.
pub fn Schema.sift<V: Key + Copy + Owned>(self, rows: [List<V>], trusted: [Int] = []) -> Sifted<V>
    fails WrongSize | NoSuchRow | Contradictions {
  if wrong_size(rows, @fields.size) is some(wrong) { fail wrong }
  is_trusted = flag_rows(rows.size, trusted)
  @refuse_contradictions_among(rows, is_trusted)
  @sifted(rows, find_rulings(rows, @rules, is_trusted, proof_only(rows_at(rows, trusted))))
}

fn flag_rows(count: Size, numbers: [Int]) -> List<Bool> fails NoSuchRow {
  var flags = List.filled(count, false)
  for row in numbers {
    if not 0 <= row < count { fail NoSuchRow { row } }
    flags[row] = true
  }

  flags
}

// Fails as splitting just the trusted rows would, but with the numbers that they have in `rows`.
fn Schema.refuse_contradictions_among<V: Key + Copy + Owned>(
  self,
  rows: [List<V>],
  is_trusted: [Bool],
) fails Contradictions {
  numbers = List.filled_by(rows.size, at => Size(at)).filter(at => is_trusted[at])
  found = find_violations(proof_only(@fields), @dependencies, @rules, numbers.map(at => rows[at]))
  if found.is_empty() { return }
  fail Contradictions { violations: found.map(violation => violation.renumbered(numbers)) }
}

fn Violation.renumbered(self, numbers: [Size]) -> Violation {
  Violation { dependency: @dependency, pairs: @pairs.map(((a, b)) => (numbers[a], numbers[b])) }
}

fn Schema.sifted<V: Key + Copy + Owned>(self, rows: [List<V>], found: [Ruling?]) -> Sifted<V> {
  var kept = List<List<V>>(), set_aside = List<SetAside>()
  for at, row in rows {
    match found[at] {
      none => kept.push(row)
      some(ruling) => set_aside.push(@entry(at, ruling))
    }
  }

  Sifted { kept, set_aside }
}

fn Schema.entry(self, row: Size, ruling: Ruling) -> SetAside {
  SetAside {
    row,
    step: ruling.step,
    dependency: @dependencies[ruling.rule],
    field: @fields[ruling.field],
    rival: ruling.rival,
  }
}

// Sets doubtful rows aside, so that the rest can be split.

part of normalform

// The step of sifting that set a row aside, which is `:outvoted` or `:undecided`.
pub type Step = rulings.Step

// A row that was set aside. It agrees with its rival on the dependency's `from`, but differs in
// this field of its `to`. The rival may have been set aside too.
pub data SetAside { row: Size, step: Step, dependency: Dependency, field: Text, rival: Size }

SetAside is Shown {
  fn text(self) -> Text {
    "row {@row} is {@step.name}: its {@field} differs from row {@rival}'s, breaking {@dependency}"
  }
}

// Each row is in one of these lists, which are both in the order of the rows.
pub data Sifted<V: Owned> { kept: List<List<V>>, set_aside: List<SetAside> }

// Sets rows aside until the rest obey the declared dependencies. Each step judges all of those at
// once, and sees only the rows that were left when it began. A row is:
// 1. Outvoted, if its value in some dispute has fewer votes than another. Its rival is the first
//    row of that dispute's first value.
// 2. Undecided, if it's still in any dispute. Its rival is that dispute's first row with a
//    different value.
// An entry names the first dispute that put its row out. Rows are numbered as they were passed.
pub fn Schema.sift<V: Key + Copy + Owned>(self, rows: [List<V>]) -> Sifted<V> fails WrongSize {
  if wrong_size(rows, @fields.size) is some(wrong) { fail wrong }
  @sifted(rows, find_rulings(find_contests(rows, @rules), find_voters(rows)))
}

fn Schema.sifted<V: Key + Copy + Owned>(self, rows: [List<V>], found: [Ruling?]) -> Sifted<V> {
  var kept = List<List<V>>(), set_aside = List<SetAside>()
  for at, row in rows {
    match found[at] {
      none => kept.push(row)
      some(ruling) => set_aside.push(@entry(at, ruling))
    }
  }

  Sifted { kept, set_aside }
}

fn Schema.entry(self, row: Size, ruling: Ruling) -> SetAside {
  SetAside {
    row,
    step: ruling.step,
    dependency: @dependencies[ruling.rule],
    field: @fields[ruling.field],
    rival: ruling.rival,
  }
}

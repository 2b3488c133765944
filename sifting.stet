// Sets doubtful rows aside or corrects them, so that the rest can be split.

part of normalform

// The step of sifting that put a row out, which is `:overruled`, `:outvoted` or `:undecided`.
pub type Step = rulings.Step

// A row that was set aside. It agrees with its rival on the dependency's `from`, but differs in
// this field of its `to`. The rival may have been set aside too.
pub data SetAside { row: Size, step: Step, dependency: Dependency, field: Text, rival: Size }

SetAside is Shown {
  fn text(self) -> Text {
    "row {@row} is {@step.name}: its {@field} differs from row {@rival}'s, breaking {@dependency}"
  }
}

// One field in which a row took its rival's value, instead of being set aside. For an overruled
// row, that can be any field that the dependency's `from` determines.
pub data Correction<V: Owned> {
  row: Size,
  step: Step,
  // It's stored once, since it may name every field, and each may have a correction.
  dependency: Frozen<Dependency>,
  field: Text,
  rival: Size,
  old_value: V,
  new_value: V,
}

// Each row is either kept or set aside, and a kept one has a correction for each field that
// changed. All three lists are in the order of the rows, and a row's corrections in that of the
// fields.
pub data Sifted<V: Owned> {
  kept: List<List<V>>,
  set_aside: List<SetAside>,
  corrections: List<Correction<V>> = [],
}

// A trusted number that isn't a row's.
pub data NoSuchRow { row: Int }

NoSuchRow is Shown {
  fn text(self) -> Text { "there's no row {@row} to trust" }
}

// Sets rows aside until the rest obey the declared dependencies. Each step judges all of those at
// once, and sees only the rows that were left when it began. A row is:
// 1. Overruled, if it contradicts one of the `trusted` rows. Its rival is the first trusted row in
//    that dispute.
// 2. Outvoted, if its value in some dispute has fewer votes than another. Its rival is the first
//    row of that dispute's first value.
// 3. Undecided, if it's still in any dispute. Its rival is that dispute's first row with a
//    different value.
//
// An entry names the first dispute that put its row out. Rows are always numbered as they were
// passed, from 0.
//
// With `correct`, an overruled or outvoted row then takes values from its rival, and is kept. An
// overruled one takes every field that the left of its entry's dependency determines, and an
// outvoted one just the field that its entry would name. The row is still set aside if that
// dispute's lead is tied, or if it would then contradict a row that's kept anyway, or another
// corrected row that passes those two tests.
//
// Read the corrections. A wrong majority overwrites a right value, and a row that's corrected into
// a repeat of another is stored once when it's split.
//
// It fails with the first of these that applies:
// - WrongSize, as `split` does.
// - NoSuchRow, for the first number in `trusted` that isn't a row's.
// - Contradictions, if the trusted rows alone couldn't be split.
pub fn Schema.sift<V: Key + Copy + Owned>(
  self,
  rows: [List<V>],
  trusted: [Int] = [],
  correct: Bool = false,
) -> Sifted<V> fails WrongSize | NoSuchRow | Contradictions {
  spec trusted_rows = rows_at(rows, trusted)

  claim never panics
  claim succeeds
    == (have_size(rows, @fields.size)
      and are_row_numbers(trusted, rows.size)
      and are_obeyed(@fields, @dependencies, trusted_rows))

  // The kept rows can be split, and no trusted row is lost.
  claim if succeeds { @accepts(result.kept) }
  claim if succeeds {
    every at in trusted {
      result.kept.has(rows[at]) and not result.sets_aside(at) and not result.corrects(at)
    }
  }

  claim if succeeds {
    result.is_in_order(@fields) and result.divides(@fields, rows)
  }

  claim if succeeds {
    every entry in result.set_aside { entry.is_true_of(@fields, @dependencies, rows) }
  }

  claim if succeeds {
    every each in result.corrections { each.is_true_of(@fields, @dependencies, rows) }
  }

  claim if succeeds { @gives_fates(result, rows, trusted_rows) }
  claim if succeeds and not correct {
    result.corrections.is_empty() and @all_survive(result.kept, rows, trusted_rows)
  }

  claim if succeeds and correct { @corrects_all_it_can(result, rows, trusted_rows) }

  claim if fails WrongSize(wrong) { wrong.is_true_of(rows, @fields.size) }
  claim if fails NoSuchRow(missing) {
    have_size(rows, @fields.size) and missing.is_first_in(trusted, rows.size)
  }

  claim if fails Contradictions(found) {
    have_size(rows, @fields.size)
      and are_row_numbers(trusted, rows.size)
      and @are_among_trusted(found.violations, rows, trusted)
  }

  if wrong_size(rows, @fields.size) is some(wrong) { fail wrong }
  if trusted.first_where(row => not 0 <= row < rows.size) is some(row) { fail NoSuchRow { row } }
  @refuse_contradictions_among(rows, trusted)
  proof trusted_rows_speak_as_one(self, trusted_rows)
  rulings = find_rulings(rows, @rules, trusted)
  outcomes = if correct {
    with_corrections(@fields.size, rows, @rules, rulings, proof_only(trusted_rows))
  } else {
    without_corrections<V>(rulings)
  }

  spec decided = outcomes
  sifted = @sifted(rows, outcomes)
  proof outcomes_give_fates(self, rows, trusted_rows, decided, sifted)
  proof kept_rows_obey(self, rows, trusted_rows, sifted.kept)
  proof trusted_rows_survive(self, rows, trusted_rows)
  sifted
}

// Fails as splitting just the trusted rows would, but with the numbers that they have in `rows`.
fn Schema.refuse_contradictions_among<V: Key + Copy + Owned>(self, rows: [List<V>], trusted: [Int])
    fails Contradictions {
  spec trusted_rows = rows_at(rows, trusted)

  proved require have_size(rows, @fields.size) and are_row_numbers(trusted, rows.size)
  claim succeeds == are_obeyed(@fields, @dependencies, trusted_rows)
  claim if fails Contradictions(found) { @are_among_trusted(found.violations, rows, trusted) }

  numbers = each_once_in_order(trusted, proof_only(rows.size))
  chosen = numbers.map(at => rows[at])
  found = find_violations(proof_only(@fields), @dependencies, @rules, chosen)
  if found.is_empty() { return }
  fail Contradictions { violations: found.map(violation => violation.renumbered(numbers)) }
}

fn each_once_in_order(trusted: [Int], count: ProofOnly<Size>) -> List<Size> {
  proved require are_row_numbers(trusted, count)
  claim is_ascending(result) and are_below(result, count)
  claim (every at in trusted { result.has(at) }) and every at in result { trusted.has(at) }

  var numbers = trusted.map(at => Size(at))
  numbers.sort()
  numbers.dedup()
  numbers
}

fn Violation.renumbered(self, numbers: [Size]) -> Violation {
  proved require every pair in @pairs { pair.0 < pair.1 < numbers.size }
  claim result.dependency == @dependency and every pair in result.pairs {
    any own in @pairs { pair.0 == numbers[own.0] and pair.1 == numbers[own.1] }
  }

  Violation { dependency: @dependency, pairs: @pairs.map(((a, b)) => (numbers[a], numbers[b])) }
}

// Turns each row's outcome into a kept row, an entry, or a kept row and its corrections.
fn Schema.sifted<V: Key + Copy + Owned>(
  self,
  rows: [List<V>],
  take outcomes: List<Outcome<V>>,
) -> Sifted<V> {
  proved require have_size(rows, @fields.size) and are_outcomes(outcomes, rows, @rules)
  claim result.is_in_order(@fields)
    and result.divides(@fields, rows)
    and result.reports(rows, old outcomes)
  claim every entry in result.set_aside { entry.is_true_of(@fields, @dependencies, rows) }
  claim every each in result.corrections { each.is_true_of(@fields, @dependencies, rows) }

  frozen = @frozen_dependencies()
  var kept = List<List<V>>(), set_aside = List<SetAside>(), corrections = List<Correction<V>>()
  for at, outcome in take outcomes {
    // The three lists report the outcomes so far.
    invariant are_kept_before(at, kept, rows, old outcomes)
      and are_entries_before(at, set_aside, old outcomes)
      and are_corrections_before(at, corrections, old outcomes)

    // Each corrected row is changed just as its corrections say.
    invariant every done in 0..at {
      if (old outcomes)[done] is :corrected((_, changed)) {
        turn(corrections, @fields, done, rows[done], changed)
      }
    }

    match take outcome {
      :kept => kept.push(rows[at])
      :set_aside(ruling) => {
        proof named_rows_clash(self, ruling.rule, ruling.field, rows[at], rows[ruling.rival])
        set_aside.push(@entry(at, ruling))
      }
      :corrected((ruling, changed)) => {
        corrections.append(@corrections(rows, at, ruling, changed, frozen))
        kept.push(changed)
      }
    }
  }

  sifted = Sifted { kept, set_aside, corrections }
  proof rows_are_divided(self, rows, old outcomes, sifted)
  sifted
}

fn Schema.entry(self, row: Size, ruling: Ruling) -> SetAside {
  proved require ruling.rule < @dependencies.size and ruling.field < @fields.size

  SetAside {
    row,
    step: ruling.step,
    dependency: @dependencies[ruling.rule],
    field: @fields[ruling.field],
    rival: ruling.rival,
  }
}

// Returns a correction for each field in which the row has changed. The caller freezes the schema's
// dependencies once for all the rows, since a copy for each could take as much memory as the row.
fn Schema.corrections<V: Key + Copy + Owned>(
  self,
  rows: [List<V>],
  row: Size,
  ruling: Ruling,
  changed: List<V>,
  frozen: [Frozen<Dependency>],
) -> List<Correction<V>> {
  proved require have_size(rows, @fields.size) and row < rows.size
  proved require ruling.is_true_of(rows[row], rows, @rules)
  proved require are_frozen(frozen, @dependencies)
  proved require drafted(rows[row], ruling, rows, @rules) == changed
  claim result.size > 0 and every each in result {
    each.row == row and each.step == ruling.step and each.is_true_of(@fields, @dependencies, rows)
  }

  claim come_in_order(@fields, result) and turn(result, @fields, row, rows[row], changed)

  fields = differing_fields(rows[row], changed)
  proof draft_differs(rows[row], ruling, rows, @rules, changed, fields)
  proof taken_fields_are_determined(self, ruling, fields)
  proof named_rows_clash(self, ruling.rule, ruling.field, rows[row], rows[ruling.rival])
  fields.map(field => Correction {
    row,
    step: ruling.step,
    dependency: frozen[ruling.rule],
    field: @fields[field],
    rival: ruling.rival,
    old_value: rows[row][field],
    new_value: rows[ruling.rival][field],
  })
}

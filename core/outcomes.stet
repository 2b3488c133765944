// What sifting does with each row in the end.

import ./drafts { with_values_of }
import ./rules { Rule }
import ./rulings { Ruling, Step }

// A row that has a ruling is either set aside, or corrected to the row that's given. Every row has
// an outcome and few are corrected, so that case is boxed to keep the list small.
pub type Outcome<V: Key + Copy + Owned> =
  | kept
  | set_aside(Frozen<Ruling>)
  | corrected(Box<(Frozen<Ruling>, List<V>)>)

pub spec fn Outcome.step(self) -> Step? {
  match self {
    :kept => none
    :set_aside(ruling) | :corrected((ruling, _)) => ruling.step
  }
}

pub spec fn Outcome.corrected_row(self) -> List<V>? {
  if self is :corrected((_, changed)) { changed } else { none }
}

// What the row becomes by this ruling.
pub spec fn drafted<V: Exact + Equal>(
  row: List<V>,
  ruling: Ruling,
  rows: [List<V>],
  rules: [Rule],
) -> List<V>? {
  (rival, rule) = (try rows.get(ruling.rival), try rules.get(ruling.rule))
  with_values_of(row, rival, ruling.step, rules, rule.from, ruling.field)
}

// Each ruling is true of its row, and a corrected row takes the values of that ruling's rival.
pub spec fn are_outcomes<V: Key + Copy + Owned>(
  outcomes: [Outcome<V>],
  rows: [List<V>],
  rules: [Rule],
) -> Bool {
  outcomes.size == rows.size and every at, row in rows {
    match outcomes[at] {
      :kept => true
      :set_aside(ruling) => ruling.is_true_of(row, rows, rules)
      :corrected((ruling, changed)) => {
        ruling.is_true_of(row, rows, rules)
          and ruling.has_winner
          and drafted(row, ruling, rows, rules) == changed
      }
    }
  }
}

// Sets aside each row that has a ruling.
pub fn without_corrections<V: Key + Copy + Owned>(rulings: [Frozen<Ruling>?]) -> List<Outcome<V>> {
  rulings.map(each => if each is some(ruling) { :set_aside(ruling) } else { :kept })
}

// Shows where rows disagree, and how many of them hold each value.

part of normalform

// A group of rows that agree on a dependency's `from`, but differ in one field of its `to`.
pub data Dispute<V: Owned> {
  dependency: Dependency,
  field: Text,
  // The values that the group shares, in the order of the dependency's `from`.
  shared: List<V>,
  // These come by most votes, and then by first row.
  candidates: List<Candidate<V>>,
}

// One of the values that compete in a dispute, with all of the group's rows that hold it, in
// ascending order. It has a vote for each different row, so an exact repeat adds none.
pub data Candidate<V: Owned> { value: V, votes: Size, rows: List<Size> }

// Returns the disputes in the order of the declared dependencies, then of the fields in each one's
// `to`, then of each group's first row.
pub fn Schema.disputes<V: Key + Copy + Owned>(self, rows: [List<V>]) -> List<Dispute<V>>
    fails WrongSize {
  if wrong_size(rows, @fields.size) is some(wrong) { fail wrong }
  is_voter = find_voters(rows)
  find_contests(rows, @rules).map(contest => @dispute(contest, rows, is_voter))
}

fn Schema.dispute<V: Key + Copy + Owned>(
  self,
  contest: Contest,
  rows: [List<V>],
  is_voter: [Bool],
) -> Dispute<V> {
  var candidates = contest.sides.map(side => {
    Candidate {
      value: rows[side[0]][contest.field],
      votes: count_votes(side, is_voter),
      rows: side,
    }
  })

  // The sort is stable, so ties stay in the order of their first rows.
  candidates.sort_by_int(each => -each.votes)
  Dispute {
    dependency: @dependencies[contest.rule],
    field: @fields[contest.field],
    shared: project(rows[contest.sides[0][0]], @rules[contest.rule].from),
    candidates,
  }
}

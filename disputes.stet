// Shows where rows disagree, and how many of them hold each value.

part of normalform

// A group of rows that agree on a dependency's `from`, but differ in one field of its `to`. There
// can be one for each field, so whatever grows with the fields is frozen, and stored once.
pub data Dispute<V: Owned> {
  dependency: Frozen<Dependency>,
  field: Text,
  // The values that the group shares, in the order of the dependency's `from`.
  shared: Frozen<List<V>>,
  // These come by most votes, and then by first row.
  candidates: List<Candidate<V>>,
}

// One of the values that compete in a dispute, with all of the group's rows that hold it, in
// ascending order. It has a vote for each different row, so an exact repeat adds none.
pub data Candidate<V: Owned> { value: V, votes: Size, rows: List<Size> }

// Returns the disputes in the order of the declared dependencies, then of the fields in each one's
// `to`, then of each group's first row.
pub fn Schema.disputes<V: Key + Copy + Owned>(self, rows: [List<V>]) -> List<Dispute<V>>
    fails WrongSize {
  claim never panics
  claim succeeds == have_size(rows, @fields.size)
  claim if fails WrongSize(wrong) { wrong.is_true_of(rows, @fields.size) }
  claim if succeeds {
    every each in result { each.is_true_of(@fields, @dependencies, rows) }
  }

  claim if succeeds { show_every_clash(@fields, @dependencies, rows, result) }

  if wrong_size(rows, @fields.size) is some(wrong) { fail wrong }
  is_voter = find_voters(rows)
  contests = find_contests(rows, @rules)
  (dependencies, shared) = (@frozen_dependencies(), shared_values(contests, rows, @rules))
  var disputes = List<Dispute<V>>()
  for at, contest in contests {
    disputes.push(@dispute(contest, dependencies[contest.rule], shared[at], rows, is_voter))
  }

  proof disputes_show_contests(self, rows, contests, disputes)
  disputes
}

fn Schema.dispute<V: Key + Copy + Owned>(
  self,
  contest: Contest,
  dependency: Frozen<Dependency>,
  shared: Frozen<List<V>>,
  rows: [List<V>],
  is_voter: [Bool],
) -> Dispute<V> {
  proved require have_size(rows, @fields.size) and are_voters(is_voter, rows)
  proved require contest.is_true_of(rows, @rules)
  proved require dependency.value == @dependencies[contest.rule]
    and contest.shares(shared.value, rows, @rules)
  claim result.is_true_of(@fields, @dependencies, rows) and result.shows(contest, self)

  candidates = contest.sides.map(side => candidate(rows, contest.field, side, is_voter))
  spec unranked = candidates
  proof sides_have_different_values(
    rows,
    @rules[contest.rule].from,
    contest.field,
    contest.sides,
    candidates,
  )
  dispute = Dispute {
    dependency,
    field: @fields[contest.field],
    shared,
    candidates: by_votes(candidates),
  }

  proof ranked_candidates_make_dispute(self, contest, rows, unranked, dispute)
  dispute
}

// The sort is stable, so ties stay in the order of their first rows.
fn by_votes<V: Key + Copy + Owned>(take candidates: List<Candidate<V>>) -> List<Candidate<V>> {
  proved require have_different_values(candidates)
  claim are_ranked(result, old candidates)

  candidates.sort_by_int(each => -each.votes)
  candidates
}

fn candidate<V: Key + Copy + Owned>(
  rows: [List<V>],
  field: Size,
  side: [Size],
  is_voter: [Bool],
) -> Candidate<V> {
  proved require side.size > 0 and are_below(side, rows.size) and are_voters(is_voter, rows)
  proved require field < rows[side[0]].size
  claim result.stands_for(side, rows, field)

  Candidate { value: rows[side[0]][field], votes: count_votes(side, is_voter), rows: side }
}

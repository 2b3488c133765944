// Why the rows that are outranked in a contest are just those that lose by their values.

part of rulings

// The flagged rows are those that are `left`, which has each of them once.
spec fn are_left<V: Exact + Equal>(is_left: [Bool], rows: [List<V>], left: [List<V>]) -> Bool {
  all_differ(left)
    and (every row in left { rows.has(row) })
    and is_left.size == rows.size
    and every at, row in rows { is_left[at] == left.has(row) }
}

// The flagged rows are the trusted ones, though a repeat of one needn't be flagged.
spec fn are_flagged<V: Exact + Equal>(
  is_trusted: [Bool],
  rows: [List<V>],
  trusted_rows: [List<V>],
) -> Bool {
  is_trusted.size == rows.size
    and (every at, row in rows {
      if is_trusted[at] { trusted_rows.has(row) }
    })
    and every each in trusted_rows {
      any at, row in rows { is_trusted[at] and row == each }
    }
}

// One step, with the rows that its judge's flags stand for.
spec type Hearing<V: Exact + Equal> {
  judge: Judge,
  rows: List<List<V>>,
  trusted_rows: List<List<V>>,
  left: List<List<V>>,
}
  claim are_left(@judge.is_left, @rows, @left)
  claim are_voters(@judge.is_voter, @rows)
  claim are_flagged(@judge.is_trusted, @rows, @trusted_rows)

spec fn Hearing.is_beaten(self, row: List<V>, from: [Size], field: Size) -> Bool {
  is_beaten(@judge.step, @trusted_rows, @left, row, from, field)
}

spec fn Hearing.wins(self, row: List<V>, from: [Size], field: Size) -> Bool {
  wins(@judge.step, @trusted_rows, @left, row, from, field)
}

// The side has just the rows that concur with this one.
spec fn is_side_of<V: Exact + Equal>(
  side: [Size],
  row: [V],
  rows: [List<V>],
  from: [Size],
  field: Size,
) -> Bool {
  is_ascending(side)
    and are_below(side, rows.size)
    and every at, other in rows { side.has(at) == concur(row, other, from, field) }
}

proof fn sides_are_apart<V: Exact + Equal>(
  sides: [List<Size>],
  rows: [List<V>],
  from: [Size],
  field: Size,
) {
  require divide_group(sides, rows, from, field)
  claim are_apart(sides) and all_differ(sides)
}

// Two rows on different sides clash, and each side has all that concur with its row.
proof fn opposed_rows_clash<V: Exact + Equal>(
  sides: [List<Size>],
  rows: [List<V>],
  from: [Size],
  field: Size,
  side: List<Size>,
  other: List<Size>,
  a: Size,
  b: Size,
) {
  require divide_group(sides, rows, from, field) and sides.has(side) and sides.has(other)
  require side.has(a) and other.has(b)
  claim a < rows.size and b < rows.size
  claim (side != other) == clash(rows[a], rows[b], from, field)
  claim is_side_of(side, rows[a], rows, from, field)
    and is_side_of(other, rows[b], rows, from, field)
}

spec fn Judge.votes_left(self, side: [Size]) -> Int {
  votes_of(rows_left(side, @is_left), @is_voter)
}

// A side's voters are its different rows.
proof fn Hearing.voters_are_backers(self, side: [Size], row: [V], from: [Size], field: Size) {
  require is_side_of(side, row, @rows, from, field)
  claim @judge.votes_left(side) == backers(@left, row, from, field).size

  voters = rows_left(side, @judge.is_left).filter(at => @judge.is_voter.get(at) == true)
  prove is_ascending(voters) and are_below(voters, @rows.size)
  cast = voters.map(at => @rows[at])
  prove all_differ(cast)
  prove every each in backers(@left, row, from, field) { cast.has(each) } by {
    if @rows.find_where(other => other == each) is some(at) { prove voters.has(at) }
  }

  same_rows_are_as_many(cast, backers(@left, row, from, field))
}

// A row is outranked in its contest exactly when a row that's left beats it.
proof fn Hearing.outranked_row_is_beaten(
  self,
  sides: [List<Size>],
  from: [Size],
  field: Size,
  at: Size,
) {
  require divide_group(sides, @rows, from, field) and at < @rows.size
  require any side in sides { side.has(at) }
  claim @judge.is_outranked(sides, at) == @is_beaten(@rows[at], from, field)

  Judge { step, is_left, is_trusted, .. } = @judge

  // The sides have the votes that their rows' values do.
  prove every side in sides {
    every other in sides {
      every b in other {
        if side.has(at) {
          (side != other) == clash(@rows[at], @rows[b], from, field)
            and @judge.votes_left(side) == backers(@left, @rows[at], from, field).size
            and @judge.votes_left(other) == backers(@left, @rows[b], from, field).size
        }
      }
    }
  } by {
    opposed_rows_clash(sides, @rows, from, field, side, other, at, b)
    @voters_are_backers(side, @rows[at], from, field)
    @voters_are_backers(other, @rows[b], from, field)
  }

  // A side that outranks the row's has a row that beats it.
  prove every side in sides {
    every other in sides {
      if side.has(at)
          and other != side
          and @judge.outrank(rows_left(other, is_left), rows_left(side, is_left)) {
        @is_beaten(@rows[at], from, field)
      }
    }
  } by {
    winners = rows_left(other, is_left)
    b = winners.first_where(each => is_trusted.get(each) == true) else winners[0]
    prove winners.has(b) and other.has(b) and @left.has(@rows[b])
    prove beats(step, @trusted_rows, @left, @rows[b], @rows[at], from, field)
  }

  // A row that beats it is on a side that outranks its own.
  prove every b, winner in @rows {
    if is_left[b]
        and @judge.can_be_rival(b)
        and beats(step, @trusted_rows, @left, winner, @rows[at], from, field) {
      @judge.is_outranked(sides, at)
    }
  } by {
    prove agree(@rows[sides[0][0]], winner, from)
    if sides.first_where(each => each.has(b)) is some(other) {
      prove rows_left(other, is_left).has(b)
    }
  }
}

// A row loses in this step exactly when it's outranked in some contest.
proof fn Hearing.outranked_rows_lose(self, contests: [Contest], rules: [Rule]) {
  require are_contests(contests, @rows, rules)
  claim every at, row in @rows {
    loses(@judge.step, rules, @trusted_rows, @left, row)
      == any each in contests { @judge.is_outranked(each.sides, at) }
  }

  prove every each in contests {
    every at, row in @rows {
      if each.has(at) {
        @judge.is_outranked(each.sides, at) == @is_beaten(row, rules[each.rule].from, each.field)
      }
    }
  } by {
    @outranked_row_is_beaten(each.sides, rules[each.rule].from, each.field, at)
  }
}

// Why judging the contests gives each row the fate that its values call for.

part of rulings

// The flagged rows are those that are `left`, which has each of them once.
spec fn are_left<V: Exact + Equal>(is_left: [Bool], rows: [List<V>], left: [List<V>]) -> Bool {
  all_differ(left)
    and (every row in left { rows.has(row) })
    and is_left.size == rows.size
    and every at, row in rows { is_left[at] == left.has(row) }
}

// The flagged rows are the trusted ones, though a repeat of one needn't be flagged.
spec fn are_flagged<V: Exact + Equal>(
  is_trusted: [Bool],
  rows: [List<V>],
  trusted_rows: [List<V>],
) -> Bool {
  is_trusted.size == rows.size
    and (every at, row in rows {
      if is_trusted[at] { trusted_rows.has(row) }
    })
    and every each in trusted_rows {
      any at, row in rows { is_trusted[at] and row == each }
    }
}

// The side has just the rows that concur with this one.
spec fn is_side_of<V: Exact + Equal>(
  side: [Size],
  row: [V],
  rows: [List<V>],
  from: [Size],
  field: Size,
) -> Bool {
  is_ascending(side)
    and are_below(side, rows.size)
    and every at, other in rows { side.has(at) == concur(row, other, from, field) }
}

proof fn sides_are_apart<V: Exact + Equal>(
  sides: [List<Size>],
  rows: [List<V>],
  from: [Size],
  field: Size,
) {
  require divide_group(sides, rows, from, field)
  claim are_apart(sides) and all_differ(sides)
}

// Two rows on different sides clash, and each side has all that concur with its row.
proof fn opposed_rows_clash<V: Exact + Equal>(
  sides: [List<Size>],
  rows: [List<V>],
  from: [Size],
  field: Size,
  side: List<Size>,
  other: List<Size>,
  a: Size,
  b: Size,
) {
  require divide_group(sides, rows, from, field) and sides.has(side) and sides.has(other)
  require side.has(a) and other.has(b)
  claim a < rows.size and b < rows.size
  claim (side != other) == clash(rows[a], rows[b], from, field)
  claim is_side_of(side, rows[a], rows, from, field)
    and is_side_of(other, rows[b], rows, from, field)
}

// A side's voters are its different rows.
proof fn voters_are_backers<V: Exact + Equal>(
  rows: [List<V>],
  from: [Size],
  field: Size,
  is_left: [Bool],
  is_voter: [Bool],
  left: [List<V>],
  side: [Size],
  row: [V],
) {
  require are_left(is_left, rows, left) and are_voters(is_voter, rows)
  require is_side_of(side, row, rows, from, field)
  claim votes_of(rows_left(side, is_left), is_voter) == backers(left, row, from, field).size

  voters = rows_left(side, is_left).filter(at => is_voter.get(at) == true)
  prove is_ascending(voters) and are_below(voters, rows.size)
  cast = voters.map(at => rows[at])
  prove all_differ(cast)
  prove every each in backers(left, row, from, field) { cast.has(each) } by {
    if rows.find_where(other => other == each) is some(at) { prove voters.has(at) }
  }

  same_rows_are_as_many(cast, backers(left, row, from, field))
}

// A row that's outranked in a contest is beaten by a row of the other side.
proof fn outranked_row_is_beaten<V: Exact + Equal>(
  step: Step,
  rows: [List<V>],
  from: [Size],
  field: Size,
  is_left: [Bool],
  is_trusted: [Bool],
  is_voter: [Bool],
  trusted_rows: [List<V>],
  left: [List<V>],
  sides: [List<Size>],
  at: Size,
) {
  require are_left(is_left, rows, left)
    and are_voters(is_voter, rows)
    and are_flagged(is_trusted, rows, trusted_rows)
  require divide_group(sides, rows, from, field) and at < rows.size
  require any side in sides { side.has(at) }
  claim is_outranked(step, sides, is_left, is_trusted, is_voter, at) == any winner in left {
    beats(step, trusted_rows, left, winner, rows[at], from, field)
  }

  prove every side in sides {
    every other in sides {
      every b in other {
        if side.has(at) {
          (side != other) == clash(rows[at], rows[b], from, field)
            and votes_of(rows_left(side, is_left), is_voter)
              == backers(left, rows[at], from, field).size
            and votes_of(rows_left(other, is_left), is_voter)
              == backers(left, rows[b], from, field).size
        }
      }
    }
  } by {
    opposed_rows_clash(sides, rows, from, field, side, other, at, b)
    voters_are_backers(rows, from, field, is_left, is_voter, left, side, rows[at])
    voters_are_backers(rows, from, field, is_left, is_voter, left, other, rows[b])
  }

  prove every side in sides {
    every other in sides {
      if side.has(at)
          and other != side
          and outrank(
            step,
            rows_left(other, is_left),
            rows_left(side, is_left),
            is_trusted,
            is_voter,
          ) {
        any winner in left {
          beats(step, trusted_rows, left, winner, rows[at], from, field)
        }
      }
    }
  } by {
    winners = rows_left(other, is_left)
    b = winners.first_where(each => is_trusted.get(each) == true) else winners[0]
    prove winners.has(b) and other.has(b) and left.has(rows[b])
    prove beats(step, trusted_rows, left, rows[b], rows[at], from, field)
  }

  prove every b, winner in rows {
    if is_left[b]
        and (step != :overruled or is_trusted[b])
        and beats(step, trusted_rows, left, winner, rows[at], from, field) {
      is_outranked(step, sides, is_left, is_trusted, is_voter, at)
    }
  } by {
    prove agree(rows[sides[0][0]], winner, from)
    if sides.first_where(each => each.has(b)) is some(other) {
      prove rows_left(other, is_left).has(b)
    }
  }
}

proof fn losers_are_put_out<V: Exact + Equal>(
  step: Step,
  rows: [List<V>],
  rules: [Rule],
  contests: [Contest],
  is_trusted: [Bool],
  is_voter: [Bool],
  trusted_rows: [List<V>],
  left: [List<V>],
  before: [Ruling?],
  after: [Ruling?],
) {
  require are_contests(contests, rows, rules)
    and are_voters(is_voter, rows)
    and are_flagged(is_trusted, rows, trusted_rows)
  require are_left(before.map(ruling => ruling is none), rows, left)
  require are_judged(step, contests, is_trusted, is_voter, before, after)
  claim after.size == rows.size and every at, row in rows {
    if left.has(row) and loses(step, rules, trusted_rows, left, row) {
      after[at] is some(ruling) and ruling.step == step and ruling.is_true_of(row, rows, rules)
    } else {
      after[at] == before[at]
    }
  }

  is_left = before.map(ruling => ruling is none)
  prove every each in contests {
    every at, row in rows {
      if each.has(at) {
        is_outranked(step, each.sides, is_left, is_trusted, is_voter, at) == any winner in left {
          beats(step, trusted_rows, left, winner, row, rules[each.rule].from, each.field)
        }
      }
    }
  } by {
    outranked_row_is_beaten(
      step,
      rows,
      rules[each.rule].from,
      each.field,
      is_left,
      is_trusted,
      is_voter,
      trusted_rows,
      left,
      each.sides,
      at,
    )
  }

  prove every at, row in rows {
    loses(step, rules, trusted_rows, left, row) == any each in contests {
      is_outranked(step, each.sides, is_left, is_trusted, is_voter, at)
    }
  }

  prove every each in contests {
    every side in each.sides {
      every other in each.sides {
        every a in side {
          every b in other {
            if side != other { clash(rows[a], rows[b], rules[each.rule].from, each.field) }
          }
        }
      }
    }
  } by {
    opposed_rows_clash(each.sides, rows, rules[each.rule].from, each.field, side, other, a, b)
  }
}

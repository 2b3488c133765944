// What one step of sifting does, in terms of the contests' sides.

part of rulings

// No row is on two different sides.
spec fn are_apart(sides: [List<Size>]) -> Bool {
  every side in sides {
    every other in sides {
      every row in side { other == side or not other.has(row) }
    }
  }
}

spec fn rows_left(side: [Size], is_left: [Bool]) -> [Size] {
  claim every row: Size {
    result.has(row) == (side.has(row) and is_left.get(row) == true)
  }

  side.filter(row => is_left.get(row) == true)
}

spec fn are_left_of(left: [List<Size>], sides: [List<Size>], is_left: [Bool]) -> Bool {
  (every rest in left {
    any side in sides { rest == rows_left(side, is_left) }
  })
    and every side in sides {
      rows_left(side, is_left).size == 0 or any rest in left { rest == rows_left(side, is_left) }
    }
}

// These rows would put out another side of their contest, in this step.
spec fn outrank(
  step: Step,
  winners: [Size],
  side: [Size],
  is_trusted: [Bool],
  is_voter: [Bool],
) -> Bool {
  winners.size > 0 and match step {
    :overruled => any row in winners { is_trusted.get(row) == true }
    :outvoted => votes_of(winners, is_voter) > votes_of(side, is_voter)
    :undecided => true
  }
}

// A side has a rival exactly when another outranks it, and the rival is on another side.
spec fn are_rivals(
  found: [Size?],
  step: Step,
  sides: [List<Size>],
  is_trusted: [Bool],
  is_voter: [Bool],
) -> Bool {
  found.size == sides.size and every at, side in sides {
    match found[at] {
      some(rival) => not side.has(rival) and any other in sides {
        other.has(rival) and outrank(step, other, side, is_trusted, is_voter)
      }
      none => every other in sides {
        other == side or not outrank(step, other, side, is_trusted, is_voter)
      }
    }
  }
}

// What's left of another side outranks what's left of the row's.
spec fn is_outranked(
  step: Step,
  sides: [List<Size>],
  is_left: [Bool],
  is_trusted: [Bool],
  is_voter: [Bool],
  row: Int,
) -> Bool {
  any side in sides {
    side.has(row) and any other in sides {
      other != side
        and outrank(step, rows_left(other, is_left), rows_left(side, is_left), is_trusted, is_voter)
    }
  }
}

spec fn are_opposed(sides: [List<Size>], row: Int, rival: Int) -> Bool {
  any side in sides {
    side.has(row) and any other in sides { other != side and other.has(rival) }
  }
}

spec fn has_rival(sides: [List<Size>], found: [Size?], row: Int) -> Bool {
  any at, side in sides { side.has(row) and at < found.size and found[at] is not none }
}

proof fn rivals_show_losers(
  step: Step,
  sides: [List<Size>],
  is_left: [Bool],
  is_trusted: [Bool],
  is_voter: [Bool],
  left: [List<Size>],
  found: [Size?],
) {
  require are_apart(sides) and are_left_of(left, sides, is_left)
  require are_rivals(found, step, left, is_trusted, is_voter)
  claim every row: Size {
    if is_left.get(row) == true {
      has_rival(left, found, row) == is_outranked(step, sides, is_left, is_trusted, is_voter, row)
    }
  }

  claim every at, rest in left {
    every row in rest {
      if found[at] is some(rival) { are_opposed(sides, row, rival) }
    }
  }
}

spec fn are_put_out(
  step: Step,
  contest: Contest,
  sides: [List<Size>],
  found: [Size?],
  before: [Ruling?],
  after: [Ruling?],
) -> Bool {
  after.size == before.size and every row, was in before {
    if was is none and has_rival(sides, found, row) {
      after[row] is some(ruling)
        and ruling.step == step
        and ruling.rule == contest.rule
        and ruling.field == contest.field
        and ruling.has_winner == one_stays(found)
        and any at, side in sides {
          side.has(row) and at < found.size and found[at] == ruling.rival
        }
    } else {
      after[row] == was
    }
  }
}

// Each row that was left and is outranked in a contest now has a ruling, which names a rival on
// another side of one. No other row's has changed.
spec fn are_judged(
  step: Step,
  contests: [Contest],
  is_trusted: [Bool],
  is_voter: [Bool],
  before: [Ruling?],
  after: [Ruling?],
) -> Bool {
  is_left = before.map(ruling => ruling is none)
  after.size == before.size and every row, was in before {
    if was is none and any each in contests {
      is_outranked(step, each.sides, is_left, is_trusted, is_voter, row)
    } {
      after[row] is some(ruling) and ruling.step == step and any each in contests {
        each.rule == ruling.rule
          and each.field == ruling.field
          and are_opposed(each.sides, row, ruling.rival)
      }
    } else {
      after[row] == was
    }
  }
}

spec fn have_flagged_rivals(rulings: [Ruling?], is_trusted: [Bool]) -> Bool {
  every each in rulings {
    if each is some(ruling) and ruling.step == :overruled { is_trusted.get(ruling.rival) == true }
  }
}

spec fn are_opponents(found: [Size?], sides: [List<Size>], speakers: [Size]) -> Bool {
  found.size == sides.size and every at, side in sides {
    match found[at] {
      some(rival) => speakers.has(rival) and not side.has(rival)
      none => every row in speakers { side.has(row) }
    }
  }
}

// Without a vote, a side outranks all the others or none. Those that do have a speaker.
proof fn opponents_are_rivals(
  step: Step,
  sides: [List<Size>],
  is_trusted: [Bool],
  is_voter: [Bool],
  speakers: [Size],
  found: [Size?],
) {
  require step != :outvoted and are_apart(sides) and are_opponents(found, sides, speakers)
  require every row in speakers {
    any side in sides {
      side.has(row) and outrank(step, side, [], is_trusted, is_voter)
    }
  }

  require every side in sides {
    if outrank(step, side, [], is_trusted, is_voter) {
      any row in speakers { side.has(row) }
    }
  }

  claim are_rivals(found, step, sides, is_trusted, is_voter)
}

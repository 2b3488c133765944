// What one step of sifting does, in terms of the contests' sides.

part of rulings

// No row is on two different sides.
spec fn are_apart(sides: [List<Size>]) -> Bool {
  every side in sides {
    every other in sides {
      every row in side { other == side or not other.has(row) }
    }
  }
}

spec fn rows_left(side: [Size], is_left: [Bool]) -> [Size] {
  claim every row: Size {
    result.has(row) == (side.has(row) and is_left.get(row) == true)
  }

  side.filter(row => is_left.get(row) == true)
}

spec fn are_left_of(left: [List<Size>], sides: [List<Size>], is_left: [Bool]) -> Bool {
  (every rest in left {
    any side in sides { rest == rows_left(side, is_left) }
  })
    and every side in sides {
      rows_left(side, is_left).size == 0 or any rest in left { rest == rows_left(side, is_left) }
    }
}

// These rows would put out another side of their contest, in this step.
spec fn Judge.outrank(self, winners: [Size], side: [Size]) -> Bool {
  winners.size > 0 and match @step {
    :overruled => any row in winners { @is_trusted.get(row) == true }
    :outvoted => votes_of(winners, @is_voter) > votes_of(side, @is_voter)
    :undecided => true
  }
}

// Only a trusted row overrules another.
spec fn Judge.can_be_rival(self, row: Int) -> Bool {
  @step != :overruled or @is_trusted.get(row) == true
}

// A side has a rival exactly when another outranks it, and the rival is on another side.
spec fn Judge.are_rivals(self, found: [Size?], sides: [List<Size>]) -> Bool {
  found.size == sides.size and every at, side in sides {
    match found[at] {
      some(rival) => @can_be_rival(rival)
        and not side.has(rival)
        and any other in sides { other.has(rival) and @outrank(other, side) }
      none => every other in sides { other == side or not @outrank(other, side) }
    }
  }
}

// What's left of another side outranks what's left of the row's.
spec fn Judge.is_outranked(self, sides: [List<Size>], row: Int) -> Bool {
  any side in sides {
    side.has(row) and any other in sides {
      other != side and @outrank(rows_left(other, @is_left), rows_left(side, @is_left))
    }
  }
}

spec fn are_opposed(sides: [List<Size>], row: Int, rival: Int) -> Bool {
  any side in sides {
    side.has(row) and any other in sides { other != side and other.has(rival) }
  }
}

spec fn has_rival(sides: [List<Size>], found: [Size?], row: Int) -> Bool {
  any at, side in sides { side.has(row) and at < found.size and found[at] is not none }
}

proof fn rivals_show_losers(judge: Judge, sides: [List<Size>], left: [List<Size>], found: [Size?]) {
  require are_apart(sides) and are_left_of(left, sides, judge.is_left)
  require judge.are_rivals(found, left)
  claim every row: Size {
    if judge.is_left.get(row) == true {
      has_rival(left, found, row) == judge.is_outranked(sides, row)
    }
  }

  claim every at, rest in left {
    every row in rest {
      if found[at] is some(rival) { are_opposed(sides, row, rival) }
    }
  }
}

spec fn are_put_out(
  step: Step,
  contest: Contest,
  sides: [List<Size>],
  found: [Size?],
  before: [Frozen<Ruling>?],
  after: [Frozen<Ruling>?],
) -> Bool {
  after.size == before.size and every row, was in before {
    if was is none and has_rival(sides, found, row) {
      after[row] is some(ruling)
        and ruling.step == step
        and ruling.rule == contest.rule
        and ruling.field == contest.field
        and ruling.has_winner == one_stays(found)
        and any at, side in sides {
          side.has(row) and at < found.size and found[at] == ruling.rival
        }
    } else {
      after[row] == was
    }
  }
}

// The row is outranked in this contest, and the ruling says how.
spec fn Judge.explains(self, ruling: Ruling, contest: Contest, row: Int) -> Bool {
  ruling.step == @step
    and ruling.rule == contest.rule
    and ruling.field == contest.field
    and @is_outranked(contest.sides, row)
    and are_opposed(contest.sides, row, ruling.rival)
    and @can_be_rival(ruling.rival)
    and @tells_winner(contest.sides, ruling.has_winner, ruling.rival)
}

// The ruling is from the first contest in which the row is outranked.
spec fn Judge.explains_first_loss(self, ruling: Ruling, contests: [Contest], row: Int) -> Bool {
  any at, each in contests {
    @explains(ruling, each, row)
      and every earlier in 0..at { not @is_outranked(contests[earlier].sides, row) }
  }
}

// Each row that was left and is outranked in a contest now has a ruling, from the first such
// contest. No other row's has changed.
spec fn Judge.has_judged(
  self,
  contests: [Contest],
  before: [Frozen<Ruling>?],
  after: [Frozen<Ruling>?],
) -> Bool {
  after.size == before.size and every row, was in before {
    if was is none and any each in contests { @is_outranked(each.sides, row) } {
      after[row] is some(ruling) and @explains_first_loss(ruling, contests, row)
    } else {
      after[row] == was
    }
  }
}

spec fn are_opponents(found: [Size?], sides: [List<Size>], speakers: [Size]) -> Bool {
  found.size == sides.size and every at, side in sides {
    match found[at] {
      some(rival) => speakers.has(rival) and not side.has(rival)
      none => every row in speakers { side.has(row) }
    }
  }
}

// Without a vote, a side outranks all the others or none. Those that do have a speaker.
proof fn opponents_are_rivals(judge: Judge, sides: [List<Size>], speakers: [Size], found: [Size?]) {
  require judge.step != :outvoted and are_apart(sides) and are_opponents(found, sides, speakers)
  require every row in speakers {
    judge.can_be_rival(row) and any side in sides { side.has(row) and judge.outrank(side, []) }
  }

  require every side in sides {
    if judge.outrank(side, []) {
      any row in speakers { side.has(row) }
    }
  }

  claim judge.are_rivals(found, sides)
}

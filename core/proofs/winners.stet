// Why a ruling names the first contest that its row lost, and says whether one side won that.

part of rulings

// If any side stays, then each rival's does.
spec fn rivals_stay(sides: [List<Size>], found: [Size?]) -> Bool {
  found.size == sides.size and every each in found {
    if each is some(rival) and any other in found { other is none } {
      any at, side in sides { side.has(rival) and found[at] is none }
    }
  }
}

spec fn stays_alone(sides: [List<Size>], found: [Size?], row: Size) -> Bool {
  found.size == sides.size
    and (any side in sides { side.has(row) })
    and every at, side in sides { (found[at] is none) == side.has(row) }
}

spec fn one_stays(found: [Size?]) -> Bool {
  any only in 0..found.size {
    every at, rival in found { (rival is none) == (at == only) }
  }
}

// The row is left, and just those that are left on the other sides are outranked.
spec fn is_winner(
  step: Step,
  sides: [List<Size>],
  is_left: [Bool],
  is_trusted: [Bool],
  is_voter: [Bool],
  row: Size,
) -> Bool {
  is_left.get(row) == true and (any side in sides { side.has(row) }) and every side in sides {
    every other in side {
      if is_left.get(other) == true {
        is_outranked(step, sides, is_left, is_trusted, is_voter, other) == not side.has(row)
      }
    }
  }
}

spec fn tells_winner(
  step: Step,
  sides: [List<Size>],
  is_left: [Bool],
  is_trusted: [Bool],
  is_voter: [Bool],
  has_winner: Bool,
  rival: Size,
) -> Bool {
  if has_winner {
    is_winner(step, sides, is_left, is_trusted, is_voter, rival)
  } else {
    every row: Size {
      not is_winner(step, sides, is_left, is_trusted, is_voter, row)
    }
  }
}

spec fn Ruling.is_from_first_loss(
  self,
  contests: [Contest],
  is_left: [Bool],
  is_trusted: [Bool],
  is_voter: [Bool],
  row: Int,
) -> Bool {
  any at, each in contests {
    each.rule == @rule
      and each.field == @field
      and is_outranked(@step, each.sides, is_left, is_trusted, is_voter, row)
      and tells_winner(@step, each.sides, is_left, is_trusted, is_voter, @has_winner, @rival)
      and every earlier in 0..at {
        not is_outranked(@step, contests[earlier].sides, is_left, is_trusted, is_voter, row)
      }
  }
}

spec fn are_from_first_losses(
  contests: [Contest],
  is_left: [Bool],
  is_trusted: [Bool],
  is_voter: [Bool],
  rulings: [Ruling?],
) -> Bool {
  rulings.size == is_left.size and every row, each in rulings {
    if is_left[row] and each is some(ruling) {
      ruling.is_from_first_loss(contests, is_left, is_trusted, is_voter, row)
    }
  }
}

proof fn winners_stay_alone(
  step: Step,
  sides: [List<Size>],
  is_left: [Bool],
  is_trusted: [Bool],
  is_voter: [Bool],
  left: [List<Size>],
  found: [Size?],
  row: Size,
) {
  require are_apart(sides) and are_apart(left) and are_left_of(left, sides, is_left)
  require are_sides(left, is_left.size) and are_rivals(found, step, left, is_trusted, is_voter)
  claim is_winner(step, sides, is_left, is_trusted, is_voter, row) == stays_alone(left, found, row)

  prove every at, rest in left {
    every other in rest {
      (found[at] is not none) == is_outranked(step, sides, is_left, is_trusted, is_voter, other)
    }
  } by {
    rivals_show_losers(step, sides, is_left, is_trusted, is_voter, left, found)
    prove is_left.get(other) == true
    prove has_rival(left, found, other) == (found[at] is not none)
  }

  prove every rest in left { rest.has(rest[0]) }
}

proof fn rivals_show_winner(
  step: Step,
  sides: [List<Size>],
  is_left: [Bool],
  is_trusted: [Bool],
  is_voter: [Bool],
  left: [List<Size>],
  found: [Size?],
) {
  require are_apart(sides) and are_apart(left) and are_left_of(left, sides, is_left)
  require are_sides(left, is_left.size) and are_rivals(found, step, left, is_trusted, is_voter)
  require all_differ(left) and rivals_stay(left, found)
  claim every each in found {
    if each is some(rival) {
      tells_winner(step, sides, is_left, is_trusted, is_voter, one_stays(found), rival)
    }
  }

  prove every row: Size {
    if stays_alone(left, found, row) { one_stays(found) }
  }

  prove every each in found {
    if each is some(rival) and one_stays(found) { stays_alone(left, found, rival) }
  }

  prove every row: Size {
    is_winner(step, sides, is_left, is_trusted, is_voter, row) == stays_alone(left, found, row)
  } by {
    winners_stay_alone(step, sides, is_left, is_trusted, is_voter, left, found, row)
  }
}

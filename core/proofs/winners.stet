// Why a ruling names the first contest that its row lost, and says whether one side won that.

part of rulings

// If any side stays, then each rival's does.
spec fn rivals_stay(sides: [List<Size>], found: [Size?]) -> Bool {
  found.size == sides.size and every each in found {
    if each is some(rival) and any other in found { other is none } {
      any at, side in sides { side.has(rival) and found[at] is none }
    }
  }
}

spec fn stays_alone(sides: [List<Size>], found: [Size?], row: Size) -> Bool {
  found.size == sides.size
    and (any side in sides { side.has(row) })
    and every at, side in sides { (found[at] is none) == side.has(row) }
}

spec fn one_stays(found: [Size?]) -> Bool {
  any only in 0..found.size {
    every at, rival in found { (rival is none) == (at == only) }
  }
}

// The row is left, and just those that are left on the other sides are outranked.
spec fn is_winner(
  step: Step,
  sides: [List<Size>],
  is_left: [Bool],
  is_trusted: [Bool],
  is_voter: [Bool],
  row: Size,
) -> Bool {
  is_left.get(row) == true and (any side in sides { side.has(row) }) and every side in sides {
    every other in side {
      if is_left.get(other) == true {
        is_outranked(step, sides, is_left, is_trusted, is_voter, other) == not side.has(row)
      }
    }
  }
}

spec fn tells_winner(
  step: Step,
  sides: [List<Size>],
  is_left: [Bool],
  is_trusted: [Bool],
  is_voter: [Bool],
  has_winner: Bool,
  rival: Size,
) -> Bool {
  if has_winner {
    is_winner(step, sides, is_left, is_trusted, is_voter, rival)
  } else {
    every row: Size {
      not is_winner(step, sides, is_left, is_trusted, is_voter, row)
    }
  }
}

spec fn Ruling.is_from_first_loss(
  self,
  contests: [Contest],
  is_left: [Bool],
  is_trusted: [Bool],
  is_voter: [Bool],
  row: Int,
) -> Bool {
  any at, each in contests {
    each.rule == @rule
      and each.field == @field
      and is_outranked(@step, each.sides, is_left, is_trusted, is_voter, row)
      and tells_winner(@step, each.sides, is_left, is_trusted, is_voter, @has_winner, @rival)
      and every earlier in 0..at {
        not is_outranked(@step, contests[earlier].sides, is_left, is_trusted, is_voter, row)
      }
  }
}

spec fn are_from_first_losses(
  contests: [Contest],
  is_left: [Bool],
  is_trusted: [Bool],
  is_voter: [Bool],
  rulings: [Ruling?],
) -> Bool {
  rulings.size == is_left.size and every row, each in rulings {
    if is_left[row] and each is some(ruling) {
      ruling.is_from_first_loss(contests, is_left, is_trusted, is_voter, row)
    }
  }
}

proof fn winners_stay_alone(
  step: Step,
  sides: [List<Size>],
  is_left: [Bool],
  is_trusted: [Bool],
  is_voter: [Bool],
  left: [List<Size>],
  found: [Size?],
  row: Size,
) {
  require are_apart(sides) and are_apart(left) and are_left_of(left, sides, is_left)
  require are_sides(left, is_left.size) and are_rivals(found, step, left, is_trusted, is_voter)
  claim is_winner(step, sides, is_left, is_trusted, is_voter, row) == stays_alone(left, found, row)

  prove every at, rest in left {
    every other in rest {
      (found[at] is not none) == is_outranked(step, sides, is_left, is_trusted, is_voter, other)
    }
  } by {
    // A side has a rival exactly when it's outranked.
    rivals_show_losers(step, sides, is_left, is_trusted, is_voter, left, found)
  }
}

proof fn rivals_show_winner(
  step: Step,
  sides: [List<Size>],
  is_left: [Bool],
  is_trusted: [Bool],
  is_voter: [Bool],
  left: [List<Size>],
  found: [Size?],
) {
  require are_apart(sides) and are_apart(left) and are_left_of(left, sides, is_left)
  require are_sides(left, is_left.size) and are_rivals(found, step, left, is_trusted, is_voter)
  require all_differ(left) and rivals_stay(left, found)
  claim every each in found {
    if each is some(rival) {
      tells_winner(step, sides, is_left, is_trusted, is_voter, one_stays(found), rival)
    }
  }

  prove every row: Size {
    if stays_alone(left, found, row) { one_stays(found) }
  }

  prove every each in found {
    if each is some(rival) and one_stays(found) { stays_alone(left, found, rival) }
  }

  prove every row: Size {
    is_winner(step, sides, is_left, is_trusted, is_voter, row) == stays_alone(left, found, row)
  } by {
    winners_stay_alone(step, sides, is_left, is_trusted, is_voter, left, found, row)
  }
}

proof fn winner_has_winning_value<V: Exact + Equal>(
  step: Step,
  rows: [List<V>],
  from: [Size],
  field: Size,
  is_left: [Bool],
  is_trusted: [Bool],
  is_voter: [Bool],
  trusted_rows: [List<V>],
  left: [List<V>],
  sides: [List<Size>],
  at: Size,
) {
  require are_left(is_left, rows, left)
    and are_voters(is_voter, rows)
    and are_flagged(is_trusted, rows, trusted_rows)
  require divide_group(sides, rows, from, field) and at < rows.size
  require any side in sides { side.has(at) }
  claim is_winner(step, sides, is_left, is_trusted, is_voter, at)
    == wins(step, trusted_rows, left, rows[at], from, field)

  prove every side in sides {
    every other in side {
      is_outranked(step, sides, is_left, is_trusted, is_voter, other)
        == is_beaten(step, trusted_rows, left, rows[other], from, field)
    }
  } by {
    outranked_row_is_beaten(
      step, rows, from, field, is_left, is_trusted, is_voter, trusted_rows, left, sides, other,
    )
  }

  sides_hold_group(sides, rows, from, field, at)
}

proof fn sides_hold_group<V: Exact + Equal>(
  sides: [List<Size>],
  rows: [List<V>],
  from: [Size],
  field: Size,
  at: Size,
) {
  require divide_group(sides, rows, from, field) and at < rows.size
  require any side in sides { side.has(at) }
  claim every other, row in rows {
    agree(rows[at], row, from) == any side in sides { side.has(other) }
  }

  claim every side in sides {
    every other in side {
      side.has(at) == not clash(rows[at], rows[other], from, field)
    }
  }
}

// A row that's outranked in none of the contests before this one isn't beaten in an earlier field.
proof fn first_contest_is_first_loss<V: Exact + Equal>(
  step: Step,
  rows: [List<V>],
  rules: [Rule],
  contests: [Contest],
  is_left: [Bool],
  is_trusted: [Bool],
  is_voter: [Bool],
  trusted_rows: [List<V>],
  left: [List<V>],
  at: Size,
  lost: Int,
) {
  require are_left(is_left, rows, left)
    and are_voters(is_voter, rows)
    and are_flagged(is_trusted, rows, trusted_rows)
  require are_contests(contests, rows, rules) and are_in_order(contests, rules)
  require at < rows.size and 0 <= lost < contests.size
  require is_outranked(step, contests[lost].sides, is_left, is_trusted, is_voter, at)
  require every earlier in 0..lost {
    not is_outranked(step, contests[earlier].sides, is_left, is_trusted, is_voter, at)
  }

  claim loses_first(
    step,
    rules,
    trusted_rows,
    left,
    rows[at],
    contests[lost].rule,
    contests[lost].field,
  )

  prove every each in contests {
    if each.has(at) {
      is_outranked(step, each.sides, is_left, is_trusted, is_voter, at)
        == is_beaten(step, trusted_rows, left, rows[at], rules[each.rule].from, each.field)
    }
  } by {
    from = rules[each.rule].from
    outranked_row_is_beaten(
      step, rows, from, each.field, is_left, is_trusted, is_voter, trusted_rows, left, each.sides,
      at,
    )
  }
}

proof fn first_loss_is_grounded<V: Exact + Equal>(
  ruling: Ruling,
  rows: [List<V>],
  rules: [Rule],
  contests: [Contest],
  is_left: [Bool],
  is_trusted: [Bool],
  is_voter: [Bool],
  trusted_rows: [List<V>],
  left: [List<V>],
  at: Size,
) {
  require are_left(is_left, rows, left)
    and are_voters(is_voter, rows)
    and are_flagged(is_trusted, rows, trusted_rows)
  require are_contests(contests, rows, rules) and are_in_order(contests, rules)
  require at < rows.size and ruling.is_from_first_loss(contests, is_left, is_trusted, is_voter, at)
  claim ruling.is_grounded(rows[at], rows, rules, trusted_rows, left)

  (step, field) = (ruling.step, ruling.field)
  lost = contests.find_where(
    each => is_outranked(step, each.sides, is_left, is_trusted, is_voter, at)
  ) else return
  prove contests[lost].rule == ruling.rule and contests[lost].field == field
  (sides, from) = (contests[lost].sides, rules[ruling.rule].from)
  prove tells_winner(step, sides, is_left, is_trusted, is_voter, ruling.has_winner, ruling.rival)
  first_contest_is_first_loss(
    step, rows, rules, contests, is_left, is_trusted, is_voter, trusted_rows, left, at, lost,
  )
  sides_hold_group(sides, rows, from, field, at)
  prove every side in sides {
    every other in side {
      is_winner(step, sides, is_left, is_trusted, is_voter, other)
        == wins(step, trusted_rows, left, rows[other], from, field)
    }
  } by {
    winner_has_winning_value(
      step, rows, from, field, is_left, is_trusted, is_voter, trusted_rows, left, sides, other,
    )
  }
}

proof fn rulings_stay_grounded<V: Exact + Equal>(
  step: Step,
  rows: [List<V>],
  rules: [Rule],
  contests: [Contest],
  is_trusted: [Bool],
  is_voter: [Bool],
  trusted_rows: [List<V>],
  before: [Ruling?],
  after: [Ruling?],
) {
  spec is_left = before.map(ruling => ruling is none)
  spec left = left_before(step, rules, trusted_rows, rows)

  require are_left(is_left, rows, left)
    and are_voters(is_voter, rows)
    and are_flagged(is_trusted, rows, trusted_rows)
  require are_contests(contests, rows, rules) and are_in_order(contests, rules)
  require are_judged(step, contests, is_trusted, is_voter, before, after)
  require are_from_first_losses(contests, is_left, is_trusted, is_voter, after)
  require are_grounded(before, rows, rules, trusted_rows)

  claim are_grounded(after, rows, rules, trusted_rows)

  prove every at: Size {
    if at < rows.size and is_left[at] and after[at] is some(ruling) {
      ruling.is_grounded(rows[at], rows, rules, trusted_rows, left)
    }
  } by {
    if after[at] is some(ruling) {
      first_loss_is_grounded(
        ruling, rows, rules, contests, is_left, is_trusted, is_voter, trusted_rows, left, at,
      )
    }
  }
}

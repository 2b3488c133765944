// Why a ruling names the first contest that its row lost, and says whether one side won that.

part of rulings

// If any side stays, then each rival's does.
spec fn rivals_stay(sides: [List<Size>], found: [Size?]) -> Bool {
  found.size == sides.size and every each in found {
    if each is some(rival) and any other in found { other is none } {
      any at, side in sides { side.has(rival) and found[at] is none }
    }
  }
}

spec fn stays_alone(sides: [List<Size>], found: [Size?], row: Size) -> Bool {
  found.size == sides.size
    and (any side in sides { side.has(row) })
    and every at, side in sides { (found[at] is none) == side.has(row) }
}

spec fn one_stays(found: [Size?]) -> Bool {
  any only in 0..found.size {
    every at, rival in found { (rival is none) == (at == only) }
  }
}

// The row is left, and just those that are left on the other sides are outranked.
spec fn Judge.is_winner(self, sides: [List<Size>], row: Size) -> Bool {
  @is_left.get(row) == true and (any side in sides { side.has(row) }) and every side in sides {
    every other in side {
      if @is_left.get(other) == true { @is_outranked(sides, other) == not side.has(row) }
    }
  }
}

spec fn Judge.tells_winner(self, sides: [List<Size>], has_winner: Bool, rival: Size) -> Bool {
  if has_winner {
    @is_winner(sides, rival)
  } else {
    every row: Size { not @is_winner(sides, row) }
  }
}

proof fn winners_stay_alone(
  judge: Judge,
  sides: [List<Size>],
  left: [List<Size>],
  found: [Size?],
  row: Size,
) {
  require are_apart(sides) and are_apart(left) and are_left_of(left, sides, judge.is_left)
  require are_sides(left, judge.is_left.size) and judge.are_rivals(found, left)
  claim judge.is_winner(sides, row) == stays_alone(left, found, row)

  prove every at, rest in left {
    every other in rest { (found[at] is not none) == judge.is_outranked(sides, other) }
  } by {
    // A side has a rival exactly when it's outranked.
    rivals_show_losers(judge, sides, left, found)
  }
}

proof fn rivals_show_winner(judge: Judge, sides: [List<Size>], left: [List<Size>], found: [Size?]) {
  require are_apart(sides) and are_apart(left) and are_left_of(left, sides, judge.is_left)
  require are_sides(left, judge.is_left.size) and judge.are_rivals(found, left)
  require all_differ(left) and rivals_stay(left, found)
  claim every each in found {
    if each is some(rival) { judge.tells_winner(sides, one_stays(found), rival) }
  }

  prove every row: Size {
    if stays_alone(left, found, row) { one_stays(found) }
  }

  prove every each in found {
    if each is some(rival) and one_stays(found) { stays_alone(left, found, rival) }
  }

  prove every row: Size { judge.is_winner(sides, row) == stays_alone(left, found, row) } by {
    winners_stay_alone(judge, sides, left, found, row)
  }
}

proof fn Hearing.winner_has_winning_value(
  self,
  sides: [List<Size>],
  from: [Size],
  field: Size,
  at: Size,
) {
  require divide_group(sides, @rows, from, field) and at < @rows.size
  require any side in sides { side.has(at) }
  claim @judge.is_winner(sides, at) == @wins(@rows[at], from, field)

  prove every side in sides {
    every other in side {
      @judge.is_outranked(sides, other) == @is_beaten(@rows[other], from, field)
    }
  } by {
    @outranked_row_is_beaten(sides, from, field, other)
  }

  sides_hold_group(sides, @rows, from, field, at)
}

proof fn sides_hold_group<V: Exact + Equal>(
  sides: [List<Size>],
  rows: [List<V>],
  from: [Size],
  field: Size,
  at: Size,
) {
  require divide_group(sides, rows, from, field) and at < rows.size
  require any side in sides { side.has(at) }
  claim every other, row in rows {
    agree(rows[at], row, from) == any side in sides { side.has(other) }
  }

  claim every side in sides {
    every other in side {
      side.has(at) == not clash(rows[at], rows[other], from, field)
    }
  }
}

// A row that's outranked in none of the contests before this one isn't beaten in an earlier field.
proof fn Hearing.first_contest_is_first_loss(
  self,
  contests: [Contest],
  rules: [Rule],
  at: Size,
  lost: Int,
) {
  require are_contests(contests, @rows, rules) and are_in_order(contests, rules)
  require at < @rows.size and 0 <= lost < contests.size
  require @judge.is_outranked(contests[lost].sides, at)
  require every earlier in 0..lost { not @judge.is_outranked(contests[earlier].sides, at) }
  claim loses_first(
    @judge.step,
    rules,
    @trusted_rows,
    @left,
    @rows[at],
    contests[lost].rule,
    contests[lost].field,
  )

  prove every each in contests {
    if each.has(at) {
      @judge.is_outranked(each.sides, at)
        == @is_beaten(@rows[at], rules[each.rule].from, each.field)
    }
  } by {
    @outranked_row_is_beaten(each.sides, rules[each.rule].from, each.field, at)
  }
}

// The side that wins the contest has the value that wins, so the ruling tells of that truly.
proof fn Hearing.ruling_tells_winning_value(
  self,
  sides: [List<Size>],
  from: [Size],
  at: Size,
  ruling: Ruling,
) {
  require divide_group(sides, @rows, from, ruling.field) and at < @rows.size
  require are_opposed(sides, at, ruling.rival)
  require @judge.tells_winner(sides, ruling.has_winner, ruling.rival)
  claim ruling.rival < @rows.size and clash(@rows[at], @rows[ruling.rival], from, ruling.field)
  claim if ruling.has_winner {
    @wins(@rows[ruling.rival], from, ruling.field)
  } else {
    every other in @left {
      if agree(@rows[at], other, from) { not @wins(other, from, ruling.field) }
    }
  }

  sides_hold_group(sides, @rows, from, ruling.field, at)
  prove every side in sides {
    every other in side {
      @judge.is_winner(sides, other) == @wins(@rows[other], from, ruling.field)
    }
  } by {
    @winner_has_winning_value(sides, from, ruling.field, other)
  }
}

proof fn Hearing.first_loss_is_grounded(
  self,
  contests: [Contest],
  rules: [Rule],
  at: Size,
  ruling: Ruling,
) {
  require are_contests(contests, @rows, rules) and are_in_order(contests, rules)
  require at < @rows.size and @judge.explains_first_loss(ruling, contests, at)
  claim ruling.is_true_of(@rows[at], @rows, rules)
  claim ruling.is_grounded(@rows[at], @rows, rules, @trusted_rows, @left)

  lost = contests.find_where(each => @judge.is_outranked(each.sides, at)) else return
  prove @judge.explains(ruling, contests[lost], at)
  @first_contest_is_first_loss(contests, rules, at, lost)
  @ruling_tells_winning_value(contests[lost].sides, rules[ruling.rule].from, at, ruling)
}

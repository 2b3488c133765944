// Decides which rows to set aside, from the contests that they're in.

part proofs/rulings/judging
part proofs/rulings/losers
part proofs/rulings/steps
part proofs/rulings/winners

import ./contests {
  Contest, are_contests, are_in_order, are_sides, are_voters, clash, concur, count_votes,
  cover_clashes, divide_group, find_contests, find_voters, votes_of,
}
import ./fates {
  backers, beats, fate, is_beaten, left_before, loses, loses_first, same_rows_are_as_many,
  survivors, wins, without_repeats,
}
import ./meaning { are_below, is_ascending }
import ./rows { agree, all_differ, are_row_numbers, have_fields, rows_at }
import ./rules { Rule }

// The steps of sifting, in the order that they're taken.
pub type Step = overruled | outvoted | undecided

// Why a row is set aside. It contradicts its rival in a field of the rule at this position.
pub data Ruling {
  step: Step,
  rule: Size,
  field: Size,
  rival: Size,
  // Whether the rival's side alone won that contest. In a tie, the rival is just the first.
  has_winner: Bool,
}

pub spec fn Ruling.is_true_of<V: Exact + Equal>(
  self,
  row: [V],
  rows: [List<V>],
  rules: [Rule],
) -> Bool {
  @rule < rules.size
    and rules[@rule].to.has(@field)
    and @rival < rows.size
    and clash(row, rows[@rival], rules[@rule].from, @field)
}

// It names the first rule and field in which the row is beaten. If a value wins there, it says so,
// and that's the rival's. An overruled row's rival is trusted.
pub spec fn Ruling.is_grounded<V: Exact + Equal>(
  self,
  row: List<V>,
  rows: [List<V>],
  rules: [Rule],
  trusted_rows: [List<V>],
  left: [List<V>],
) -> Bool {
  loses_first(@step, rules, trusted_rows, left, row, @rule, @field)
    and @rival < rows.size
    and (@step != :overruled or trusted_rows.has(rows[@rival]))
    and if @has_winner {
      wins(@step, trusted_rows, left, rows[@rival], rules[@rule].from, @field)
    } else {
      every other in left {
        if agree(row, other, rules[@rule].from) {
          not wins(@step, trusted_rows, left, other, rules[@rule].from, @field)
        }
      }
    }
}

// The first `count` steps have been taken. Just the rows whose fate is one of those have a ruling,
// which is from that step, and is true and grounded.
spec fn are_rulings_after<V: Exact + Equal>(
  count: Int,
  rulings: [Frozen<Ruling>?],
  rows: [List<V>],
  rules: [Rule],
  trusted_rows: [List<V>],
) -> Bool {
  rulings.size == rows.size and every at, row in rows {
    if fate(rules, trusted_rows, rows, row) is some(step) and Int(step) < count {
      left = left_before(step, rules, trusted_rows, rows)
      rulings[at] is some(ruling)
        and ruling.step == step
        and ruling.is_true_of(row, rows, rules)
        and ruling.is_grounded(row, rows, rules, trusted_rows, left)
    } else {
      rulings[at] is none
    }
  }
}

pub spec fn are_rulings<V: Exact + Equal>(
  rulings: [Frozen<Ruling>?],
  rows: [List<V>],
  rules: [Rule],
  trusted_rows: [List<V>],
) -> Bool {
  are_rulings_after(Step.all.size, rulings, rows, rules, trusted_rows)
}

// Returns a ruling for each row, or none if it's kept. The rows of one side share a frozen ruling,
// which keeps the list small. Setting rows aside can only shrink a contest, so the same ones serve
// for every step.
pub fn find_rulings<V: Key + Copy + Owned>(
  rows: [List<V>],
  rules: [Rule],
  trusted: [Int],
) -> List<Frozen<Ruling>?> {
  spec trusted_rows = rows_at(rows, trusted)

  proved require every rule in rules { have_fields(rows, rule.from) and have_fields(rows, rule.to) }
  proved require are_row_numbers(trusted, rows.size)
  claim are_rulings(result, rows, rules, trusted_rows)

  (contests, is_voter) = (find_contests(rows, rules), find_voters(rows))
  is_trusted = flag_trusted(rows, trusted)
  prove every each in contests { are_apart(each.sides) and all_differ(each.sides) } by {
    sides_are_apart(each.sides, rows, rules[each.rule].from, each.field)
  }

  var rulings: List<Frozen<Ruling>?> = List.filled(rows.size, none)
  for done, step in Step.all {
    invariant are_rulings_after(done, rulings, rows, rules, trusted_rows)

    spec before = rulings
    judge = Judge { step, is_left: rulings.map(ruling => ruling is none), is_trusted, is_voter }
    judge.rule_on(contests, edit rulings)
    proof step_gives_rulings(judge, contests, rows, rules, trusted_rows, before, rulings)
  }

  rulings
}

fn flag_trusted<V: Key + Copy + Owned>(rows: [List<V>], trusted: [Int]) -> List<Bool> {
  proved require are_row_numbers(trusted, rows.size)
  claim are_flagged(result, rows, rows_at(rows, trusted))

  var is_trusted = List.filled(rows.size, false)
  for row in trusted { is_trusted[row] = true }
  is_trusted
}

// Judges the contests in one step. It knows a row only by its number and these flags.
type Judge {
  step: Step,
  // Whether the row had no ruling when the step began.
  is_left: List<Bool>,
  is_trusted: [Bool],
  is_voter: [Bool],
}
  claim @is_left.size == @is_trusted.size == @is_voter.size

// Every contest is judged on the rows that were left when the step began, and a row keeps the first
// ruling that it gets.
fn Judge.rule_on(self, contests: [Contest], edit rulings: List<Frozen<Ruling>?>) {
  proved require @is_left == rulings.map(ruling => ruling is none)
  proved require every each in contests {
    are_sides(each.sides, rulings.size) and are_apart(each.sides) and all_differ(each.sides)
  }

  claim @has_judged(contests, old rulings, rulings)

  for done, contest in contests {
    // The rulings are those that the contests so far call for.
    invariant @has_judged(contests[..done], old rulings, rulings)

    sides = sides_left(contest.sides, @is_left)
    found = @rivals(sides)
    proof rivals_show_losers(self, contest.sides, sides, found)
    proof rivals_show_winner(self, contest.sides, sides, found)
    put_out(@step, contest, sides, found, edit rulings)
  }
}

// Gives a ruling to each row of a side that has a rival, unless it has one already.
fn put_out(
  step: Step,
  contest: Contest,
  sides: [List<Size>],
  found: [Size?],
  edit rulings: List<Frozen<Ruling>?>,
) {
  proved require are_sides(sides, rulings.size) and found.size == sides.size
  claim are_put_out(step, contest, sides, found, old rulings, rulings)

  has_winner = has_one_winner(found)
  for at, side in sides {
    rival = found[at] else continue
    spec earlier = rulings
    ruling = Frozen.of(Ruling { step, rule: contest.rule, field: contest.field, rival, has_winner })
    for done, row in side {
      invariant rulings.size == earlier.size and every each, was in earlier {
        rulings[each] == if was is none and side[..done].has(each) { ruling } else { was }
      }

      if rulings[row] is none { rulings[row] = ruling }
    }
  }
}

fn has_one_winner(found: [Size?]) -> Bool {
  claim result == one_stays(found)

  prove if found.find_where(rival => rival is none) is some(first) {
    found.count(rival => rival is none) == 1 + found[first + 1..].count(rival => rival is none)
  }

  found.count(rival => rival is none) == 1
}

// Returns the sides that have rows left, with just those rows, in the order of their first ones.
fn sides_left(sides: [List<Size>], is_left: [Bool]) -> List<List<Size>> {
  proved require are_sides(sides, is_left.size) and are_apart(sides) and all_differ(sides)
  claim all_differ(result)
  claim are_left_of(result, sides, is_left)
    and are_sides(result, is_left.size)
    and are_apart(result)

  var left = sides.map(side => side.filter(row => is_left[row]))
  prove every at, side in sides { left[at] == rows_left(side, is_left) }
  prove every j in 0..left.size {
    every i in 0..j { left[i].is_empty() or left[i] != left[j] }
  } by {
    if left[i].first() is some(row) {
      prove left[i].has(row) and sides[i].has(row) and not sides[j].has(row)
    }
  }

  left.retain(side => not side.is_empty())
  prove all_differ(left)
  left.sort()  // No two sides share a row, so their first rows decide.
  left
}

// For each side, returns the row that puts it out in this step, or none if it stays.
fn Judge.rivals(self, sides: [List<Size>]) -> List<Size?> {
  proved require are_sides(sides, @is_left.size) and are_apart(sides)
  claim @are_rivals(result, sides) and rivals_stay(sides, result)

  match @step {
    :overruled => {
      speakers = sides.filter_map(side => first_trusted(side, @is_trusted))

      // An importer's short search needs this step.
      prove every row in speakers { @is_trusted.get(row) == true }
      found = first_opponents(sides, speakers)
      proof opponents_are_rivals(self, sides, speakers, found)
      found
    }
    :outvoted => outvoting_rivals(sides, @is_voter)
    :undecided => first_opponents(sides, sides.map(side => side[0]))
  }
}

fn first_trusted(side: [Size], is_trusted: [Bool]) -> Size? {
  proved require are_below(side, is_trusted.size)
  claim match result {
    some(row) => side.has(row) and is_trusted[row]
    none => every row in side { not is_trusted[row] }
  }

  side[try side.find_where(row => is_trusted[row])]
}

// For each side, returns the first speaker that isn't on it. No side has two speakers, so this
// looks at two at most.
fn first_opponents(sides: [List<Size>], speakers: [Size]) -> List<Size?> {
  claim are_opponents(result, sides, speakers)

  sides.map(side => speakers.find_where(row => not side.has(row)).map(at => speakers[at]))
}

fn outvoting_rivals(sides: [List<Size>], is_voter: [Bool]) -> List<Size?> {
  proved require are_sides(sides, is_voter.size)
  claim result.size == sides.size and every at, side in sides {
    match result[at] {
      some(rival) => any other in sides {
        other[0] == rival and votes_of(other, is_voter) > votes_of(side, is_voter)
      }
      none => every other in sides { votes_of(other, is_voter) <= votes_of(side, is_voter) }
    }
  }

  claim rivals_stay(sides, result)

  votes = sides.map(side => count_votes(side, is_voter))
  leader = votes.find_max_by(count => count) else return []
  votes.map(count => if count < votes[leader] { sides[leader][0] } else { none })
}

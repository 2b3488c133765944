// Decides which rows to set aside, from the contests that they're in.

import ./contests { Contest, count_votes }

pub type Step = overruled | outvoted | undecided

// Why a row is set aside. It contradicts its rival in a field of the rule at this position.
pub data Ruling { step: Step, rule: Size, field: Size, rival: Size }

// Returns a ruling for each row, or none if it's kept. Setting rows aside can only shrink a
// contest, so the same ones serve for every step.
pub fn find_rulings(contests: [Contest], is_trusted: [Bool], is_voter: [Bool]) -> List<Ruling?> {
  var rulings: List<Ruling?> = List.filled(is_voter.size, none)
  judge(:overruled, contests, is_trusted, is_voter, edit rulings)
  judge(:outvoted, contests, is_trusted, is_voter, edit rulings)
  judge(:undecided, contests, is_trusted, is_voter, edit rulings)
  rulings
}

// Takes one step. Every contest is judged on the rows that were left when it began, and a row keeps
// the first ruling that it gets.
fn judge(
  step: Step,
  contests: [Contest],
  is_trusted: [Bool],
  is_voter: [Bool],
  edit rulings: List<Ruling?>,
) {
  is_left = rulings.map(ruling => ruling is none)
  for contest in contests {
    sides = sides_left(contest.sides, is_left)
    for at, found in rivals(step, sides, is_trusted, is_voter) {
      rival = found else continue
      ruling = Ruling { step, rule: contest.rule, field: contest.field, rival }
      for row in sides[at] {
        if rulings[row] is none { rulings[row] = ruling }
      }
    }
  }
}

// Returns the sides that have rows left, with just those rows, in the order of their first ones.
fn sides_left(sides: [List<Size>], is_left: [Bool]) -> List<List<Size>> {
  var left = sides.map(side => side.filter(row => is_left[row]))
  left.retain(side => not side.is_empty())
  left.sort_by_int(side => side[0])
  left
}

// For each side, returns the row that puts it out in this step, or none if it stays.
fn rivals(step: Step, sides: [List<Size>], is_trusted: [Bool], is_voter: [Bool]) -> List<Size?> {
  match step {
    :overruled => overruling_rivals(sides, is_trusted)
    :outvoted => outvoting_rivals(sides, is_voter)
    :undecided => undecided_rivals(sides)
  }
}

// Trusted rows don't contradict each other, so at most one side has any.
fn overruling_rivals(sides: [List<Size>], is_trusted: [Bool]) -> List<Size?> {
  for winner, side in sides {
    rival = side.first_where(row => is_trusted[row]) else continue
    return List.filled_by(sides.size, at => if at == winner { none } else { rival })
  }

  List.filled(sides.size, none)
}

fn outvoting_rivals(sides: [List<Size>], is_voter: [Bool]) -> List<Size?> {
  votes = sides.map(side => count_votes(side, is_voter))
  leader = votes.find_max_by(count => count) else return []
  votes.map(count => if count < votes[leader] { sides[leader][0] } else { none })
}

fn undecided_rivals(sides: [List<Size>]) -> List<Size?> {
  List.filled_by(sides.size, at => sides.get(if at == 0 { 1 } else { 0 }).map(other => other[0]))
}

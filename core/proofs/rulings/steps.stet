// Why each step gives just the rulings that the rows' values call for. Read this part first.
// judging.stet says what a step does to the contests' sides, and losers.stet and winners.stet carry
// that over to the rows' values.

part of rulings

// Judging the contests takes the rulings one step further.
proof fn step_gives_rulings<V: Exact + Equal>(
  judge: Judge,
  contests: [Contest],
  rows: [List<V>],
  rules: [Rule],
  trusted_rows: [List<V>],
  before: [Frozen<Ruling>?],
  after: [Frozen<Ruling>?],
) {
  require are_contests(contests, rows, rules) and are_in_order(contests, rules)
  require are_voters(judge.is_voter, rows) and are_flagged(judge.is_trusted, rows, trusted_rows)
  require are_rulings_after(Int(judge.step), before, rows, rules, trusted_rows)
  require judge.is_left == before.map(ruling => ruling is none)
  require judge.has_judged(contests, before, after)
  claim are_rulings_after(Int(judge.step) + 1, after, rows, rules, trusted_rows)

  // The rows that have no ruling yet are those that the earlier steps left.
  left = left_before(judge.step, rules, trusted_rows, rows)
  hearing = Hearing { judge, rows, trusted_rows, left }

  // Just those of them that lose get one.
  hearing.outranked_rows_lose(contests, rules)

  // It's true, and names the row's first loss.
  prove every at, row in rows {
    if before[at] is none and after[at] is some(ruling) {
      ruling.is_true_of(row, rows, rules)
        and ruling.is_grounded(row, rows, rules, trusted_rows, left)
    }
  } by {
    if after[at] is some(ruling) { hearing.first_loss_is_grounded(contests, rules, at, ruling) }
  }
}

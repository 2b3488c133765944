// Why two witnesses can stand for a whole group of rows.

part of compatible

// A wanted group has two witnesses that differ, or else one that's like all of its rows.
spec fn are_witnesses<V: Key + Copy + Owned>(
  found: Map<List<V>, List<List<V>>>,
  rows: [List<V>],
  rule: Rule,
  wanted: Set<List<V>>,
) -> Bool {
  (every key, group in found {
    group.size > 0
      and (group.size == 1 or not agree(group[0], group[1], rule.to))
      and every row in group { rows.has(row) and is_piece(key, row, rule.from) }
  })
    and every row in rows {
      every key in wanted {
        if is_piece(key, row, rule.from) {
          found.get(key) is some(group) and (group.size > 1 or agree(row, group[0], rule.to))
        }
      }
    }
}

spec fn is_like_witnesses<V: Key + Copy + Owned>(
  row: [V],
  rule: Rule,
  found: Map<List<V>, List<List<V>>>,
) -> Bool {
  every key, group in found {
    if is_piece(key, row, rule.from) {
      every other in group { agree(row, other, rule.to) }
    }
  }
}

proof fn witnesses_suffice<V: Key + Copy + Owned>(
  row: [V],
  others: [List<V>],
  rule: Rule,
  wanted: Set<List<V>>,
  found: Map<List<V>, List<List<V>>>,
) {
  require are_witnesses(found, others, rule, wanted)
    and any key in wanted { is_piece(key, row, rule.from) }
  claim is_like_witnesses(row, rule, found)
    == every other in others { not contradict(rule, row, other) }
}

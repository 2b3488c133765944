// Tests whether a split can invent rows, by the chase.

import ./rows { conflicts }
import ./rules { Rule, reach }

// Returns a row for each part, which has 0 in that part's fields, so that rejoining them makes a
// row that's all 0. Their other values are as different as the rules allow. So the split is
// lossless if one of them is all 0, and otherwise they show that it isn't.
pub fn chase(width: Size, rules: [Rule], parts: [List<Size>]) -> List<List<Int>> {
  var rows = List.filled_by(parts.size, at => {
    List.filled_by(width, field => if parts[at].has(field) { 0 } else { at + 1 })
  })

  ordered = upstream_first(width, rules)
  loop {
    var has_changed = false
    for rule in ordered {
      for (first, second) in conflicts(rows, rule) {
        for field in rule.to { equate(edit rows, field, first, second) }
        has_changed = true
      }
    }

    if not has_changed { return rows }
  }
}

// Puts each rule before those that it leads to, so that one pass follows a whole chain of them.
fn upstream_first(width: Size, rules: [Rule]) -> List<Rule> {
  var ranked = rules.map(rule => (reach(width, rules, rule.from), rule))
  ranked.sort_by_int(each => -each.0)
  ranked.map(each => each.1)
}

// Makes two rows' values for a field the same, wherever they appear. The smaller one stays, so a 0
// is never replaced.
fn equate(edit rows: List<List<Int>>, field: Size, first: Size, second: Size) {
  kept = min(rows[first][field], rows[second][field])
  replaced = max(rows[first][field], rows[second][field])
  if kept == replaced { return }
  for edit row in rows {
    if row[field] == replaced { row[field] = kept }
  }
}

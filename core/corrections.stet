// Decides which of the rows that sifting put out can be kept with their rivals' values.

import ./rows { are_compatible, have_fields, uncontradicted }
import ./rules { Rule }
import ./rulings { Ruling }

// `changed` is the row, but with the rival's value in this field.
pub spec fn takes_value<V: Exact + Equal>(changed: [V], row: [V], rival: [V], field: Size) -> Bool {
  changed.size == row.size and every at, value in changed {
    if at == field { rival.get(at) == value } else { row[at] == value }
  }
}

// Each of these rows has a ruling with a winner, and takes its rival's value.
pub spec fn are_drafts<V: Key + Copy + Owned>(
  drafts: Map<Size, List<V>>,
  rows: [List<V>],
  rulings: [Ruling?],
) -> Bool {
  rulings.size == rows.size and every at, changed in drafts {
    at < rows.size
      and rulings[at] is some(ruling)
      and ruling.has_winner
      and ruling.rival < rows.size
      and takes_value(changed, rows[at], rows[ruling.rival], ruling.field)
  }
}

// It contradicts none of the rows that have no ruling.
pub spec fn fits_sound_rows<V: Exact + Equal>(
  changed: [V],
  rows: [List<V>],
  rules: [Rule],
  rulings: [Ruling?],
) -> Bool {
  rulings.size == rows.size and every at, row in rows {
    if rulings[at] is none { are_compatible(rules, changed, row) }
  }
}

pub spec fn are_safe<V: Key + Copy + Owned>(
  corrected: Map<Size, List<V>>,
  rows: [List<V>],
  rules: [Rule],
  rulings: [Ruling?],
) -> Bool {
  every _, changed in corrected {
    fits_sound_rows(changed, rows, rules, rulings)
      and every _, other in corrected { are_compatible(rules, changed, other) }
  }
}

// Maps the number of each row that can be corrected to what it becomes. The kept rows have to obey
// the rules, so a draft is dropped if it contradicts a row that has no ruling. Of those that are
// left, any two that contradict each other are both dropped, so that their order doesn't matter.
pub fn find_corrected<V: Key + Copy + Owned>(
  rows: [List<V>],
  rules: [Rule],
  rulings: [Ruling?],
) -> Map<Size, List<V>> {
  proved require every rule in rules { have_fields(rows, rule.from) and have_fields(rows, rule.to) }
  proved require rulings.size == rows.size and every at, row in rows {
    if rulings[at] is some(ruling) { ruling.is_true_of(row, rows, rules) }
  }

  claim are_drafts(result, rows, rulings) and are_safe(result, rows, rules, rulings)

  var drafts = Map<Size, List<V>>(), sound = List<List<V>>()
  for at, row in rows {
    invariant are_drafts(drafts, rows, rulings)
    invariant every i in 0..at {
      if rulings[i] is none { sound.has(rows[i]) }
    }

    invariant every each in sound { rows.has(each) }

    match rulings[at] {
      none => sound.push(row)
      some(ruling) if ruling.has_winner => drafts[at] = draft(row, rows[ruling.rival], ruling.field)
      some(_) => {}
    }
  }

  fitting = uncontradicted(drafts.values(), sound, rules)
  safe = Set.of(uncontradicted(fitting, fitting, rules))
  drafts.retain((_, row) => safe.has(row))
  drafts
}

fn draft<V: Key + Copy + Owned>(take row: List<V>, rival: [V], field: Size) -> List<V> {
  proved require field < row.size and field < rival.size
  claim takes_value(result, old row, rival, field)

  row[field] = rival[field]
  row
}

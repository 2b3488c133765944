// Decides which of the rows that sifting put out can be kept with their rivals' values.

import ./rows { uncontradicted }
import ./rules { Rule }
import ./rulings { Ruling }

// Maps the number of each row that can be corrected to what it becomes. The kept rows have to obey
// the rules, so a draft is dropped if it contradicts a row that has no ruling. Of those that are
// left, any two that contradict each other are both dropped, so that their order doesn't matter.
pub fn find_corrected<V: Key + Copy + Owned>(
  rows: [List<V>],
  rules: [Rule],
  rulings: [Ruling?],
) -> Map<Size, List<V>> {
  var drafts = Map<Size, List<V>>(), sound = List<List<V>>()
  for at, row in rows {
    match rulings[at] {
      none => sound.push(row)
      some(ruling) if ruling.has_winner => drafts[at] = draft(row, rows[ruling.rival], ruling.field)
      some(_) => {}
    }
  }

  fitting = uncontradicted(drafts.values(), sound, rules)
  safe = Set.of(uncontradicted(fitting, fitting, rules))
  drafts.retain((_, row) => safe.has(row))
  drafts
}

fn draft<V: Key + Copy + Owned>(take row: List<V>, rival: [V], field: Size) -> List<V> {
  row[field] = rival[field]
  row
}

// Decides which of the rows that sifting put out can be kept with their rivals' values.

part proofs/corrections

import ./contests { rank }
import ./drafts {
  all_drafts, all_safe, all_sound, compatible_with, correction_of, draft_of, is_safe,
  same_drafts_are_safe, with_value_of, with_winner,
}
import ./fates { fate, have_same_rows, is_beaten, left_before, wins }
import ./rows { agree, have_fields, uncontradicted }
import ./rules { Rule }
import ./rulings { Ruling, are_grounded }

// Each of these rows has a ruling with a winner, and takes its rival's value.
pub spec fn are_drafts<V: Key + Copy + Owned>(
  drafts: Map<Size, List<V>>,
  rows: [List<V>],
  rulings: [Ruling?],
) -> Bool {
  rulings.size == rows.size and every at, changed in drafts {
    at < rows.size
      and rulings[at] is some(ruling)
      and ruling.has_winner
      and ruling.rival < rows.size
      and changed == with_value_of(rows[at], rows[ruling.rival], ruling.field)
  }
}

// Maps the number of each row that can be corrected to what it becomes.
pub fn find_corrected<V: Key + Copy + Owned>(
  rows: [List<V>],
  rules: [Rule],
  rulings: [Ruling?],
  trusted: ProofOnly<List<List<V>>>,
) -> Map<Size, List<V>> {
  proved require every rule in rules { have_fields(rows, rule.from) and have_fields(rows, rule.to) }
  proved require are_rulings(rulings, rows, rules, trusted)
  claim are_drafts(result, rows, rulings)
  claim every at, row in rows { result.get(at) == correction_of(rules, trusted, rows, row) }

  var drafts = find_drafts(rows, rulings)
  prove every at, row in rows { drafts.get(at) == draft_of(rules, trusted, rows, row) } by {
    ruling_gives_draft(rows, rules, trusted, rulings, at)
  }

  (changed, sound) = (drafts.values(), sound_rows(rows, rulings))
  prove have_same_rows(changed, all_drafts(rules, trusted, rows))
  prove have_same_rows(sound, all_sound(rules, trusted, rows))
  proof same_drafts_are_safe(
    rules,
    changed,
    sound,
    all_drafts(rules, trusted, rows),
    all_sound(rules, trusted, rows),
  )
  safe = safe_drafts(changed, sound, rules)
  prove every _, row in drafts { safe.has(row) == is_safe(rules, trusted, rows, row) }
  drafts.retain((_, row) => safe.has(row))
  drafts
}

// The kept rows have to obey the rules, so a draft is dropped if it contradicts a sound row. Of
// those that are left, any two that contradict each other are both dropped, so that order doesn't
// matter.
fn safe_drafts<V: Key + Copy + Owned>(
  take drafts: List<List<V>>,
  sound: [List<V>],
  rules: [Rule],
) -> Set<List<V>> {
  proved require every rule in rules {
    have_fields(drafts, rule.from) and have_fields(drafts, rule.to)
  }

  proved require every rule in rules {
    have_fields(sound, rule.from) and have_fields(sound, rule.to)
  }

  claim every row in old drafts {
    result.has(row) == all_safe(rules, old drafts, sound).has(row)
  }

  fitting = uncontradicted(drafts, sound, rules)
  prove have_same_rows(fitting, compatible_with(rules, old drafts, sound))
  Set.of(uncontradicted(fitting, fitting, rules))
}

// Returns the rows that have no ruling.
fn sound_rows<V: Key + Copy + Owned>(rows: [List<V>], rulings: [Ruling?]) -> List<List<V>> {
  proved require rulings.size == rows.size
  claim are_unruled(result, rows, rulings)

  var sound = List<List<V>>()
  for at, row in rows {
    if rulings[at] is none { sound.push(row) }
  }

  sound
}

fn find_drafts<V: Key + Copy + Owned>(rows: [List<V>], rulings: [Ruling?]) -> Map<Size, List<V>> {
  proved require rulings.size == rows.size and every each in rulings {
    if each is some(ruling) {
      ruling.rival < rows.size and every row in rows { ruling.field < row.size }
    }
  }

  claim are_drafts(result, rows, rulings) and have_drafts(rulings, result)

  var drafts = Map<Size, List<V>>()
  for at, row in rows {
    if rulings[at] is some(ruling) and ruling.has_winner {
      drafts[at] = draft(row, rows[ruling.rival], ruling.field)
    }
  }

  drafts
}

fn draft<V: Key + Copy + Owned>(take row: List<V>, rival: [V], field: Size) -> List<V> {
  proved require field < row.size and field < rival.size
  claim result == with_value_of(old row, rival, field)

  row[field] = rival[field]
  row
}

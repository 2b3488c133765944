// Decides which of the rows that sifting put out can be kept with their rivals' values.

part proofs/corrections

import ./compatible { uncontradicted }
import ./contests { rank }
import ./drafts {
  all_drafts, all_safe, all_surviving, compatible_with, correction_of, draft_of, is_safe,
  same_drafts_are_safe, speak_as_one, winners_give_same_values, with_values_of, with_winner,
}
import ./fates { fate, have_same_rows, is_beaten, left_before, wins }
import ./meaning { are_below, are_within, follows, is_ascending }
import ./outcomes { Outcome, are_outcomes, drafted, without_corrections }
import ./rows { agree, have_fields, have_size }
import ./rules { Rule, determined_fields }
import ./rulings { Ruling, are_rulings }

// Corrects each row that has a ruling if it can, and otherwise sets it aside.
pub fn with_corrections<V: Key + Copy + Owned>(
  width: Size,
  rows: [List<V>],
  rules: [Rule],
  rulings: [Frozen<Ruling>?],
  trusted_rows: ProofOnly<List<List<V>>>,
) -> List<Outcome<V>> {
  proved require are_within(rules, width) and have_size(rows, width)
  proved require are_rulings(rulings, rows, rules, trusted_rows)
    and speak_as_one(rules, trusted_rows)
  claim are_outcomes(result, rows, rules)
  claim every at, row in rows {
    result[at].step() == rulings[at]?.step
      and result[at].corrected_row() == correction_of(rules, trusted_rows, rows, row)
  }

  var outcomes = with_drafts(width, rows, rules, rulings)
  prove every at, row in rows {
    outcomes[at].corrected_row() == draft_of(rules, trusted_rows, rows, row)
  } by {
    ruling_gives_draft(rows, rules, trusted_rows, rulings, at)
  }

  changed = outcomes.filter_map(each => if each is :corrected((_, row)) { copy row } else { none })
  surviving = surviving_rows(rows, rulings)

  // These are the rows that drafts.stet calls for, so the same drafts are safe.
  prove have_same_rows(changed, all_drafts(rules, trusted_rows, rows))
    and have_same_rows(surviving, all_surviving(rules, trusted_rows, rows))
  proof same_drafts_are_safe(
    rules,
    changed,
    surviving,
    all_drafts(rules, trusted_rows, rows),
    all_surviving(rules, trusted_rows, rows),
  )
  safe = safe_drafts(changed, surviving, rules)
  prove every each in outcomes {
    if each is :corrected((_, row)) { safe.has(row) == is_safe(rules, trusted_rows, rows, row) }
  }

  for edit each in outcomes {
    if each is :corrected((ruling, row)) and not safe.has(row) { each = :set_aside(ruling) }
  }

  outcomes
}

// The kept rows have to obey the rules, so a draft is dropped if it contradicts a surviving row. Of
// those that are left, any two that contradict each other are both dropped, so that order doesn't
// matter.
fn safe_drafts<V: Key + Copy + Owned>(
  take drafts: List<List<V>>,
  surviving: [List<V>],
  rules: [Rule],
) -> Set<List<V>> {
  proved require every rule in rules {
    have_fields(drafts, rule.from) and have_fields(drafts, rule.to)
  }

  proved require every rule in rules {
    have_fields(surviving, rule.from) and have_fields(surviving, rule.to)
  }

  claim every row in old drafts {
    result.has(row) == all_safe(rules, old drafts, surviving).has(row)
  }

  fitting = uncontradicted(drafts, surviving, rules)
  prove have_same_rows(fitting, compatible_with(rules, old drafts, surviving))
  Set.of(uncontradicted(fitting, fitting, rules))
}

// Returns the rows that have no ruling.
fn surviving_rows<V: Key + Copy + Owned>(
  rows: [List<V>],
  rulings: [Frozen<Ruling>?],
) -> List<List<V>> {
  proved require rulings.size == rows.size
  claim are_unruled(result, rows, rulings)

  var surviving = List<List<V>>()
  for at, row in rows {
    if rulings[at] is none { surviving.push(row) }
  }

  surviving
}

// Corrects each row whose ruling has a winner, whatever its draft then contradicts.
fn with_drafts<V: Key + Copy + Owned>(
  width: Size,
  rows: [List<V>],
  rules: [Rule],
  rulings: [Frozen<Ruling>?],
) -> List<Outcome<V>> {
  proved require are_within(rules, width) and have_size(rows, width)
  proved require rulings.size == rows.size and every at, row in rows {
    if rulings[at] is some(ruling) { ruling.is_true_of(row, rows, rules) }
  }

  claim result.size == rows.size
    and every at, outcome in result { is_drafted(outcome, rows[at], rulings[at], rows, rules) }

  var outcomes = without_corrections<V>(rulings), determined = Map<Size, List<Size>>()
  for at, row in rows {
    invariant every rule, fields in determined {
      rule < rules.size and are_determined(fields, width, rules, rules[rule].from)
    }

    if rulings[at] is some(ruling) and ruling.has_winner {
      // Nobody has checked the rival of an outvoted row, so it only gives the value that won.
      changed = if ruling.step == :overruled {
        from = rules[ruling.rule].from
        fields =
          determined.get_or_insert_by(ruling.rule, () => determined_fields(width, rules, from))
        draft(row, rows[ruling.rival], fields)
      } else {
        draft(row, rows[ruling.rival], [ruling.field])
      }

      outcomes[at] = :corrected(Box.of((ruling, changed)))
    }
  }

  outcomes
}

fn draft<V: Key + Copy + Owned>(take row: List<V>, rival: [V], fields: [Size]) -> List<V> {
  proved require are_below(fields, row.size) and rival.size == row.size
  claim result.size == rival.size and every field, value in result {
    value == if fields.has(field) { rival[field] } else { (old row)[field] }
  }

  for field in fields { row[field] = rival[field] }
  row
}

spec fn differ_in_just<V: Exact + Equal>(a: [V], b: [V], fields: [Size]) -> Bool {
  a.size == b.size
    and are_below(fields, a.size)
    and every field in 0..a.size { fields.has(field) == (a[field] != b[field]) }
}

// Lists the fields in which a row and its draft differ, each of which has a correction.
pub fn differing_fields<V: Key + Copy>(a: [V], b: [V]) -> List<Size> {
  proved require a.size == b.size
  claim is_ascending(result) and differ_in_just(a, b, result)

  var fields = List<Size>()
  for field, value in a {
    if value != b[field] { fields.push(field) }
  }

  fields
}

// Finds the rows that contradict none of some others, without comparing every pair. Correcting uses
// this to tell which of its drafts are safe to keep.

part proofs/compatible

import ./meaning { are_below }
import ./rows { agree, are_compatible, contradict, have_fields, is_piece, piece_set, project }
import ./rules { Rule }

pub spec fn are_uncontradicted<V: Exact + Equal>(
  kept: [List<V>],
  rows: [List<V>],
  others: [List<V>],
  rules: [Rule],
) -> Bool {
  (every row in kept { rows.has(row) }) and every row in rows {
    kept.has(row) == every other in others { are_compatible(rules, row, other) }
  }
}

// Keeps the rows that none of the others contradicts. The others may contradict each other.
pub fn uncontradicted<V: Key + Copy + Owned>(
  take rows: List<List<V>>,
  others: [List<V>],
  rules: [Rule],
) -> List<List<V>> {
  proved require every rule in rules { have_fields(rows, rule.from) and have_fields(rows, rule.to) }
  proved require every rule in rules {
    have_fields(others, rule.from) and have_fields(others, rule.to)
  }

  claim are_uncontradicted(result, old rows, others, rules)

  for rule in rules { drop_contradicted(edit rows, others, rule) }

  rows
}

fn drop_contradicted<V: Key + Copy + Owned>(
  edit rows: List<List<V>>,
  others: [List<V>],
  rule: Rule,
) {
  proved require have_fields(rows, rule.from) and have_fields(rows, rule.to)
  proved require have_fields(others, rule.from) and have_fields(others, rule.to)
  claim every row in rows { (old rows).has(row) }
  claim every row in old rows {
    rows.has(row) == every other in others { not contradict(rule, row, other) }
  }

  wanted = piece_set(rows, rule.from)
  found = witnesses(others, rule, wanted)
  prove every row in rows {
    is_like_witnesses(row, rule, found)
      == every other in others { not contradict(rule, row, other) }
  } by {
    witnesses_suffice(row, others, rule, wanted, found)
  }

  keep_suited(edit rows, rule, found)
}

// An importer's short search can't prove this as a part of `drop_contradicted`.
fn keep_suited<V: Key + Copy + Owned>(
  edit rows: List<List<V>>,
  rule: Rule,
  found: Map<List<V>, List<List<V>>>,
) {
  proved require have_fields(rows, rule.from) and have_fields(rows, rule.to)
  proved require every _, group in found { have_fields(group, rule.to) }
  claim every row in rows { (old rows).has(row) }
  claim every row in old rows { rows.has(row) == is_like_witnesses(row, rule, found) }

  rows.retain(row => suits(row, rule, found))
}

fn suits<V: Key + Copy + Owned>(row: [V], rule: Rule, found: Map<List<V>, List<List<V>>>) -> Bool {
  proved require are_below(rule.from, row.size) and are_below(rule.to, row.size)
  proved require every _, group in found { have_fields(group, rule.to) }
  claim result == is_like_witnesses(row, rule, found)

  group = found.get(project(row, rule.from)) else return true
  group.all(other => are_alike(row, other, rule.to))
}

// For each of the wanted values on the rule's left, finds up to two rows that have them and differ
// on its right. A row that contradicts any of that group contradicts one of those two.
fn witnesses<V: Key + Copy + Owned>(
  rows: [List<V>],
  rule: Rule,
  wanted: Set<List<V>>,
) -> Map<List<V>, List<List<V>>> {
  proved require have_fields(rows, rule.from) and have_fields(rows, rule.to)
  claim are_witnesses(result, rows, rule, wanted)

  var found = Map<List<V>, List<List<V>>>()
  for at, row in rows {
    invariant are_witnesses(found, rows[..at], rule, wanted)

    key = project(row, rule.from)
    prove every each in wanted { is_piece(each, row, rule.from) == (each == key) }
    if not wanted.has(key) { continue }
    edit group = found.get_or_insert(key, [])
    if group.size < 2 and not group.any(other => are_alike(row, other, rule.to)) { group.push(row) }
  }

  found
}

fn are_alike<V: Key + Copy>(a: [V], b: [V], fields: [Size]) -> Bool {
  proved require are_below(fields, a.size) and are_below(fields, b.size)
  claim result == agree(a, b, fields)

  fields.all(field => a[field] == b[field])
}

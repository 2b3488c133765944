// Finds the groups of rows that disagree, and counts their votes. A row is known by its number.

import ./rows { project }
import ./rules { Rule }

// A group of rows that agree on the left of the rule at this position, but differ in a field on its
// right. Each side has the rows that hold one value, in ascending order.
pub data Contest { rule: Size, field: Size, sides: List<List<Size>> }

// Returns the contests in the order of the rules, then of their fields, then of each one's first
// row. A contest's sides are in the order of their first rows too.
pub fn find_contests<V: Key + Copy + Owned>(rows: [List<V>], rules: [Rule]) -> List<Contest> {
  var found = List<Contest>()
  for at, rule in rules {
    firsts = first_alike(rows, rule.from)
    disputed = disputed_fields(rows, firsts, rule.to)
    groups = disputed_groups(firsts, disputed)
    for field in Set.of(rule.to) {
      for first, group in groups {
        if disputed[first].has(field) {
          found.push(Contest { rule: at, field, sides: by_value(rows, group, field) })
        }
      }
    }
  }

  found
}

// For each row, returns the first one that has the same values in these fields.
fn first_alike<V: Key + Copy + Owned>(rows: [List<V>], fields: [Size]) -> List<Size> {
  var seen = Map<List<V>, Size>(), firsts = List<Size>()
  for at, row in rows { firsts.push(seen.get_or_insert(project(row, fields), at)) }
  firsts
}

// Maps the first row of each group that differs in any of these fields to those that it differs in.
// It reads each row once, since reading a field at a time is slow on wide rows.
fn disputed_fields<V: Key + Copy + Owned>(
  rows: [List<V>],
  firsts: [Size],
  fields: [Size],
) -> Map<Size, Set<Size>> {
  var disputed = Map<Size, Set<Size>>()
  for at, first in firsts {
    for field in fields {
      if rows[at][field] != rows[first][field] { disputed.get_or_insert(first, Set()).add(field) }
    }
  }

  disputed
}

// Maps the first row of each disputed group to all of its rows.
fn disputed_groups(firsts: [Size], disputed: Map<Size, Set<Size>>) -> Map<Size, List<Size>> {
  var groups = Map<Size, List<Size>>()
  for at, first in firsts {
    if disputed.has(first) { groups.get_or_insert(first, []).push(at) }
  }

  groups
}

fn by_value<V: Key + Copy + Owned>(
  rows: [List<V>],
  group: [Size],
  field: Size,
) -> List<List<Size>> {
  var sides = Map<V, List<Size>>()
  for row in group { sides.get_or_insert(rows[row][field], []).push(row) }
  sides.values()
}

// Flags the rows that have a vote, which are those that don't repeat an earlier one.
pub fn find_voters<V: Key + Copy + Owned>(rows: [List<V>]) -> List<Bool> {
  var seen = Set<[V]>(), is_voter = List<Bool>()
  for row in rows { is_voter.push(seen.put(row[..])) }
  is_voter
}

pub fn count_votes(side: [Size], is_voter: [Bool]) -> Size { side.count(row => is_voter[row]) }

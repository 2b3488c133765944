// Finds the groups of rows that disagree, and counts their votes. A row is known by its number.

import ./rows { project }
import ./rules { Rule }

// A group of rows that agree on the left of the rule at this position, but differ in a field on its
// right. Each side has the rows that hold one value, in ascending order.
pub data Contest { rule: Size, field: Size, sides: List<List<Size>> }

// Returns the contests in the order of the rules, then of their fields, then of each one's first
// row. A contest's sides are in the order of their first rows too.
pub fn find_contests<V: Key + Copy + Owned>(rows: [List<V>], rules: [Rule]) -> List<Contest> {
  var found = List<Contest>()
  for at, rule in rules {
    firsts = first_alike(rows, rule.from)
    dissent = find_dissent(rows, firsts, rule.to)
    groups = groups_of(firsts, Set.of(dissent.keys().map(key => key.0)))
    for field in Set.of(rule.to) {
      for first, group in groups {
        dissenters = dissent.get((first, field)) else continue
        with_first = group.filter(row => not dissenters.has(row))
        sides = [with_first] + by_value(rows, dissenters.keys(), field)
        found.push(Contest { rule: at, field, sides })
      }
    }
  }

  found
}

// For each row, returns the first one that has the same values in these fields.
fn first_alike<V: Key + Copy + Owned>(rows: [List<V>], fields: [Size]) -> List<Size> {
  var seen = Map<List<V>, Size>(), firsts = List<Size>()
  for at, row in rows { firsts.push(seen.get_or_insert(project(row, fields), at)) }
  firsts
}

// Maps a group's first row and a field to the group's rows that differ from it there, if any do.
// Only those have to be read again. Reading all of a wide group for each field is far slower.
fn find_dissent<V: Key + Copy + Owned>(
  rows: [List<V>],
  firsts: [Size],
  fields: [Size],
) -> Map<(Size, Size), Set<Size>> {
  var dissent = Map<(Size, Size), Set<Size>>()
  for at, first in firsts {
    for field in fields {
      if rows[at][field] != rows[first][field] {
        dissent.get_or_insert((first, field), Set()).add(at)
      }
    }
  }

  dissent
}

// Maps each of the wanted first rows to all the rows of its group.
fn groups_of(firsts: [Size], wanted: Set<Size>) -> Map<Size, List<Size>> {
  var groups = Map<Size, List<Size>>()
  for at, first in firsts {
    if wanted.has(first) { groups.get_or_insert(first, []).push(at) }
  }

  groups
}

fn by_value<V: Key + Copy + Owned>(
  rows: [List<V>],
  group: [Size],
  field: Size,
) -> List<List<Size>> {
  var sides = Map<V, List<Size>>()
  for row in group { sides.get_or_insert(rows[row][field], []).push(row) }
  sides.values()
}

// Flags the rows that have a vote, which are those that don't repeat an earlier one.
pub fn find_voters<V: Key + Copy + Owned>(rows: [List<V>]) -> List<Bool> {
  var seen = Set<[V]>(), is_voter = List<Bool>()
  for row in rows { is_voter.push(seen.put(row[..])) }
  is_voter
}

pub fn count_votes(side: [Size], is_voter: [Bool]) -> Size { side.count(row => is_voter[row]) }

// Finds the groups of rows that disagree, and counts their votes. A row is known by its number.

part proofs/contests

import ./meaning { are_below, is_ascending }
import ./rows { agree, have_fields, is_piece, project }
import ./rules { Rule }

// A group of rows that agree on the left of the rule at this position, but differ in a field on its
// right. Each side has the rows that hold one value, in ascending order.
pub data Contest { rule: Size, field: Size, sides: List<List<Size>> }

pub spec fn clash<V: Exact + Equal>(a: [V], b: [V], from: [Size], field: Size) -> Bool {
  agree(a, b, from) and a.get(field) != b.get(field)
}

pub spec fn concur<V: Exact + Equal>(a: [V], b: [V], from: [Size], field: Size) -> Bool {
  agree(a, b, from) and a.get(field) == b.get(field)
}

// Each side has some rows, and they're among the first `count`.
pub spec fn are_sides(sides: [List<Size>], count: Int) -> Bool {
  every side in sides { side.size > 0 and are_below(side, count) }
}

// The sides have all the rows of one group, and there's one for each of its values in this field.
pub spec fn divide_group<V: Exact + Equal>(
  sides: [List<Size>],
  rows: [List<V>],
  from: [Size],
  field: Size,
) -> Bool {
  sides.size > 1
    and are_sides(sides, rows.size)
    and (every side in sides {
      is_ascending(side)
        and every at, row in rows { side.has(at) == concur(rows[side[0]], row, from, field) }
    })
    and (every j in 0..sides.size {
      every i in 0..j { clash(rows[sides[i][0]], rows[sides[j][0]], from, field) }
    })
    and every at, row in rows {
      if agree(rows[sides[0][0]], row, from) {
        any side in sides { side.has(at) }
      }
    }
}

pub spec fn Contest.is_true_of<V: Exact + Equal>(self, rows: [List<V>], rules: [Rule]) -> Bool {
  @rule < rules.size
    and rules[@rule].to.has(@field)
    and divide_group(@sides, rows, rules[@rule].from, @field)
}

pub spec fn Contest.has(self, row: Int) -> Bool {
  any side in @sides { side.has(row) }
}

// These are the values that the contest's rows have on its rule's left.
pub spec fn Contest.shares<V: Exact + Equal>(
  self,
  values: [V],
  rows: [List<V>],
  rules: [Rule],
) -> Bool {
  @is_within(rows, rules) and is_piece(values, rows[@sides[0][0]], rules[@rule].from)
}

pub spec fn Contest.is_within<V: Exact>(self, rows: [List<V>], rules: [Rule]) -> Bool {
  @rule < rules.size and @sides.size > 0 and @sides[0].size > 0 and @sides[0][0] < rows.size
}

// Each row that clashes with another in this field is in one of the rule's contests over it.
pub spec fn cover_clashes<V: Exact + Equal>(
  contests: [Contest],
  rows: [List<V>],
  rule: Int,
  from: [Size],
  field: Size,
) -> Bool {
  every at, a in rows {
    every b in rows {
      if clash(a, b, from, field) {
        any each in contests { each.rule == rule and each.field == field and each.has(at) }
      }
    }
  }
}

pub spec fn are_contests<V: Exact + Equal>(
  contests: [Contest],
  rows: [List<V>],
  rules: [Rule],
) -> Bool {
  (every each in contests { each.is_true_of(rows, rules) }) and every at, rule in rules {
    every field in rule.to { cover_clashes(contests, rows, at, rule.from, field) }
  }
}

// Where a field is first listed.
pub spec fn rank(fields: [Size], field: Size) -> Int { fields.find(field) else fields.size }

// A contest over this rule's field would come before one over the other rule's.
pub spec fn precedes(
  rules: [Rule],
  rule: Int,
  field: Size,
  other_rule: Int,
  other_field: Size,
) -> Bool {
  rule < other_rule
    or (rule == other_rule
      and 0 <= rule < rules.size
      and rank(rules[rule].to, field) < rank(rules[rule].to, other_field))
}

pub spec fn are_in_order(contests: [Contest], rules: [Rule]) -> Bool {
  every j in 0..contests.size {
    every i in 0..j {
      not precedes(rules, contests[j].rule, contests[j].field, contests[i].rule, contests[i].field)
    }
  }
}

spec fn are_by_field(contests: [Contest], fields: [Size]) -> Bool {
  every j in 0..contests.size {
    every i in 0..j {
      rank(fields, contests[i].field) <= rank(fields, contests[j].field)
    }
  }
}

// Returns the contests in the order of the rules, then of their fields, then of each one's first
// row. A contest's sides are in the order of their first rows too.
pub fn find_contests<V: Key + Copy + Owned>(rows: [List<V>], rules: [Rule]) -> List<Contest> {
  proved require every rule in rules { have_fields(rows, rule.from) and have_fields(rows, rule.to) }
  claim are_contests(result, rows, rules)
  claim are_in_order(result, rules)

  var found = List<Contest>()
  for at, rule in rules {
    invariant every each in found { each.is_true_of(rows, rules) }
    invariant are_in_order(found, rules) and every each in found { each.rule < at }
    invariant every i in 0..at {
      every field in rules[i].to { cover_clashes(found, rows, i, rules[i].from, field) }
    }

    found.append(contests_of(rows, rule, at))
  }

  found
}

fn contests_of<V: Key + Copy + Owned>(
  rows: [List<V>],
  rule: Rule,
  position: Size,
) -> List<Contest> {
  proved require have_fields(rows, rule.from) and have_fields(rows, rule.to)
  claim every each in result {
    each.rule == position
      and rule.to.has(each.field)
      and divide_group(each.sides, rows, rule.from, each.field)
  }

  claim every field in rule.to { cover_clashes(result, rows, position, rule.from, field) }
  claim are_by_field(result, rule.to)

  firsts = first_alike(rows, rule.from)
  dissent = find_dissent(rows, firsts, rule.to)
  groups = groups_of(firsts, Set.of(dissent.keys().map(key => key.0)))
  fields = each_once(rule.to)
  var found = List<Contest>()
  for done, field in fields {
    invariant every each in found {
      each.rule == position
        and rule.to.has(each.field)
        and divide_group(each.sides, rows, rule.from, each.field)
    }

    invariant every earlier in fields[..done] {
      cover_clashes(found, rows, position, rule.from, earlier)
    }

    invariant are_by_field(found, rule.to)
      and every each in found { fields[..done].has(each.field) }

    found.append(
      contests_over(rows, proof_only(rule), position, field, proof_only(firsts), groups, dissent)
    )
  }

  found
}

fn each_once(fields: [Size]) -> List<Size> {
  claim every field: Size { result.has(field) == fields.has(field) }
  claim every j in 0..result.size {
    every i in 0..j { rank(fields, result[i]) < rank(fields, result[j]) }
  }

  Set.of(fields).into_list()
}

fn contests_over<V: Key + Copy + Owned>(
  rows: [List<V>],
  rule: ProofOnly<Rule>,
  position: Size,
  field: Size,
  firsts: ProofOnly<List<Size>>,
  groups: Map<Size, List<Size>>,
  dissent: Map<(Size, Size), Set<Size>>,
) -> List<Contest> {
  proved require have_fields(rows, rule.to) and rule.to.has(field)
  proved require are_firsts(firsts, rows, rule.from) and is_dissent(dissent, rows, firsts, rule.to)
  proved require every first, group in groups { is_group(group, firsts, first) }
  proved require every key, _ in dissent { groups.has(key.0) }
  claim every each in result {
    each.rule == position
      and each.field == field
      and divide_group(each.sides, rows, rule.from, field)
  }

  claim cover_clashes(result, rows, position, rule.from, field)

  var found = List<Contest>()
  for first, group in groups {
    invariant every each in found {
      each.rule == position
        and each.field == field
        and divide_group(each.sides, rows, rule.from, field)
    }

    invariant every at, own in firsts {
      if dissent.has((own, field)) and not _rest.has(own) {
        any each in found { each.has(at) }
      }
    }

    dissenters = dissent.get((first, field)) else continue
    with_first = group.filter(row => not dissenters.has(row))
    others = by_value(rows, group.filter(row => dissenters.has(row)), field)
    prove first < rows.size and firsts[first] == first
    prove every at, row in rows { group.has(at) == agree(rows[first], row, rule.from) }
    prove every at in group {
      dissenters.has(at) == (rows[at][field] != rows[first][field])
    }

    proof sides_divide_group(
      rows,
      rule.from,
      field,
      first,
      with_first,
      group.filter(row => dissenters.has(row)),
      others,
    )
    found.push(Contest { rule: position, field, sides: [with_first] + others })
  }

  prove every i, a in rows {
    every b in rows {
      if clash(a, b, rule.from, field) { dissent.has((firsts[i], field)) }
    }
  }

  found
}

// For each row, returns the first one that has the same values in these fields.
fn first_alike<V: Key + Copy + Owned>(rows: [List<V>], fields: [Size]) -> List<Size> {
  proved require have_fields(rows, fields)
  claim are_firsts(result, rows, fields)

  var seen = Map<List<V>, Size>(), firsts = List<Size>()
  spec var keys = List<List<V>>()
  for at, row in rows {
    invariant keys.size == at and firsts.size == at
    invariant every key, i in seen { i < at and keys[i] == key }
    invariant every i, key in keys {
      is_piece(key, rows[i], fields) and seen.get(key) == firsts[i] and firsts[i] <= i
    }

    key = project(row, fields)
    spec keys = keys + [key]
    firsts.push(seen.get_or_insert(key, at))
  }

  prove every i, a in rows {
    every j, b in rows { agree(a, b, fields) == (keys[i] == keys[j]) }
  }

  firsts
}

// Maps a group's first row and a field to the group's rows that differ from it there, if any do.
// Only those have to be read again. Reading all of a wide group for each field is far slower.
fn find_dissent<V: Key + Copy + Owned>(
  rows: [List<V>],
  firsts: [Size],
  fields: [Size],
) -> Map<(Size, Size), Set<Size>> {
  proved require have_fields(rows, fields)
  proved require firsts.size == rows.size and are_below(firsts, rows.size)
  claim is_dissent(result, rows, firsts, fields)

  var dissent = Map<(Size, Size), Set<Size>>()
  for at, first in firsts {
    invariant are_dissenters(dissent, rows, firsts)
    invariant every i in 0..at {
      every field in fields { is_noted(dissent, rows, i, firsts[i], field) }
    }

    for done, field in fields {
      invariant are_dissenters(dissent, rows, firsts)
      invariant every i in 0..at {
        every each in fields { is_noted(dissent, rows, i, firsts[i], each) }
      }

      invariant every each in fields[..done] { is_noted(dissent, rows, at, first, each) }

      if rows[at][field] != rows[first][field] {
        dissent.get_or_insert((first, field), Set()).add(at)
      }
    }
  }

  dissent
}

// Maps each of the wanted first rows to all the rows of its group.
fn groups_of(firsts: [Size], wanted: Set<Size>) -> Map<Size, List<Size>> {
  claim every first, group in result { is_group(group, firsts, first) }
  claim every first in firsts { result.has(first) == wanted.has(first) }

  var groups = Map<Size, List<Size>>()
  for at, first in firsts {
    invariant every key, group in groups { wanted.has(key) and is_group(group, firsts[..at], key) }
    invariant every key in firsts[..at] { groups.has(key) == wanted.has(key) }

    if wanted.has(first) { groups.get_or_insert(first, []).push(at) }
  }

  groups
}

fn by_value<V: Key + Copy + Owned>(
  rows: [List<V>],
  group: [Size],
  field: Size,
) -> List<List<Size>> {
  proved require is_ascending(group) and are_below(group, rows.size)
  proved require every row in rows { field < row.size }
  claim are_by_value(result, rows, group, field)

  var sides = Map<V, List<Size>>()
  for done, row in group {
    invariant every value, side in sides {
      side.size > 0 and is_ascending(side) and every at in side {
        group[..done].has(at) and at < rows.size and rows[at][field] == value
      }
    }

    invariant every at in group[..done] {
      sides.get(rows[at][field]) is some(side) and side.has(at)
    }

    sides.get_or_insert(rows[row][field], []).push(row)
  }

  sides.values()
}

// Returns the values that each contest's group shares. They're stored once for each group, even if
// several rules have the same left.
pub fn shared_values<V: Key + Copy + Owned>(
  contests: [Contest],
  rows: [List<V>],
  rules: [Rule],
) -> List<Frozen<List<V>>> {
  proved require every rule in rules { have_fields(rows, rule.from) }
  proved require every each in contests { each.is_within(rows, rules) }
  claim result.size == contests.size
    and every at, values in result { contests[at].shares(values.value, rows, rules) }

  var known = Map<([Size], Size), Frozen<List<V>>>(), found = List<Frozen<List<V>>>()
  for contest in contests {
    invariant every key, values in known {
      key.1 < rows.size and is_piece(values.value, rows[key.1], key.0)
    }

    (from, first) = (rules[contest.rule].from[..], contest.sides[0][0])
    found.push(known.get_or_insert_by((from, first), () => Frozen.of(project(rows[first], from))))
  }

  found
}

// Flags the rows that have a vote, which are those that don't repeat an earlier one.
pub fn find_voters<V: Key + Copy + Owned>(rows: [List<V>]) -> List<Bool> {
  claim are_voters(result, rows)

  var seen = Set<[V]>(), is_voter = List<Bool>()
  for at, row in rows {
    invariant every each: List<V> { seen.has(each[..]) == rows[..at].has(each) }

    is_voter.push(seen.put(row[..]))
  }

  is_voter
}

pub spec fn are_voters<V: Exact + Equal>(is_voter: [Bool], rows: [List<V>]) -> Bool {
  is_voter.size == rows.size and every at, row in rows { is_voter[at] == not rows[..at].has(row) }
}

pub spec fn votes_of(side: [Size], is_voter: [Bool]) -> Int {
  side.count(row => is_voter.get(row) == true)
}

pub fn count_votes(side: [Size], is_voter: [Bool]) -> Size {
  proved require are_below(side, is_voter.size)
  claim result == votes_of(side, is_voter)

  side.count(row => is_voter[row])
}

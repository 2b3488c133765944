// What each stage of finding the contests leaves for the next.

part of contests

// Two rows have the same first row exactly when they agree on these fields.
spec fn are_firsts<V: Exact + Equal>(firsts: [Size], rows: [List<V>], fields: [Size]) -> Bool {
  firsts.size == rows.size
    and (every at, first in firsts { first <= at and firsts[first] == first })
    and every i, a in rows {
      every j, b in rows { (firsts[i] == firsts[j]) == agree(a, b, fields) }
    }
}

// Each row that differs from its group's first row in one of these fields is noted, and no other.
spec fn is_dissent<V: Exact + Equal>(
  dissent: Map<(Size, Size), Set<Size>>,
  rows: [List<V>],
  firsts: [Size],
  fields: [Size],
) -> Bool {
  firsts.size == rows.size
    and are_below(firsts, rows.size)
    and are_dissenters(dissent, rows, firsts)
    and every at, first in firsts {
      every field in fields { is_noted(dissent, rows, at, first, field) }
    }
}

spec fn are_dissenters<V: Exact + Equal>(
  dissent: Map<(Size, Size), Set<Size>>,
  rows: [List<V>],
  firsts: [Size],
) -> Bool {
  every key, dissenters in dissent {
    dissenters.size > 0 and every at in dissenters {
      at < rows.size
        and key.0 < rows.size
        and firsts.get(at) == key.0
        and rows[at].get(key.1) != rows[key.0].get(key.1)
    }
  }
}

spec fn is_noted<V: Exact + Equal>(
  dissent: Map<(Size, Size), Set<Size>>,
  rows: [List<V>],
  at: Size,
  first: Size,
  field: Size,
) -> Bool {
  if at < rows.size and first < rows.size and rows[at].get(field) != rows[first].get(field) {
    dissent.get((first, field)) is some(dissenters) and dissenters.has(at)
  } else {
    true
  }
}

// The group has just the rows whose first row is this one.
spec fn is_group(group: [Size], firsts: [Size], first: Size) -> Bool {
  is_ascending(group)
    and are_below(group, firsts.size)
    and every at, own in firsts { group.has(at) == (own == first) }
}

// There's a side for each value that the group has in this field, with the rows that hold it.
spec fn are_by_value<V: Exact + Equal>(
  sides: [List<Size>],
  rows: [List<V>],
  group: [Size],
  field: Size,
) -> Bool {
  are_sides(sides, rows.size)
    and (every side in sides {
      is_ascending(side) and every at, row in rows {
        side.has(at) == (group.has(at) and row.get(field) == rows[side[0]].get(field))
      }
    })
    and (every j in 0..sides.size {
      every i in 0..j { rows[sides[i][0]].get(field) != rows[sides[j][0]].get(field) }
    })
    and every at in group {
      any side in sides { side.has(at) }
    }
}

// The rows that hold the first row's value make one side, and the dissenters make the rest.
proof fn sides_divide_group<V: Exact + Equal>(
  rows: [List<V>],
  from: [Size],
  field: Size,
  first: Size,
  with_first: [Size],
  dissenters: [Size],
  others: [List<Size>],
) {
  require first < rows.size and is_ascending(with_first) and are_below(with_first, rows.size)
  require dissenters.size > 0 and are_below(dissenters, rows.size)
  require every at, row in rows {
    with_first.has(at) == concur(rows[first], row, from, field)
      and dissenters.has(at) == clash(rows[first], row, from, field)
  }

  require are_by_value(others, rows, dissenters, field)
  claim divide_group([with_first] + others, rows, from, field)

  prove with_first.has(first)
  prove others.size > 0

  // Each other side clashes with the first.
  prove every side in others {
    dissenters.has(side[0]) and clash(rows[first], rows[side[0]], from, field)
  }

  // And each has all the rows that hold its value.
  prove every side in others {
    every at, row in rows { side.has(at) == concur(rows[side[0]], row, from, field) }
  }
}

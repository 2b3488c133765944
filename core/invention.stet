// Finds the rows that a split invents from real ones.

import ./join { is_joined, join }
import ./lossless { is_pieced_from }
import ./meaning { are_within, is_split }
import ./rows { all_differ, agree, has_piece, have_size, is_projection, projection }
import ./rules { Rule }

// Returns each new row that splitting and rejoining these ones gives, or the first `limit` of them.
pub fn inventions<V: Key + Copy + Owned>(
  width: Size,
  rules: [Rule],
  parts: [List<Size>],
  rows: [List<V>],
  limit: Size,
) -> List<List<V>> {
  proved require are_within(rules, width) and is_split(width, parts) and have_size(rows, width)
  claim result.size <= limit and all_differ(result)
  claim every row in result {
    row.size == width and is_pieced_from(rows, parts, row) and not rows.has(row)
  }

  claim result.size == limit or every row: List<V> {
    if row.size == width and is_pieced_from(rows, parts, row) { rows.has(row) or result.has(row) }
  }

  pieces = parts.map(part => projection(rows, part))
  tables = pieces.map(each => each[..])
  prove every row: List<V> {
    is_joined(parts, tables, row) == is_pieced_from(rows, parts, row)
  }

  real = Set.of(rows)
  var joined = join(width, rules, parts, tables, real.size + limit)
  remove_all(edit joined, real)
  joined.truncate(limit)
  joined
}

fn remove_all<V: Key + Copy + Owned>(edit rows: List<List<V>>, unwanted: Set<List<V>>) {
  proved require all_differ(rows)
  claim all_differ(rows) and rows.size >= old rows.size - unwanted.size
  claim every row: List<V> {
    rows.has(row) == ((old rows).has(row) and not unwanted.has(row))
  }

  spec listed = unwanted.keys()
  proof few_are_among(rows, listed)
  proof filter_same(rows, row => not unwanted.has(row), row => not listed.has(row))
  rows.retain(row => not unwanted.has(row))
}

proof fn few_are_among<V: Exact + Equal>(rows: [List<V>], others: [List<V>]) {
  require all_differ(rows)
  claim rows.filter(row => not others.has(row)).size >= rows.size - others.size

  shared = rows.filter(row => others.has(row))
  pigeonhole(shared, row => row, others)
}

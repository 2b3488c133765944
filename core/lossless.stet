// What it means for a split to be lossless, for claims to use. None of this is built.
//
// A type's claim has to be about one type of value, so this is about rows of Text.

import ./meaning { all_fit, allows, are_within, fits, follows, has_all, implies }
import ./rows { agree, have_size, obey }
import ./rules { Rule }

// Each part of `whole` is also a part of one of the rows, so splitting and rejoining them gives it.
pub spec fn is_pieced_from<V: Exact + Equal>(
  rows: [List<V>],
  parts: [List<Size>],
  whole: [V],
) -> Bool {
  every part in parts {
    any row in rows { agree(row, whole, part) }
  }
}

pub spec fn obey_all<V: Exact + Equal>(rows: [List<V>], rules: [Rule]) -> Bool {
  every rule in rules { obey(rows, rule) }
}

// No rows that obey the rules can be pieced together into a new one.
pub spec fn is_lossless(width: Size, rules: [Rule], parts: [List<Size>]) -> Bool {
  every rows: List<List<Text>> {
    every whole: List<Text> {
      if have_size(rows, width)
          and obey_all(rows, rules)
          and whole.size == width
          and is_pieced_from(rows, parts, whole) {
        rows.has(whole)
      }
    }
  }
}

// A split is lossless if its parts keep the rules, and one of them determines every field.
pub proof fn kept_key_is_lossless(
  width: Size,
  rules: [Rule],
  kept: [Rule],
  parts: [List<Size>],
  everything: [Size],
) {
  require everything.size == width and every at, field in everything { field == at }
  require implies(rules, kept)
    and all_fit(kept, parts)
    and are_within(kept, width)
    and are_within(rules, width)
  require any part in parts {
    follows(kept, part, everything) and every field in part { field < width }
  }

  claim is_lossless(width, rules, parts)

  key = parts.first_where(
    part => follows(kept, part, everything) and part.all(field => field < width)
  ) else return
  prove every rows: List<List<Text>> {
    every whole: List<Text> {
      if have_size(rows, width)
          and obey_all(rows, rules)
          and whole.size == width
          and is_pieced_from(rows, parts, whole) {
        rows.has(whole)
      }
    }
  } by {
    // The row that gave the key's part agrees on all that the key determines, one rule at a time.
    if rows.first_where(row => agree(row, whole, key)) is some(row) {
      prove every rule in kept {
        if has_all(agreement(width, row, whole), rule.from) {
          has_all(agreement(width, row, whole), rule.to)
        }
      } by {
        if parts.first_where(part => fits(rule, part)) is some(part) {
          if rows.first_where(other => agree(other, whole, part)) is some(other) {
            obedient_rows_are_allowed(width, rules, rows, row, other)
            prove allows(kept, agreement(width, row, other))
            prove has_all(agreement(width, row, other), rule.from)
          }
        }
      }

      prove allows(kept, agreement(width, row, whole))
        and has_all(agreement(width, row, whole), key)
      prove has_all(agreement(width, row, whole), everything)
      prove row == whole
    }
  }
}

spec fn agreement(width: Size, a: [Text], b: [Text]) -> [Bool] {
  claim result.size == width
    and every field in 0..width { result[field] == (a.get(field) == b.get(field)) }

  range_list(0, width).map(field => a.get(field) == b.get(field))
}

proof fn obedient_rows_are_allowed(
  width: Size,
  rules: [Rule],
  rows: [List<Text>],
  a: List<Text>,
  b: List<Text>,
) {
  require are_within(rules, width) and obey_all(rows, rules) and rows.has(a) and rows.has(b)
  claim allows(rules, agreement(width, a, b))
}

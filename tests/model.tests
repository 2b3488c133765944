// Slow, obvious versions of the textbook definitions. They call nothing of the package's.

import normalform {
  Candidate, Correction, Dependency, Dispute, RecordType, SetAside, Sifted, Step, Table, Violation,
}

pub fn subsets(fields: [Text]) -> List<List<Text>> {
  var found: List<List<Text>> = [[]]
  for field in fields { found.append(found.map(subset => subset + [field])) }
  found
}

pub fn is_subset(some_fields: [Text], all_fields: [Text]) -> Bool {
  some_fields.all(field => all_fields.has(field))
}

pub fn without(fields: [Text], left_out: Str) -> List<Text> {
  fields.filter(field => field != left_out)
}

// Tries every way in which two rows could agree and differ. The dependency follows if no such pair
// breaks it while obeying the given ones.
pub fn follows(fields: [Text], given: [Dependency], from: [Text], to: [Text]) -> Bool {
  subsets(fields).all(agreed => {
    not is_subset(from, agreed)
      or is_subset(to, agreed)
      or given.any(each => is_subset(each.from, agreed) and not is_subset(each.to, agreed))
  })
}

pub fn all_follow(fields: [Text], given: [Dependency], wanted: [Dependency]) -> Bool {
  wanted.all(each => follows(fields, given, each.from, each.to))
}

// Whether taking any one field from either side of a dependency would change what they all say.
pub fn is_minimal(fields: [Text], given: [Dependency]) -> Bool {
  for at, each in given {
    if each.to.is_empty() { return false }
    for i, _ in each.from {
      if follows(fields, given, each.from[..i] + each.from[i + 1..], each.to) { return false }
    }

    for i, field in each.to {
      var weaker = copy given
      _ = weaker[at].to.remove(i)
      if follows(fields, weaker, each.from, [field]) { return false }
    }
  }

  true
}

// Lists each field on the right with its left side, once, since several types may keep the same
// one.
pub fn singles(given: [Dependency]) -> List<Dependency> {
  Set.of(given.flat_map(each => each.to.map(field => Dependency { from: each.from, to: [field] })))
    .into_list()
}

// If each of the minimal dependencies fits in some type, then every type lists just those that fit
// in it.
pub fn list_what_fits(types: [RecordType], minimal: [Dependency]) -> Bool {
  wanted = singles(minimal)
  wanted.any(one => not types.any(each => fits(one, each)))
    or types.all(
      each => Set.of(singles(each.dependencies)) == Set.of(wanted.filter(one => fits(one, each)))
    )
}

fn fits(dependency: Dependency, record: RecordType) -> Bool {
  is_subset(dependency.from + dependency.to, record.fields)
}

// Lists every dependency that follows from the given ones, and names only one part's fields.
pub fn local_dependencies(
  fields: [Text],
  given: [Dependency],
  parts: [List<Text>],
) -> List<Dependency> {
  parts.flat_map(part => subsets(part).map(from => {
    Dependency { from, to: part.filter(field => follows(fields, given, from, [field])) }
  }))
}

// Whether `key` determines all of `part`, and has no field to spare.
pub fn is_key(fields: [Text], given: [Dependency], key: [Text], part: [Text]) -> Bool {
  is_subset(key, part)
    and follows(fields, given, key, part)
    and key.all(field => not follows(fields, given, without(key, field), part))
}

// Whenever some of the part's fields determine another, either they determine all of the part, or
// that field belongs to one of its keys.
pub fn is_third_normal_form(fields: [Text], given: [Dependency], part: [Text]) -> Bool {
  keys = subsets(part).filter(key => is_key(fields, given, key, part))
  others = part.filter(field => not keys.any(key => key.has(field)))
  subsets(part).all(from => {
    others.all(field => from.has(field) or not follows(fields, given, from, [field]))
      or follows(fields, given, from, part)
  })
}

// Returns the fields whose values repeat in a part, since less than a key determines them.
pub fn repeated(fields: [Text], given: [Dependency], part: [Text]) -> List<Text> {
  part.filter(field => subsets(without(part, field)).any(from => {
    follows(fields, given, from, [field]) and not follows(fields, given, from, part)
  }))
}

// Whether the part's keys would still determine all of its fields if it gave this one up. It can
// rely on any fact about less than one of its keys, since another part can store that.
pub fn can_give_up(fields: [Text], given: [Dependency], part: [Text], field: Str) -> Bool {
  elsewhere =
    local_dependencies(fields, given, [copy fields]).filter(each => not is_subset(part, each.to))
  kept = elsewhere + local_dependencies(fields, given, [without(part, field)])
  all_follow(fields, kept, local_dependencies(fields, given, [copy part]))
}

// Returns the row's values for these names.
pub fn values<V: Copy>(fields: [Text], row: [V], names: [Text]) -> List<V> {
  names.map(name => row[fields.find(name) else panic("no such field")])
}

pub fn breaks<V: Equal + Copy>(fields: [Text], given: Dependency, a: [V], b: [V]) -> Bool {
  values(fields, a, given.from) == values(fields, b, given.from)
    and values(fields, a, given.to) != values(fields, b, given.to)
}

pub fn obeys<V: Equal + Copy>(fields: [Text], given: [Dependency], rows: [List<V>]) -> Bool {
  given.all(each => rows.all(a => rows.all(b => not breaks(fields, each, a, b))))
}

// Pairs each row with the first that has its determining values, if the two break the dependency.
pub fn violations(fields: [Text], given: [Dependency], rows: [List<Int>]) -> List<Violation> {
  var found = List<Violation>()
  for dependency in given {
    keys = rows.map(row => values(fields, row, dependency.from))
    var pairs = List<(Size, Size)>()
    for at, row in rows {
      first = keys.find(keys[at]) else panic("it's there")
      if breaks(fields, dependency, rows[first], row) { pairs.push((first, at)) }
    }

    if not pairs.is_empty() { found.push(Violation { dependency, pairs }) }
  }

  found
}

// Lists the disputes among just the rows that have these numbers, which are in ascending order.
pub fn disputes(
  fields: [Text],
  given: [Dependency],
  rows: [List<Int>],
  numbers: [Size],
) -> List<Dispute<Int>> {
  var found = List<Dispute<Int>>()
  for dependency in given {
    for at, field in dependency.to {
      if dependency.to[..at].has(field) { continue }
      for first in numbers {
        shared = values(fields, rows[first], dependency.from)
        group = numbers.filter(row => values(fields, rows[row], dependency.from) == shared)
        candidates = candidates_in(fields, rows, group, field)
        if group[0] == first and candidates.size > 1 {
          found.push(Dispute {
            dependency: Frozen.of(dependency),
            field,
            shared: Frozen.of(shared),
            candidates,
          })
        }
      }
    }
  }

  found
}

fn candidates_in(
  fields: [Text],
  rows: [List<Int>],
  group: [Size],
  field: Text,
) -> List<Candidate<Int>> {
  var found = List<Candidate<Int>>()
  for row in group {
    value = values(fields, rows[row], [field])[0]
    holders = group.filter(other => values(fields, rows[other], [field]) == [value])
    votes = pieces(fields, holders.map(other => rows[other]), fields).size
    found.push_unique(Candidate { value, votes, rows: holders })
  }

  found.sorted_by(each => (-each.votes, each.rows[0]))
}

// Lists the disputes afresh for each step, and then looks through them for each row that's left.
pub fn sift(fields: [Text], given: [Dependency], rows: [List<Int>], trusted: [Int]) -> Sifted<Int> {
  var left: List<Size> = List.filled_by(rows.size, at => at), entries = List<SetAside>()
  for step in [Step.overruled, Step.outvoted, Step.undecided] {
    found = disputes(fields, given, rows, left)
    for row in left {
      dispute = found.first_where(each => rival(step, each, trusted, row) is not none) else continue
      entries.push(SetAside {
        row,
        step,
        dependency: dispute.dependency.value,
        field: dispute.field,
        rival: rival(step, dispute, trusted, row) else panic("it has one"),
      })
    }

    left.retain(row => not entries.any(entry => entry.row == row))
  }

  Sifted { kept: left.map(row => rows[row]), set_aside: entries.sorted_by(entry => entry.row) }
}

// Returns the row's rival, if this dispute puts it out in this step.
fn rival(step: Step, dispute: Dispute<Int>, trusted: [Int], row: Size) -> Size? {
  own = try dispute.candidates.first_where(each => each.rows.has(row))
  others = dispute.candidates.filter(each => each != own)
  match step {
    :overruled if others.any(each => each.rows.any(other => trusted.has(other))) => {
      dispute.candidates.flat_map(each => each.rows).filter(other => trusted.has(other)).min()
    }
    :outvoted if others.any(each => each.votes > own.votes) => dispute.candidates[0].rows[0]
    :overruled | :outvoted => none
    :undecided => others.flat_map(each => each.rows).min()
  }
}

// Sifts, and then makes each correction that has a clear winner and leaves no contradiction.
pub fn sift_and_correct(
  fields: [Text],
  given: [Dependency],
  rows: [List<Int>],
  trusted: [Int],
) -> Sifted<Int> {
  plain = sift(fields, given, rows, trusted)
  voters = numbers_except(rows.size, plain.set_aside.filter(entry => entry.step == :overruled))
  ties = disputes(fields, given, rows, voters)
    .filter(each => { each.candidates[0].votes == each.candidates[1].votes })

  fitting = plain.set_aside.filter(entry => {
    has_winner = match entry.step {
      :overruled => true
      :outvoted => not ties.any(tie => is_named_by(tie, entry))
      :undecided => false
    }

    has_winner and obeys(fields, given, plain.kept + [corrected_row(fields, given, rows, entry)])
  })

  drafts = fitting.map(entry => corrected_row(fields, given, rows, entry))
  chosen = fitting.filter(entry => {
    own = corrected_row(fields, given, rows, entry)
    drafts.all(other => obeys(fields, given, [own, other]))
  })

  correct(fields, given, rows, plain.set_aside, chosen)
}

fn is_named_by(dispute: Dispute<Int>, entry: SetAside) -> Bool {
  dispute.dependency.value == entry.dependency
    and dispute.field == entry.field
    and dispute.candidates.any(each => each.rows.has(entry.row))
}

// Turns the chosen entries into corrections, whatever comes of it.
pub fn correct(
  fields: [Text],
  given: [Dependency],
  rows: [List<Int>],
  entries: [SetAside],
  chosen: [SetAside],
) -> Sifted<Int> {
  var changed = copy rows
  for entry in chosen {
    changed[entry.row] = corrected_row(fields, given, rows, entry)
  }

  var corrections = List<Correction<Int>>()
  for entry in chosen {
    (row, step, dependency) = (entry.row, entry.step, Frozen.of(entry.dependency))
    for at, field in fields {
      (old_value, new_value) = (rows[row][at], changed[row][at])
      if old_value == new_value { continue }
      corrections.push(Correction {
        row,
        step,
        dependency,
        field,
        rival: entry.rival,
        old_value,
        new_value,
      })
    }
  }

  set_aside = entries.filter(entry => not chosen.has(entry))
  Sifted {
    kept: numbers_except(rows.size, set_aside).map(row => changed[row]),
    set_aside,
    corrections,
  }
}

fn corrected_row(
  fields: [Text],
  given: [Dependency],
  rows: [List<Int>],
  entry: SetAside,
) -> List<Int> {
  List.filled_by(fields.size, at => {
    is_taken = if entry.step == :overruled {
      follows(fields, given, entry.dependency.from, [fields[at]])
    } else {
      fields[at] == entry.field
    }

    rows[if is_taken { entry.rival } else { entry.row }][at]
  })
}

fn numbers_except(count: Size, entries: [SetAside]) -> List<Size> {
  numbers: List<Size> = List.filled_by(count, at => at)
  numbers.filter(row => not entries.any(entry => entry.row == row))
}

// Returns the values that the rows have for one part, without repeats.
pub fn pieces(fields: [Text], rows: [List<Int>], part: [Text]) -> List<List<Int>> {
  var found = List<List<Int>>()
  for row in rows { found.push_unique(values(fields, row, part)) }
  found
}

// Tries every row that the tables' values could make, and returns in sorted order those that have a
// piece in each table.
pub fn join(fields: [Text], tables: [Table<Int>]) -> List<List<Int>> {
  var rows: List<List<Int>> = [[]]
  for field in fields {
    holder = tables.first_where(each => each.fields.has(field)) else panic("no table has it")
    choices = pieces(holder.fields, holder.rows, [field])
    rows = rows.flat_map(row => choices.map(choice => row + choice))
  }

  rows.filter(row => tables.all(each => each.rows.has(values(fields, row, each.fields)))).sorted()
}

pub fn split_and_rejoin(fields: [Text], rows: [List<Int>], parts: [List<Text>]) -> List<List<Int>> {
  join(fields, parts.map(part => Table { fields: part, rows: pieces(fields, rows, part) }))
}

// Counts how many rows a step of a join would find. That only guides the choice of a plan.

import ./meaning { are_below, is_subset }
import ./plan { JoinStep }
import ./rows { have_fields, have_shape, project }

// The fields by which a step looks in its table. If one earlier step has them all, its table is the
// `source`, and then there's always a match unless the tables were edited.
pub data Lookup { table: Size, fields: List<Size>, source: Size? }

pub fn lookup_after(earlier: [JoinStep], table: Size, parts: [List<Size>]) -> Lookup {
  proved require table < parts.size and every step in earlier { step.is_valid(parts) }
  claim is_subset(result.fields, parts[table])
  claim if result.source is some(source) {
    source < parts.size and is_subset(result.fields, parts[source])
  }

  var fields = List<Size>()
  for field in parts[table] {
    if earlier.any(step => fills(step, [field], parts)) { fields.push(field) }
  }

  for step in earlier {
    if fills(step, fields, parts) { return Lookup { table, fields, source: step.table } }
  }

  Lookup { table, fields, source: none }
}

fn fills(step: JoinStep, fields: [Size], parts: [List<Size>]) -> Bool {
  proved require step.is_valid(parts)
  claim if result { is_subset(fields, parts[step.table]) }

  fields.all(field => step.columns.any(column => parts[step.table][column] == field))
}

// Counts matches in a join's tables. Each count takes a pass over two of them, so it's kept.
pub type MatchCounter<V: Key + Copy + Owned> {
  pub readonly parts: [List<Size>],
  tables: [[List<V>]],
  averages: Map<Lookup, F64>,
}
  claim have_shape(@tables, @parts)

pub fn MatchCounter.new(parts: [List<Size>], tables: [[List<V>]]) -> MatchCounter<V> {
  proved require have_shape(tables, parts)
  claim result.parts == parts

  MatchCounter { parts, tables, averages: Map() }
}

// Returns how many rows of the table match an average row of its source, or else of its own.
pub fn MatchCounter.matches(edit self, earlier: [JoinStep], table: Size) -> F64 {
  proved require table < @parts.size and every step in earlier { step.is_valid(@parts) }
  claim @parts == old @parts

  lookup = lookup_after(earlier, table, @parts)
  if lookup.fields.is_empty() { return F64(@tables[table].size) }
  if @averages.get(lookup) is some(average) { return average }

  source = lookup.source else table
  average = average_matches(
    @tables[table],
    columns_of(@parts[table], lookup.fields),
    @tables[source],
    columns_of(@parts[source], lookup.fields),
  )
  @averages[lookup] = average
  average
}

fn average_matches<V: Key + Copy + Owned>(
  rows: [List<V>],
  columns: [Size],
  probes: [List<V>],
  probe_columns: [Size],
) -> F64 {
  proved require have_fields(rows, columns) and have_fields(probes, probe_columns)

  if probes.is_empty() { return 0.0 }
  var counts = Map<List<V>, Int>(), total = 0.0
  for row in rows { counts.increment(project(row, columns)) }
  for probe in probes {
    total += F64(counts.get(project(probe, probe_columns)) else 0)
  }

  total / F64(probes.size)
}

fn columns_of(part: [Size], fields: [Size]) -> List<Size> {
  proved require is_subset(fields, part)
  claim are_below(result, part.size)

  fields.map(field => Size(part.find(field) else never))
}

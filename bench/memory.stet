// Makes one call on wide rows that are all in dispute, checks its answer, and prints the peak
// memory in megabytes. test/memory.sh gives the benchmark the arguments that say which.

import normalform { Dependency, Schema }
import unix { Process }

// Whether half of the fields determine the rest, and whether each has a dependency of its own.
table Shape    | has_wide_left: Bool | is_declared_apart: Bool {
  narrow_key   | false               | false
  wide_key     | true                | false
  repeated_key | true                | true
}

// Each pair of rows agrees on the first `left` fields, and differs in all the others.
fn paired_rows(count: Size, width: Size, left: Size) -> List<List<Text>> {
  List.filled_by(count, row => {
    List.filled_by(width, field => "{if field < left { row / 2 } else { row }}")
  })
}

fn list_disputes(schema: Schema, rows: [List<Text>], expected: Int) {
  disputes = schema.disputes(rows)
  if disputes.size != expected
      or disputes.any(each => each.candidates.map(one => one.votes) != [1, 1]) {
    panic("each pair is tied in each field")
  }
}

fn correct(schema: Schema, rows: [List<Text>], expected: Int) {
  sifted = schema.sift(rows, List.filled_by(rows.size / 2, at => 2 * at), correct: true)
  if sifted.kept.size != rows.size or sifted.corrections.size != expected {
    panic("each odd row is corrected in each field")
  }
}

fn size_of(text: [u8]) -> Size { Size(text.to_int() else panic("that isn't a number")) }

pub fn measure() {
  [call, shape_name, row_count, field_count] =
    Env.args() else panic("give a call, a shape and two sizes")
  shape = Shape.from_name(shape_name.utf8_lossy()) else panic("that isn't a shape")
  (count, width) = (size_of(row_count), size_of(field_count))
  fields = List.filled_by(width, at => "f{at}")
  left = if shape.has_wide_left { width / 2 } else { 1 }
  rights = fields[left..].chunks(if shape.is_declared_apart { 1 } else { width })
  schema = Schema(fields, rights.map(to => Dependency(fields[..left], to)))
  (rows, expected) = (paired_rows(count, width, left), count / 2 * (width - left))
  if call == "disputes" {
    list_disputes(schema, rows, expected)
  } else {
    correct(schema, rows, expected)
  }

  :ok(_, _, peak) = Process.resource_usage() else panic("the peak memory isn't known")
  Console.print("{peak / 1_000_000}")
}

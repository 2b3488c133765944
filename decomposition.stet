// Smaller record types that can stand in for a wide one.

part of normalform

// One of the smaller record types. Its `dependencies` are those that it can enforce by itself.
pub data RecordType { fields: List<Text>, key: List<Text>, dependencies: List<Dependency> }

// Record types that together hold all that the schema's wide record does.
pub type Decomposition {
  pub readonly schema: Schema,
  pub readonly types: List<RecordType>,
  parts: List<List<Size>>,
}

// Proposes record types in third normal form, which keep every declared dependency. Each lists its
// key's fields first.
pub fn Schema.propose(self) -> Decomposition {
  design = synthesize(@fields.size, @rules)
  @decomposition(design.parts, design.kept)
}

fn Schema.decomposition(self, parts: [List<Size>], kept: [Rule]) -> Decomposition {
  Decomposition { schema: self, types: parts.map(part => @record_type(part, kept)), parts }
}

fn Schema.record_type(self, part: [Size], kept: [Rule]) -> RecordType {
  RecordType {
    fields: @names(part),
    key: @names(key_of(@fields.size, @rules, part)),
    dependencies: @named(grouped(kept.filter(rule => rule.fits_in(part)))),
  }
}

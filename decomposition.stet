// Smaller record types that can stand in for a wide one.

part of normalform

// One of the smaller record types. Its `dependencies` are those that it's left to enforce, and name
// only its own fields.
pub data RecordType { fields: List<Text>, key: List<Text>, dependencies: List<Dependency> }

// Record types that together hold all that the schema's wide record does.
pub type Decomposition {
  pub readonly schema: Schema,
  pub readonly types: List<RecordType>,
  parts: List<List<Size>>,
  kept: List<Rule>,
}

// Proposes record types in third normal form, which keep every declared dependency. Each lists its
// key's fields first.
pub fn Schema.propose(self) -> Decomposition {
  design = synthesize(@fields.size, @rules)
  @decomposition(design.parts, design.kept)
}

// Returns the declared dependencies that no longer follow from those of the types, each with just
// the fields of its `to` that don't. Only a look across tables can enforce them. A proposal has
// none.
pub fn Decomposition.lost_dependencies(self) -> List<Dependency> {
  @schema.named(unmet(@schema.fields.size, @kept, @schema.rules))
}

fn Schema.decomposition(self, parts: [List<Size>], kept: [Rule]) -> Decomposition {
  Decomposition { schema: self, types: parts.map(part => @record_type(part, kept)), parts, kept }
}

fn Schema.record_type(self, part: [Size], kept: [Rule]) -> RecordType {
  RecordType {
    fields: @names(part),
    key: @names(key_of(@fields.size, @rules, part)),
    dependencies: @named(grouped(kept.filter(rule => rule.fits_in(part)))),
  }
}

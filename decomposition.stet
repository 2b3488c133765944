// Smaller record types that can stand in for a wide one.

part of normalform

// One of the smaller record types. Its `dependencies` are those that it's left to enforce, and name
// only its own fields.
pub data RecordType { fields: List<Text>, key: List<Text>, dependencies: List<Dependency> }

// Record types that together hold all that the schema's wide record does.
pub type Decomposition {
  pub readonly schema: Schema,
  pub readonly types: List<RecordType>,
  parts: List<List<Size>>,
  kept: List<Rule>,
}
  claim is_split(@schema.fields.size, @parts)
    and is_lossless(@schema.fields.size, @schema.rules, @parts)
  claim @types.size == @parts.size
    and every at, part in @parts { is_named(@schema.fields, part, @types[at].fields) }

// Proposes record types in third normal form, which keep every declared dependency. Each lists its
// key's fields first.
pub fn Schema.propose(self) -> Decomposition {
  claim result.schema == self

  // The types' dependencies together say just what the declared ones do.
  claim every agreed: List<Text> {
    all_permit(result.types, agreed) == permit(@dependencies, agreed)
  }

  design = synthesize(@fields.size, @rules)
  proposal = @decomposition(design.parts, design.kept)
  prove every agreed: List<Text> {
    allows(design.kept, flags(@fields, agreed)) == permit(@dependencies, agreed)
  } by {
    named_rules_agree(@fields, @rules, @dependencies, agreed)
  }

  proposal
}

// Returns the declared dependencies that no longer follow from those of the types, each with just
// the fields of its `to` that don't. Only a look across tables can enforce them. A proposal has
// none.
pub fn Decomposition.lost_dependencies(self) -> List<Dependency> {
  @schema.named(unmet(@schema.fields.size, @kept, @schema.rules))
}

fn Schema.decomposition(self, parts: [List<Size>], kept: [Rule]) -> Decomposition {
  proved require is_split(@fields.size, parts) and is_lossless(@fields.size, @rules, parts)
  claim result.schema == self and result.parts == parts
  claim every agreed: List<Text> {
    if all_fit(kept, parts) {
      all_permit(result.types, agreed) == allows(kept, flags(@fields, agreed))
    }
  }

  Decomposition { schema: self, types: parts.map(part => @record_type(part, kept)), parts, kept }
}

fn Schema.record_type(self, part: [Size], kept: [Rule]) -> RecordType {
  claim is_named(@fields, part, result.fields)
  claim every agreed: List<Text> {
    permit(result.dependencies, agreed)
      == allows(kept.filter(rule => fits(rule, part)), flags(@fields, agreed))
  }

  rules = grouped(kept.filter(rule => rule.fits_in(part)))
  dependencies = @named(rules)
  prove every agreed: List<Text> {
    permit(dependencies, agreed) == allows(rules, flags(@fields, agreed))
  } by {
    named_rules_agree(@fields, rules, dependencies, agreed)
  }

  RecordType { fields: @names(part), key: @names(key_of(@fields.size, @rules, part)), dependencies }
}

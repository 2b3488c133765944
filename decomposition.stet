// Smaller record types that can stand in for a wide one.

part of normalform

// One of the smaller record types. Its `dependencies` are those that it's left to enforce, and name
// only its own fields.
pub data RecordType { fields: List<Text>, key: List<Text>, dependencies: List<Dependency> }

// Record types that together hold all that the schema's wide record does.
pub type Decomposition {
  pub readonly schema: Schema,
  pub readonly types: List<RecordType>,
  parts: List<List<Size>>,
  kept: ProofOnly<List<Rule>>,
  // What the declared rules say that doesn't follow from the kept ones.
  lost: List<Rule>,
  // Each type's dependencies, by the columns of its own table.
  table_rules: List<List<Rule>>,
}
  claim is_split(@schema.fields.size, @parts)
    and is_lossless(@schema.fields.size, @schema.rules, @parts)
  claim are_within(@kept, @schema.fields.size) and say_the_same(@schema.fields, @kept, @types)
  claim every each in @types {
    @schema.is_key_of(each.key, each.fields) and every dependency in each.dependencies {
      are_among(dependency.from, each.fields) and are_among(dependency.to, each.fields)
    }
  }
  claim every each in @types { are_distinct(each.key) }
  claim every each in @types { @schema.has_none_to_spare(each.dependencies) }
  claim @types.size == @parts.size
    and every at, part in @parts { is_named(@schema.fields, part, @types[at].fields) }
  claim are_within(@lost, @schema.fields.size) and are_unmet(@kept, @schema.rules, @lost)
  claim @table_rules.size == @types.size
    and every at, each in @types { are_named(each.fields, @table_rules[at], each.dependencies) }

  // The types' dependencies follow from the declared ones.
  claim every agreed: List<Text> {
    if permit(@schema.dependencies, agreed) { all_permit(@types, agreed) }
  }

// Proposes record types in third normal form, which keep every declared dependency. Each lists its
// key's fields first.
pub fn Schema.propose(self) -> Decomposition {
  claim never panics
  claim result.schema == self
  claim every each in result.types { @has_third_normal_form(each.fields) }

  // The types' dependencies together say just what the declared ones do.
  claim every agreed: List<Text> {
    all_permit(result.types, agreed) == permit(@dependencies, agreed)
  }

  design = synthesize(@fields.size, @rules)
  proposal = @decomposition(design.parts, design.kept, lost: [])
  prove every agreed: List<Text> {
    allows(design.kept, flags(@fields, agreed)) == permit(@dependencies, agreed)
  } by {
    named_rules_agree(@fields, @rules, @dependencies, agreed)
  }

  prove every at, each in proposal.types { @has_third_normal_form(each.fields) } by {
    same_fields_are_normal(self, proposal.parts[at], each.fields)
  }

  proposal
}

// Returns the declared dependencies that no longer follow from those of the types, each with just
// the fields of its `to` that don't. Only a look across tables can enforce them. A proposal has
// none.
pub fn Decomposition.lost_dependencies(self) -> List<Dependency> {
  claim never panics
  claim every each in result {
    each.to.size > 0
      and any declared in @schema.dependencies { is_lost_part_of(@types, each, declared) }
  }

  claim every declared in @schema.dependencies {
    enforce(@types, declared.from, declared.to)
      or any each in result { is_lost_part_of(@types, each, declared) }
  }

  lost = @schema.named(@lost)
  prove every i, rest in @lost {
    every j, rule in @schema.rules {
      if is_rest_of(@kept, rest, rule) { is_lost_part_of(@types, lost[i], @schema.dependencies[j]) }
    }
  } by {
    rest_is_lost(self, rest, lost[i], rule, @schema.dependencies[j])
  }

  lost
}

fn Schema.decomposition(self, parts: [List<Size>], kept: [Rule], lost: [Rule]) -> Decomposition {
  proved require are_within(kept, @fields.size) and all_fit(kept, parts) and implies(@rules, kept)
  proved require are_minimal(@rules, kept)
  proved require is_split(@fields.size, parts) and is_lossless(@fields.size, @rules, parts)
  proved require are_within(lost, @fields.size) and are_unmet(kept, @rules, lost)
  claim result.schema == self and result.parts == parts and result.kept == kept
  claim say_the_same(@fields, kept, result.types)

  types = parts.map(part => @record_type(part, kept))
  prove say_the_same(@fields, kept, types)
  prove every agreed: List<Text> {
    if permit(@dependencies, agreed) { all_permit(types, agreed) }
  } by {
    named_rules_agree(@fields, @rules, @dependencies, agreed)
  }

  table_rules = types.map(each => rules_of(each.fields, each.dependencies) catch _ { never })
  Decomposition { schema: self, types, parts, kept: proof_only(kept), lost, table_rules }
}

fn Schema.record_type(self, part: [Size], kept: [Rule]) -> RecordType {
  proved require are_below(part, @fields.size)
    and has_no_repeats(part)
    and are_minimal(@rules, kept)
  claim are_distinct(result.key) and @has_none_to_spare(result.dependencies)
  claim is_named(@fields, part, result.fields) and @is_key_of(result.key, result.fields)
  claim every each in result.dependencies {
    are_among(each.from, result.fields) and are_among(each.to, result.fields)
  }

  claim every agreed: List<Text> {
    permit(result.dependencies, agreed)
      == allows(kept.filter(rule => fits(rule, part)), flags(@fields, agreed))
  }

  singles = kept.filter(rule => rule.fits_in(part))
  rules = grouped(singles)
  dependencies = @named(rules)
  prove @has_none_to_spare(dependencies) by {
    fewer_rules_are_minimal(@rules, kept, singles)
    nothing_is_spare(self, singles, rules, dependencies)
  }

  prove every agreed: List<Text> {
    permit(dependencies, agreed) == allows(rules, flags(@fields, agreed))
  }

  fields = @names(part)
  prove every rule in rules { fits(rule, part) }
  prove every at, _ in rules {
    are_among(dependencies[at].from, fields) and are_among(dependencies[at].to, fields)
  } by {
    prove every place in part { fields.has(@fields[place]) }
  }

  key = @key_names(part, proof_only(fields))
  RecordType { fields, key, dependencies }
}

// Terms for claims about what a split's types enforce and lose.

part of normalform

spec fn all_permit(types: [RecordType], agreed: [Text]) -> Bool {
  every each in types { permit(each.dependencies, agreed) }
}

// The dependency follows from those of all the types together.
spec fn enforce(types: [RecordType], from: [Text], to: [Text]) -> Bool {
  every agreed: List<Text> {
    if all_permit(types, agreed) and are_among(from, agreed) { are_among(to, agreed) }
  }
}

// Two rows can agree on just the `agreed` fields, without breaking any dependency that follows from
// the declared ones and names only this part's fields.
spec fn Schema.permits_in(self, part: [Text], agreed: [Text]) -> Bool {
  every name in part {
    if entail(@dependencies, part.filter(each => agreed.has(each)), [name]) { agreed.has(name) }
  }
}

// The types would enforce this, if each had all the dependencies that hold among its fields.
spec fn Decomposition.could_enforce(self, from: [Text], name: Text) -> Bool {
  every agreed: List<Text> {
    if are_among(from, agreed)
        and every each in @types { @schema.permits_in(each.fields, agreed) } {
      agreed.has(name)
    }
  }
}

spec fn Decomposition.enforces_all_it_could(self) -> Bool {
  every declared in @schema.dependencies {
    every name in declared.to {
      if @could_enforce(declared.from, name) { enforce(@types, declared.from, [name]) }
    }
  }
}

// `lost` is the declared dependency, with just the fields of its `to` that the types don't enforce.
spec fn is_lost_part_of(types: [RecordType], lost: Dependency, declared: Dependency) -> Bool {
  lost.from == declared.from and are_among(lost.to, declared.to) and every name in declared.to {
    lost.to.has(name) == not enforce(types, declared.from, [name])
  }
}

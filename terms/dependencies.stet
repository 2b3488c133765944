// Terms for claims about what dependencies say, and about keys and third normal form.

part of normalform

// Two rows can agree on just the `agreed` fields, without breaking one of these dependencies.
spec fn permit(dependencies: [Dependency], agreed: [Text]) -> Bool {
  every dependency in dependencies {
    if are_among(dependency.from, agreed) { are_among(dependency.to, agreed) }
  }
}

// Any two rows that obey the dependencies and agree on `from` also agree on `to`.
spec fn entail(dependencies: [Dependency], from: [Text], to: [Text]) -> Bool {
  every agreed: List<Text> {
    if permit(dependencies, agreed) and are_among(from, agreed) { are_among(to, agreed) }
  }
}

// The dependencies would say the same without this name on the right of the one at `at`.
spec fn is_spare(dependencies: [Dependency], at: Int, name: Text) -> Bool {
  every agreed: List<Text> {
    if permit_except(dependencies, at, name, agreed) { permit(dependencies, agreed) }
  }
}

spec fn permit_except(dependencies: [Dependency], at: Int, left_out: Text, agreed: [Text]) -> Bool {
  every i, dependency in dependencies {
    if are_among(dependency.from, agreed) {
      every name in dependency.to { agreed.has(name) or (i == at and name == left_out) }
    }
  }
}

// It takes every one of the fields in `from` to determine this one.
spec fn takes_all(dependencies: [Dependency], from: [Text], name: Text) -> Bool {
  every each in from {
    not entail(dependencies, from.filter(other => other != each), [name])
  }
}

// Each field on the right of one of these is needed, and takes all of the fields on its left.
spec fn Schema.has_none_to_spare(self, kept: [Dependency]) -> Bool {
  every at, each in kept {
    every name in each.to {
      takes_all(@dependencies, each.from, name) and not is_spare(kept, at, name)
    }
  }
}

// The key is among these fields and determines them all, but wouldn't without any one of its own.
spec fn Schema.is_key_of(self, key: [Text], names: [Text]) -> Bool {
  are_among(key, names) and entail(@dependencies, key, names) and every name in key {
    not entail(@dependencies, key.filter(other => other != name), names)
  }
}

spec fn Schema.is_in_key_of(self, name: Text, names: [Text]) -> Bool {
  any key: List<Text> { key.has(name) and @is_key_of(key, names) }
}

// Each of these fields is in one of their keys, or else any others that determine it determine all.
spec fn Schema.has_third_normal_form(self, names: [Text]) -> Bool {
  every name in names {
    @is_in_key_of(name, names) or every from: List<Text> {
      if are_among(from, names) and not from.has(name) and entail(@dependencies, from, [name]) {
        entail(@dependencies, from, names)
      }
    }
  }
}

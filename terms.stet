// The terms that the package's claims use, in the user's own field names. None of this is built.

part of normalform

spec fn are_among(names: [Text], others: [Text]) -> Bool {
  every name in names { others.has(name) }
}

spec fn are_distinct(names: [Text]) -> Bool {
  every j in 0..names.size {
    every i in 0..j { names[i] != names[j] }
  }
}

// Two rows can agree on just the `agreed` fields, without breaking one of these dependencies.
spec fn permit(dependencies: [Dependency], agreed: [Text]) -> Bool {
  every dependency in dependencies {
    if are_among(dependency.from, agreed) { are_among(dependency.to, agreed) }
  }
}

// Any two rows that obey the dependencies and agree on `from` also agree on `to`.
spec fn entail(dependencies: [Dependency], from: [Text], to: [Text]) -> Bool {
  every agreed: List<Text> {
    if permit(dependencies, agreed) and are_among(from, agreed) { are_among(to, agreed) }
  }
}

spec fn all_permit(types: [RecordType], agreed: [Text]) -> Bool {
  every each in types { permit(each.dependencies, agreed) }
}

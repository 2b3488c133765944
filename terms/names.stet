// Terms for claims about lists of field names, and the mistakes in them.

part of normalform

spec fn are_among(names: [Text], others: [Text]) -> Bool {
  every name in names { others.has(name) }
}

spec fn are_distinct(names: [Text]) -> Bool {
  every j in 0..names.size {
    every i in 0..j { names[i] != names[j] }
  }
}

spec fn is_repeated(name: Text, names: [Text]) -> Bool {
  any j, later in names { later == name and names[..j].has(name) }
}

// The problem names one of `names` that isn't a field.
spec fn FieldError.is_unknown_in(self, names: [Text], fields: [Text]) -> Bool {
  self is :unknown(name) and names.has(name) and not fields.has(name)
}

spec fn FieldError.is_true_of_schema(self, fields: [Text], dependencies: [Dependency]) -> Bool {
  match self {
    :no_fields => fields.is_empty()
    :repeated(name) => is_repeated(name, fields)
    :unknown(_) => any each in dependencies {
      @is_unknown_in(each.from, fields) or @is_unknown_in(each.to, fields)
    }
    :left_out(_) => false
  }
}

spec fn FieldError.is_true_of_parts(self, fields: [Text], parts: [List<Text>]) -> Bool {
  match self {
    :no_fields => false
    :repeated(name) => any part in parts { is_repeated(name, part) }
    :unknown(_) => any part in parts { @is_unknown_in(part, fields) }
    :left_out(name) => fields.has(name) and every part in parts { not part.has(name) }
  }
}

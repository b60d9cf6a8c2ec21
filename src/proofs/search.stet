// Terms for showing that a plan misses no fit, though it doesn't search with every scale.
part of search

// Whether the field has this form, or has one of the twins in place of the form's mapping.
spec fn has_form(field: Field, form: Form, twins: [Mapping]) -> Bool {
  field.encoding == form.encoding and (field.mapping == form.mapping or twins.has(field.mapping))
}

// Whether each twin stores the same integers as the mapping does, for these samples.
spec fn are_twins(mapping: Mapping, twins: [Mapping], samples: [Sample]) -> Bool {
  every twin in twins {
    every sample in samples {
      every stored: i128 {
        twin.shows(stored, sample.value) == mapping.shows(stored, sample.value)
      }
    }
  }
}

// Finds every interpretation that reproduces one setting's known values.
import ./encodings
import ./interpretations { Family, Field, Sample, are_filled, lists, reproduces }
import ./mappings { Form, Mapping }
import ./matching { find_offsets, has_every_fit, possible_starts }
import ./menus { Menu }
import ./numbers { Scale }
import ./offsets { Offsets }

pub fn find_fits(samples: [Sample], scales: [Scale], menu: Menu? = none) -> List<Family> {
  require not samples.is_empty(), not scales.is_empty()
  claim every field: Field { lists(result, field) == field.fits(samples, scales, menu) }
  claim are_filled(result)

  // Zeros match blank space, so they narrow the search least.
  ordered = samples.sorted_by(sample => sample.is_zero())

  // If the value never changed, comparing the files would take long and rule out little.
  has_changed = ordered.any(sample => sample.value != ordered[0].value)
  starts = if has_changed { possible_starts(ordered) } else { Offsets.below(ordered[0].bytes.size) }

  if menu is some(allowed) { return find_forms(ordered, starts, allowed.forms(scales)) }

  var families = List<Family>()
  if ordered[0].is_zero() {
    // Then they all are, and 0 is stored in the same way at every scale.
    prove every sample in ordered { sample.is_zero() }
    add_fits(edit families, ordered, starts, scales)
  } else {
    for at in 0..scales.size { add_fits(edit families, ordered, starts, scales[at..=at]) }
  }

  families
}

// Returns the fits that have one of these forms, with a family for each.
fn find_forms(samples: [Sample], starts: Offsets, forms: [Form]) -> List<Family> {
  require not samples.is_empty()
  proved require has_every_fit(starts, samples)
  claim every field: Field {
    lists(result, field) == (forms.has(field.form()) and field.reproduces_all(samples))
  }

  claim are_filled(result)

  var families = List<Family>()
  for done, Form { encoding, mapping } in forms {
    invariant every field: Field {
      lists(families, field) == (forms[..done].has(field.form()) and field.reproduces_all(samples))
    }

    offsets = find_offsets(samples, starts, encoding, mapping)
    if not offsets.is_empty() {
      families.push(Family { encoding, mappings: [mapping], offsets })
    }
  }

  families
}

// Adds the fits that have one of these scales, though it only searches with the first.
fn add_fits(edit families: List<Family>, samples: [Sample], starts: Offsets, scales: [Scale]) {
  require not samples.is_empty(), not scales.is_empty()
  proved require has_every_fit(starts, samples)
  proved require scales.size == 1 or every sample in samples { sample.is_zero() }
  claim every field: Field {
    lists(families, field) == (lists(old families, field) or field.fits(samples, scales, none))
  }

  claim if are_filled(old families) { are_filled(families) }

  mappings = scales.map(scale => Mapping.scaled(scale))

  // The scale makes no difference to which offsets fit.
  prove every field: Field {
    every sample in samples {
      if field.mapping is :scaled(scale) and scales.has(scale) {
        reproduces(sample, field.offset, field.encoding, field.mapping)
          == reproduces(sample, field.offset, field.encoding, mappings[0])
      }
    }
  }

  // Most scales fail on some value, which is quicker to see than to search the files.
  if samples.any(sample => mappings[0].stored_for(sample.value) is none) { return }

  for done, encoding in encodings.all {
    invariant every field: Field {
      lists(families, field)
        == (lists(old families, field)
          or encodings.all[..done].has(field.encoding) and field.fits(samples, scales, none))
    }

    offsets = find_offsets(samples, starts, encoding, mappings[0])
    if not offsets.is_empty() { families.push(Family { encoding, mappings, offsets }) }
  }
}

// However the examples are ordered, having more of them never adds an interpretation.
pub proof fn nothing_comes_back(
  fewer: [Sample],
  more: [Sample],
  scales: [Scale],
  menu: Menu?,
  field: Field,
) {
  require not fewer.is_empty(), not scales.is_empty(), every sample in fewer { more.has(sample) }
  claim if find_fits(fewer, scales, menu) returns before {
    if lists(find_fits(more, scales, menu), field) { lists(before, field) }
  }
}

// Given samples that nothing fits, returns the position of the one that rules out the last fit.
pub fn find_dead_end(samples: [Sample], scales: [Scale], menu: Menu? = none) -> Size {
  menu_forms = menu?.forms(scales)

  // A binary search will do, since a later sample never brings a fit back.
  positions = List.filled_by(samples.size - 1, at => at)
  positions.partition_point(at => {
    so_far = samples[..=at]
    has_fit(so_far, menu_forms else scaled_forms(so_far, scales))
  })
}

// Returns enough forms to show whether anything fits. 0 is stored in the same way at every scale.
fn scaled_forms(samples: [Sample], scales: [Scale]) -> List<Form> {
  needed = if samples.all(sample => sample.is_zero()) { scales[..1] } else { scales }
  needed.flat_map(scale => encodings.all.map(encoding => Form {
    encoding,
    mapping: :scaled(scale),
  }))
}

const piece_size = 16_384

// A few samples may have millions of fits, so this takes a piece of the files at a time, and stops
// at the first that has one.
fn has_fit(samples: [Sample], forms: [Form]) -> Bool {
  ordered = samples.sorted_by(sample => sample.is_zero())
  shortest = samples.map(sample => sample.bytes.size).min() else panic("there's a sample")
  for from in 0..shortest by piece_size {
    // Each piece runs on into the next, so that every field lies whole in one.
    pieces = ordered.map(sample => Sample {
      bytes: sample.bytes[from..].first_items(piece_size + encodings.max_size - 1),
      value: sample.value,
    })

    starts = possible_starts(pieces)
    if starts.is_empty() { continue }
    for Form { encoding, mapping } in forms {
      if not find_offsets(pieces, starts, encoding, mapping).is_empty() { return true }
    }
  }

  false
}

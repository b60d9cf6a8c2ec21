// Finds every interpretation that reproduces one setting's known values, or the example that left
// none. Both make a `Plan`, and call `find_family` on each of its forms.
part proofs/search

import ./encodings
import ./interpretations { Family, Field, Sample, are_filled, lists }
import ./mappings { Form, Mapping }
import ./matching { find_offsets, has_every_fit, possible_starts }
import ./menus { Menu }
import ./numbers { Scale }
import ./offsets { Offsets }

pub fn find_fits(samples: [Sample], scales: [Scale], menu: Menu? = none) -> List<Family> {
  require not samples.is_empty(), not scales.is_empty()
  claim every field: Field { lists(result, field) == field.fits(samples, scales, menu) }
  claim are_filled(result)

  plan = Plan(samples, scales, menu?.forms(scales))

  // If the value never changed, comparing the files would take long and rule out little.
  first = samples[0]
  has_changed = samples.any(sample => sample.value != first.value)
  starts = if has_changed { possible_starts(plan.samples) } else { Offsets.below(first.bytes.size) }

  var families = List<Family>()
  for done, form in plan.forms {
    invariant every field: Field {
      lists(families, field)
        == (field.reproduces_all(plan.samples)
          and any earlier in plan.forms[..done] { has_form(field, earlier, plan.twins) })
    }

    if find_family(form, plan.twins, plan.samples, starts) is some(family) { families.push(family) }
  }

  families
}

// However the examples are named or ordered, having more of them never adds an interpretation.
pub proof fn nothing_comes_back(
  fewer: [Sample],
  more: [Sample],
  scales: [Scale],
  menu: Menu?,
  field: Field,
) {
  require not fewer.is_empty(), not scales.is_empty()
  require every sample in fewer {
    any other in more { other.bytes == sample.bytes and other.value == sample.value }
  }

  claim if find_fits(fewer, scales, menu) returns before {
    if lists(find_fits(more, scales, menu), field) { lists(before, field) }
  }
}

// Given samples that nothing fits, returns the position of the one that rules out the last fit.
pub fn find_dead_end(samples: [Sample], scales: [Scale], menu: Menu? = none) -> Size {
  menu_forms = menu?.forms(scales)

  // A binary search will do, since a later sample never brings a fit back.
  positions = List.filled_by(samples.size - 1, at => at)
  positions.partition_point(at => Plan(samples[..=at], scales, copy menu_forms).has_fit())
}

// What to search, and for what.
data Plan {
  samples: List<Sample>,
  forms: List<Form>,
  twins: List<Mapping> = [],  // These fit wherever a form's own mapping does, so need no search.
}

// The caller works out a menu's forms, since that's slow for a long menu.
fn Plan.new(samples: [Sample], scales: [Scale], take menu_forms: List<Form>?) -> Plan {
  claim every form in result.forms { are_twins(form.mapping, result.twins, result.samples) }

  // Of the fields that reproduce the samples, it covers just those that are to be tried.
  claim every field: Field {
    if field.reproduces_all(samples) {
      (any form in result.forms { has_form(field, form, result.twins) }) == match old menu_forms {
        some(forms) => forms.has(field.form())
        none => field.is_tried(scales, none)
      }
    }
  }

  // Zeros go last. They match blank space, so they narrow the search least.
  ordered = samples.sorted_by(sample => sample.is_zero())
  if take menu_forms is some(forms) { return Plan { samples: ordered, forms } }

  // 0 is stored in the same way at every scale, so then the first scale does for all.
  scalings = scales.map(scale => Mapping.scaled(scale))
  if samples.all(sample => sample.is_zero()) {
    return Plan { samples: ordered, forms: forms_with(scalings[0]), twins: scalings[1..] }
  }

  // Most scales fail on some value, which is quicker to see than to search the files.
  exact = scalings.filter(mapping => has_integers_for(mapping, samples))
  forms = exact.flat_map(mapping => forms_with(mapping))
  prove every field: Field {
    if field.fits(samples, scales, none) {
      exact.has(field.mapping)
        and forms_with(field.mapping).has(field.form())
        and forms.has(field.form())
    }
  }

  Plan { samples: ordered, forms }
}

fn has_integers_for(mapping: Mapping, samples: [Sample]) -> Bool {
  claim every field: Field {
    if field.mapping == mapping and field.reproduces_all(samples) { result }
  }

  samples.all(sample => mapping.stored_for(sample.value) is not none)
}

fn forms_with(mapping: Mapping) -> List<Form> {
  claim every form: Form {
    result.has(form) == (form.mapping == mapping and encodings.all.has(form.encoding))
  }

  encodings.all.map(encoding => Form { encoding, mapping })
}

// Returns the fits that have this form or a twin of it, if there are any. It's inline for speed.
inline fn find_family(form: Form, twins: [Mapping], samples: [Sample], starts: Offsets) -> Family? {
  require not samples.is_empty()
  proved require has_every_fit(starts, samples)
  claim if result is some(family) { are_filled([family]) }
  claim if are_twins(form.mapping, twins, samples) {
    every field: Field {
      (result is some(family) and family.has(field))
        == (has_form(field, form, twins) and field.reproduces_all(samples))
    }
  }

  offsets = find_offsets(samples, starts, form.encoding, form.mapping)
  if offsets.is_empty() { return none }
  Family { encoding: form.encoding, mappings: [form.mapping] + twins, offsets }
}

const piece_size = 16_384

// A few samples may have millions of fits, so this takes a piece of the files at a time, and stops
// at the first that has one.
fn Plan.has_fit(self) -> Bool {
  shortest = @samples.map(sample => sample.bytes.size).min() else panic("there's a sample")
  for from in 0..shortest by piece_size {
    // Each piece runs on into the next, so that every field lies whole in one.
    pieces = @samples.map(sample => Sample {
      ..sample,
      bytes: sample.bytes[from..].first_items(piece_size + encodings.max_size - 1),
    })

    starts = possible_starts(pieces)
    if starts.is_empty() { continue }
    if @forms.any(form => find_family(form, @twins, pieces, starts) is not none) { return true }
  }

  false
}

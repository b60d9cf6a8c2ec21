// Finds every interpretation that reproduces one setting's known values.
part proofs/search

import ./encodings { Encoding }
import ./mappings { Form, Mapping, Reading }
import ./menus { Menu }
import ./numbers { Scale }
import ./offsets { Offsets }

// A saved file, and the value that the setting had in it.
pub data Sample { bytes: [u8], value: Reading }

fn Sample.is_zero(self) -> Bool { @value.number?.billionths == 0 }

// One interpretation of a setting.
pub data Field { offset: Size, encoding: Encoding, mapping: Mapping }

pub spec fn Field.overlaps(self, other: Field) -> Bool {
  @offset < other.offset + other.encoding.size and other.offset < @offset + @encoding.size
}

pub fn Field.shares_byte_with(self, other: Field) -> Bool {
  claim result == @overlaps(other)

  max(@offset, other.offset) < min(@offset + @encoding.size, other.offset + other.encoding.size)
}

// Whether the file has a number at this offset that stands for the value on the screen.
pub spec fn reproduces(sample: Sample, offset: Int, encoding: Encoding, mapping: Mapping) -> Bool {
  0 <= offset
    and offset + encoding.size <= sample.bytes.size
    and means(sample.bytes[offset..offset + encoding.size], encoding, mapping, sample.value)
}

spec fn means(bytes: [u8], encoding: Encoding, mapping: Mapping, value: Reading) -> Bool {
  any stored: i128 {
    encoding.stores(bytes, stored) and mapping.shows(stored, value)
  }
}

pub spec fn Field.is_tried(self, scales: [Scale], menu: Menu?) -> Bool {
  match menu {
    some(allowed) => allowed.admits(@form(), scales)
    none => encodings.all.has(@encoding) and @mapping is :scaled(scale) and scales.has(scale)
  }
}

spec fn Field.form(self) -> Form { Form { encoding: @encoding, mapping: @mapping } }

// Whether this is one of the interpretations that are tried, and no sample contradicts it.
pub spec fn Field.fits(self, samples: [Sample], scales: [Scale], menu: Menu?) -> Bool {
  @is_tried(scales, menu) and @reproduces_all(samples)
}

spec fn Field.reproduces_all(self, samples: [Sample]) -> Bool {
  every sample in samples { reproduces(sample, @offset, @encoding, @mapping) }
}

// The interpretations that have this encoding, any of these mappings and any of these offsets.
// There's more than one mapping only if the setting has no menu, and has always been 0.
pub data Family { encoding: Encoding, mappings: List<Mapping>, offsets: Offsets }

pub spec fn Family.has(self, field: Field) -> Bool {
  field.encoding == @encoding and @mappings.has(field.mapping) and @offsets.has(field.offset)
}

pub spec fn lists(families: [Family], field: Field) -> Bool {
  any family in families { family.has(field) }
}

pub spec fn is_shortest(field: Field, families: [Family]) -> Bool {
  lists(families, field) and every other: Field {
    if lists(families, other) { field.encoding.size <= other.encoding.size }
  }
}

// Whether every family has an interpretation.
pub spec fn are_filled(families: [Family]) -> Bool {
  every family in families {
    not family.mappings.is_empty() and not family.offsets.is_empty()
  }
}

pub proof fn lists_something(families: [Family]) {
  require are_filled(families)
  claim families.is_empty() or any field: Field { lists(families, field) }

  if families.first() is some(family) {
    offset = family.offsets.spans[0].from
    prove lists(families, Field { offset, encoding: family.encoding, mapping: family.mappings[0] })
  }
}

pub fn Family.count(self) -> Int { @mappings.size * @offsets.count() }

pub fn count(families: [Family]) -> Int {
  claim result == exact_count(families)

  families.sum(family => family.count())
}

// The same, in arithmetic that can't overflow.
pub spec fn exact_count(families: [Family]) -> Int { families.sum(family => family.exact_count()) }

spec fn Family.exact_count(self) -> Int {
  @mappings.size * @offsets.spans.sum(span => span.to - span.from)
}

pub fn list_fields(families: [Family]) -> List<Field> {
  claim every field: Field { result.has(field) == lists(families, field) }
  claim result.size == exact_count(families)

  var fields = List<Field>()
  for family in families { fields.append(family.list_fields()) }
  fields
}

fn Family.list_fields(self) -> List<Field> {
  claim every field: Field { result.has(field) == @has(field) }
  claim result.size == @exact_count()

  var fields = List<Field>()
  for span in @offsets.spans {
    spec before = fields
    for offset in span.from..span.to {
      invariant every field: Field {
        fields.has(field)
          == (before.has(field) or @has(field) and span.from <= field.offset < offset)
      }

      invariant fields.size == before.size + @mappings.size * (offset - span.from)

      fields.append(@mappings.map(mapping => Field { offset, encoding: @encoding, mapping }))
    }
  }

  fields
}

// Returns the one interpretation, or none if there are more or fewer.
pub fn only_field(families: [Family]) -> Field? {
  claim if result is not none { exact_count(families) == 1 }
  claim if are_filled(families) and exact_count(families) == 1 { result is not none }
  claim if result is some(only) {
    every field: Field { lists(families, field) == (field == only) }
  }

  [family] = families else return none
  [mapping] = family.mappings else return none
  [span] = family.offsets.spans else return none
  if span.to - span.from > 1 { return none }
  Field { offset: span.from, encoding: family.encoding, mapping }
}

pub fn find_fits(samples: [Sample], scales: [Scale], menu: Menu? = none) -> List<Family> {
  require not samples.is_empty(), not scales.is_empty()
  claim every field: Field { lists(result, field) == field.fits(samples, scales, menu) }
  claim are_filled(result)

  // Zeros match blank space, so they narrow the search least.
  ordered = samples.sorted_by(sample => sample.is_zero())

  // If the value never changed, comparing the files would take long and rule out little.
  has_changed = ordered.any(sample => sample.value != ordered[0].value)
  starts = if has_changed { likely_starts(ordered) } else { Offsets.below(ordered[0].bytes.size) }

  if menu is some(allowed) { return find_forms(ordered, starts, allowed.forms(scales)) }

  var families = List<Family>()
  if ordered[0].is_zero() {
    // Then they all are, and 0 is stored in the same way at every scale.
    prove every sample in ordered { sample.is_zero() }
    add_fits(edit families, ordered, starts, scales)
  } else {
    for at in 0..scales.size { add_fits(edit families, ordered, starts, scales[at..=at]) }
  }

  families
}

// Returns the fits that have one of these forms, with a family for each.
fn find_forms(samples: [Sample], starts: Offsets, forms: [Form]) -> List<Family> {
  require not samples.is_empty()
  proved require has_every_fit(starts, samples)
  claim every field: Field {
    lists(result, field) == (forms.has(field.form()) and field.reproduces_all(samples))
  }

  claim are_filled(result)

  var families = List<Family>()
  for done, Form { encoding, mapping } in forms {
    invariant every field: Field {
      lists(families, field) == (forms[..done].has(field.form()) and field.reproduces_all(samples))
    }

    offsets = find_offsets(samples, starts, encoding, mapping)
    if not offsets.is_empty() {
      families.push(Family { encoding, mappings: [mapping], offsets })
    }
  }

  families
}

// Adds the fits that have one of these scales, though it only searches with the first.
fn add_fits(edit families: List<Family>, samples: [Sample], starts: Offsets, scales: [Scale]) {
  require not samples.is_empty(), not scales.is_empty()
  proved require has_every_fit(starts, samples)
  proved require scales.size == 1 or every sample in samples { sample.is_zero() }
  claim every field: Field {
    lists(families, field) == (lists(old families, field) or field.fits(samples, scales, none))
  }

  claim if are_filled(old families) { are_filled(families) }

  mappings = scales.map(scale => Mapping.scaled(scale))

  // The scale makes no difference to which offsets fit.
  prove every field: Field {
    every sample in samples {
      if field.mapping is :scaled(scale) and scales.has(scale) {
        reproduces(sample, field.offset, field.encoding, field.mapping)
          == reproduces(sample, field.offset, field.encoding, mappings[0])
      }
    }
  }

  // Most scales fail on some value, which is quicker to see than to search the files.
  if samples.any(sample => mappings[0].stored_for(sample.value) is none) { return }

  for done, encoding in encodings.all {
    invariant every field: Field {
      lists(families, field)
        == (lists(old families, field)
          or encodings.all[..done].has(field.encoding) and field.fits(samples, scales, none))
    }

    offsets = find_offsets(samples, starts, encoding, mappings[0])
    if not offsets.is_empty() { families.push(Family { encoding, mappings, offsets }) }
  }
}

// However the examples are ordered, having more of them never adds an interpretation.
pub proof fn nothing_comes_back(
  fewer: [Sample],
  more: [Sample],
  scales: [Scale],
  menu: Menu?,
  field: Field,
) {
  require not fewer.is_empty(), not scales.is_empty(), every sample in fewer { more.has(sample) }
  claim if find_fits(fewer, scales, menu) returns before {
    if lists(find_fits(more, scales, menu), field) { lists(before, field) }
  }
}

// Given samples that nothing fits, returns the position of the one that rules out the last fit.
pub fn find_dead_end(samples: [Sample], scales: [Scale], menu: Menu? = none) -> Size {
  menu_forms = menu?.forms(scales)

  // A binary search will do, since a later sample never brings a fit back.
  positions = List.filled_by(samples.size - 1, at => at)
  positions.partition_point(at => {
    so_far = samples[..=at]
    has_fit(so_far, menu_forms else scaled_forms(so_far, scales))
  })
}

// Returns enough forms to show whether anything fits. 0 is stored in the same way at every scale.
fn scaled_forms(samples: [Sample], scales: [Scale]) -> List<Form> {
  needed = if samples.all(sample => sample.is_zero()) { scales[..1] } else { scales }
  needed.flat_map(scale => encodings.all.map(encoding => Form {
    encoding,
    mapping: :scaled(scale),
  }))
}

const piece_size = 16_384

// A few samples may have millions of fits, so this takes a piece of the files at a time, and stops
// at the first that has one.
fn has_fit(samples: [Sample], forms: [Form]) -> Bool {
  ordered = samples.sorted_by(sample => sample.is_zero())
  shortest = samples.map(sample => sample.bytes.size).min() else panic("there's a sample")
  for from in 0..shortest by piece_size {
    // Each piece runs on into the next, so that every field lies whole in one.
    pieces = ordered.map(sample => Sample {
      bytes: sample.bytes[from..].first_items(piece_size + encodings.max_size - 1),
      value: sample.value,
    })

    starts = likely_starts(pieces)
    if starts.is_empty() { continue }
    for Form { encoding, mapping } in forms {
      if not find_offsets(pieces, starts, encoding, mapping).is_empty() { return true }
    }
  }

  false
}

spec fn has_every_fit(starts: Offsets, samples: [Sample]) -> Bool {
  every field: Field {
    if field.reproduces_all(samples) { starts.has(field.offset) }
  }
}

// Going on to another span takes about as long as looking through this many bytes for a rare one.
const span_cost = 256

// Returns the offsets that are worth searching. A field's bytes are the same whenever its value is,
// and if the value has changed, so has one of them.
fn likely_starts(samples: [Sample]) -> Offsets {
  require not samples.is_empty()
  claim has_every_fit(result, samples)

  first = samples[0]
  prove every field: Field {
    every a in samples {
      every b in samples {
        if field.reproduces_all(samples) { field.follows_value(a, b) }
      }
    }
  } by {
    bytes_follow_value(field, a, b)
  }

  changed = samples.first_where(sample => sample.value.differs_from(first.value))
  everywhere = Offsets.below(first.bytes.size)
  var following = match changed {
    some(other) => everywhere.comparing(first.bytes, other.bytes, are_same: false)
    none => everywhere
  }

  for sample in samples[1..] {
    invariant every field: Field {
      if field.reproduces_all(samples) {
        any at in field.offset..field.offset + field.encoding.size { following.has(at) }
      }
    }

    if sample.value == first.value {
      following = following.comparing(first.bytes, sample.bytes, are_same: true)
    } else if changed is some(other) and sample.value == other.value {
      following = following.comparing(other.bytes, sample.bytes, are_same: true)
    }
  }

  starts = following.starts_covering(encodings.max_size)
  if (starts.spans.size - 1) * span_cost > first.bytes.size { everywhere } else { starts }
}

// Returns the offsets at which this encoding and scale give every sample's value.
fn find_offsets(
  samples: [Sample],
  starts: Offsets,
  encoding: Encoding,
  mapping: Mapping,
) -> Offsets {
  require not samples.is_empty()
  proved require has_every_fit(starts, samples)
  claim every offset: Int {
    result.has(offset) == every sample in samples { reproduces(sample, offset, encoding, mapping) }
  }

  var offsets = starts
  for done, sample in samples {
    invariant every offset: Int {
      offsets.has(offset)
        == (starts.has(offset)
          and every earlier in samples[..done] { reproduces(earlier, offset, encoding, mapping) })
    }

    pattern = bytes_for(sample.value, encoding, mapping) else return Offsets.empty()
    offsets = keep_matches(offsets, sample.bytes, pattern[..encoding.size])
    if offsets.is_empty() { break }
  }

  offsets
}

// Returns the bytes that are stored when the screen shows `value`, or none if it can't be shown.
pub fn bytes_for(value: Reading, encoding: Encoding, mapping: Mapping) -> encodings.Pattern? {
  claim every bytes: List<u8> {
    means(bytes, encoding, mapping, value)
      == (result is some(pattern) and pattern[..encoding.size] == bytes)
  }

  encoding.encode(try mapping.stored_for(value))
}

// Bytes that fill unused space, or pad a short number.
fn is_filler(byte: u8) -> Bool { byte is 0 | 0xff | ' ' | '0' }

// Returns those of the offsets at which `bytes` has `pattern`.
fn keep_matches(offsets: Offsets, bytes: [u8], pattern: [u8]) -> Offsets {
  require not pattern.is_empty()
  claim every offset: Int {
    result.has(offset) == (offsets.has(offset) and has_at(bytes, offset, pattern))
  }

  if bytes.size < pattern.size { return Offsets.empty() }

  // The first pass may cover the whole file, so it looks for a byte that's likely to be rare.
  rare = pattern.find_where(byte => not is_filler(byte)) else 0
  var kept = offsets.holding(bytes[rare..], pattern[rare])
  for at, byte in pattern {
    invariant every offset: Int {
      kept.has(offset)
        == (offsets.has(offset)
          and bytes.get(offset + rare) == pattern[rare]
          and every k in 0..at { bytes.get(offset + k) == pattern[k] })
    }

    if at != rare { kept = kept.holding(bytes[at..], byte) }
  }

  kept
}

spec fn has_at(bytes: [u8], offset: Int, pattern: [u8]) -> Bool {
  every k in 0..pattern.size { bytes.get(offset + k) == pattern[k] }
}

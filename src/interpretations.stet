// An interpretation is one way in which a setting could be stored. This says what it is for one to
// fit an example, and keeps and counts them in families, since a setting can have millions.
import ./encodings { Encoding }
import ./mappings { Form, Mapping, Reading }
import ./menus { Menu }
import ./numbers { Scale }
import ./offsets { Offsets }

// A saved file, and the value that the setting had in it. The name is only for the report.
pub data Sample { bytes: [u8], value: Reading, name: Str = "" }

pub fn Sample.is_zero(self) -> Bool { @value.number?.billionths == 0 }

// One interpretation of a setting.
pub data Field { offset: Size, encoding: Encoding, mapping: Mapping }

pub spec fn Field.overlaps(self, other: Field) -> Bool {
  @offset < other.offset + other.encoding.size and other.offset < @offset + @encoding.size
}

pub fn Field.shares_byte_with(self, other: Field) -> Bool {
  claim result == @overlaps(other)

  max(@offset, other.offset) < min(@offset + @encoding.size, other.offset + other.encoding.size)
}

// Whether the file has a number at this offset that stands for the value on the screen.
pub spec fn reproduces(sample: Sample, offset: Int, encoding: Encoding, mapping: Mapping) -> Bool {
  0 <= offset
    and offset + encoding.size <= sample.bytes.size
    and means(sample.bytes[offset..offset + encoding.size], encoding, mapping, sample.value)
}

pub spec fn means(bytes: [u8], encoding: Encoding, mapping: Mapping, value: Reading) -> Bool {
  any stored: i128 {
    encoding.stores(bytes, stored) and mapping.shows(stored, value)
  }
}

pub spec fn Field.is_tried(self, scales: [Scale], menu: Menu?) -> Bool {
  match menu {
    some(allowed) => allowed.admits(@form(), scales)
    none => encodings.all.has(@encoding) and @mapping is :scaled(scale) and scales.has(scale)
  }
}

pub spec fn Field.form(self) -> Form { Form { encoding: @encoding, mapping: @mapping } }

// Whether this is one of the interpretations that are tried, and no sample contradicts it.
pub spec fn Field.fits(self, samples: [Sample], scales: [Scale], menu: Menu?) -> Bool {
  @is_tried(scales, menu) and @reproduces_all(samples)
}

pub spec fn Field.reproduces_all(self, samples: [Sample]) -> Bool {
  every sample in samples { reproduces(sample, @offset, @encoding, @mapping) }
}

// The interpretations that have this encoding, any of these mappings and any of these offsets.
// There's more than one mapping only if the setting has no menu, and has always been 0.
pub data Family { encoding: Encoding, mappings: List<Mapping>, offsets: Offsets }

pub spec fn Family.has(self, field: Field) -> Bool {
  field.encoding == @encoding and @mappings.has(field.mapping) and @offsets.has(field.offset)
}

pub spec fn lists(families: [Family], field: Field) -> Bool {
  any family in families { family.has(field) }
}

pub spec fn is_shortest(field: Field, families: [Family]) -> Bool {
  lists(families, field) and every other: Field {
    if lists(families, other) { field.encoding.size <= other.encoding.size }
  }
}

// Whether every family has an interpretation.
pub spec fn are_filled(families: [Family]) -> Bool {
  every family in families {
    not family.mappings.is_empty() and not family.offsets.is_empty()
  }
}

pub proof fn lists_something(families: [Family]) {
  require are_filled(families)
  claim families.is_empty() or any field: Field { lists(families, field) }

  if families.first() is some(family) {
    offset = family.offsets.spans[0].from
    prove lists(families, Field { offset, encoding: family.encoding, mapping: family.mappings[0] })
  }
}

pub fn Family.count(self) -> Int { @mappings.size * @offsets.count() }

pub fn count(families: [Family]) -> Int {
  claim result == exact_count(families)

  families.sum(family => family.count())
}

// The same, in arithmetic that can't overflow.
pub spec fn exact_count(families: [Family]) -> Int { families.sum(family => family.exact_count()) }

spec fn Family.exact_count(self) -> Int {
  @mappings.size * @offsets.spans.sum(span => span.to - span.from)
}

pub fn list_fields(families: [Family]) -> List<Field> {
  claim every field: Field { result.has(field) == lists(families, field) }
  claim result.size == exact_count(families)

  var fields = List<Field>()
  for family in families { fields.append(family.list_fields()) }
  fields
}

fn Family.list_fields(self) -> List<Field> {
  claim every field: Field { result.has(field) == @has(field) }
  claim result.size == @exact_count()

  var fields = List<Field>()
  for span in @offsets.spans {
    spec before = fields
    for offset in span.from..span.to {
      invariant every field: Field {
        fields.has(field)
          == (before.has(field) or @has(field) and span.from <= field.offset < offset)
      }

      invariant fields.size == before.size + @mappings.size * (offset - span.from)

      fields.append(@mappings.map(mapping => Field { offset, encoding: @encoding, mapping }))
    }
  }

  fields
}

// Returns the one interpretation, or none if there are more or fewer.
pub fn only_field(families: [Family]) -> Field? {
  claim if result is not none { exact_count(families) == 1 }
  claim if are_filled(families) and exact_count(families) == 1 { result is not none }
  claim if result is some(only) {
    every field: Field { lists(families, field) == (field == only) }
  }

  [family] = families else return none
  [mapping] = family.mappings else return none
  [span] = family.offsets.spans else return none
  if span.to - span.from > 1 { return none }
  Field { offset: span.from, encoding: family.encoding, mapping }
}

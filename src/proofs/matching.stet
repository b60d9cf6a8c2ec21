// Shows that a field's bytes change just when its value does.
part of matching

spec fn is_unchanged(field: Field, a: Sample, b: Sample) -> Bool {
  every at in field.offset..field.offset + field.encoding.size {
    a.bytes.get(at) == b.bytes.get(at)
  }
}

spec fn follows_value(field: Field, a: Sample, b: Sample) -> Bool {
  if is_unchanged(field, a, b) { not b.value.differs_from(a.value) } else { a.value != b.value }
}

proof fn bytes_follow_value(field: Field, a: Sample, b: Sample) {
  require reproduces(a, field.offset, field.encoding, field.mapping)
  require reproduces(b, field.offset, field.encoding, field.mapping)
  claim follows_value(field, a, b)

  end = field.offset + field.encoding.size
  (in_a, in_b) = (a.bytes[field.offset..end], b.bytes[field.offset..end])
  prove every x: i128 {
    every y: i128 {
      if field.encoding.stores(in_a, x) and field.encoding.stores(in_b, y) {
        (in_a == in_b) == (x == y)
      }
    }
  } by {
    encodings.is_one_to_one(field.encoding, in_a, x, in_b, y)
  }
}

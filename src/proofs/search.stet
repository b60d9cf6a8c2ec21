// Shows that a field's bytes change just when its value does.
part of search

spec fn Field.is_unchanged(self, a: Sample, b: Sample) -> Bool {
  every at in @offset..@offset + @encoding.size { a.bytes.get(at) == b.bytes.get(at) }
}

spec fn Field.follows_value(self, a: Sample, b: Sample) -> Bool {
  if @is_unchanged(a, b) { not b.value.differs_from(a.value) } else { a.value != b.value }
}

proof fn bytes_follow_value(field: Field, a: Sample, b: Sample) {
  require reproduces(a, field.offset, field.encoding, field.mapping)
  require reproduces(b, field.offset, field.encoding, field.mapping)
  claim field.follows_value(a, b)

  end = field.offset + field.encoding.size
  (in_a, in_b) = (a.bytes[field.offset..end], b.bytes[field.offset..end])
  prove every x: i128 {
    every y: i128 {
      if field.encoding.stores(in_a, x) and field.encoding.stores(in_b, y) {
        (in_a == in_b) == (x == y)
      }
    }
  } by {
    encodings.is_one_to_one(field.encoding, in_a, x, in_b, y)
  }
}

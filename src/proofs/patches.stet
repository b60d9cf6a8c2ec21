// Shows that counting patches misses no field that would survive a trial.
part of patches

// What `is_found` tests, for any patches at all.
spec fn shows_through(expected: Patch, file: [u8], written: Patch) -> Bool {
  every at in expected.from..expected.to {
    expected.bytes.get(at - expected.from)
      == if written.from <= at < written.to {
        written.bytes.get(at - written.from)
      } else {
        file.get(at)
      }
  }
}

proof fn survivors_are_found(fields: [Field], file: [u8], value: Reading, most: Int) {
  require every field in fields { patch_for(field, value) returns _ }
  require every written in fields.filter_map(field => patch_for(field, value)) {
    fields
        .filter_map(field => patch_for(field, value))
        .count(expected => shows_through(expected, file, written))
      <= most
  }

  claim leaves_at_most(most, fields, file, value)

  prove every truth in fields {
    every saved: List<u8> {
      if is_change(file, saved, truth, value) {
        fields.count(field => gives(saved, field, value)) <= most
      }
    }
  } by {
    survivors_of_one(fields, file, saved, truth, value)
  }
}

// A field that fits the saved file has a patch, and that patch is found.
proof fn survivors_of_one(fields: [Field], file: [u8], saved: [u8], truth: Field, value: Reading) {
  require every field in fields { patch_for(field, value) returns _ }
  require patch_for(truth, value) returns _
  require is_change(file, saved, truth, value)
  decreases fields.size
  claim patch_for(truth, value) is some(written)
    and fields.count(field => gives(saved, field, value))
      <= fields
        .filter_map(field => patch_for(field, value))
        .count(expected => shows_through(expected, file, written))

  if fields.size > 0 {
    survivors_of_one(fields[..fields.size - 1], file, saved, truth, value)
  }
}

// Whether the field gives this value in just those files that have the patch.
pub spec fn Patch.is_for(self, field: Field, value: Reading) -> Bool {
  @from == field.offset
    and @to == field.offset + field.encoding.size
    and every bytes: List<u8> { gives(bytes, field, value) == @is_in(bytes) }
}

spec fn Patch.is_in(self, file: [u8]) -> Bool {
  @to <= file.size and every at in @from..@to { file.get(at) == @bytes.get(at - @from) }
}

pub spec fn are_for(patches: [Patch], fields: [Field], value: Reading) -> Bool {
  patches.size == fields.size and every at, field in fields { patches[at].is_for(field, value) }
}

spec fn count_showing(patches: [Patch], file: [u8], written: Patch) -> Int {
  patches.count(expected => shows_through(expected, file, written))
}

spec fn is_part(few: [Field], fields: [Field]) -> Bool {
  every saved: List<u8> {
    every value: Reading {
      few.count(field => gives(saved, field, value))
        <= fields.count(field => gives(saved, field, value))
    }
  }
}

spec fn Patch.written_to(self, file: [u8]) -> [u8] {
  if not (@from <= @to <= min(file.size, @from + @bytes.size)) { return file }
  file[..@from] + @bytes[..@to - @from] + file[@to..]
}

proof fn counts_are_exact(patches: [Patch], fields: [Field], file: [u8], value: Reading) {
  require are_for(patches, fields, value), are_inside(fields, file)
  claim every most: Int {
    leaves_at_most(most, fields, file, value)
      == every written in patches { count_showing(patches, file, written) <= most }
  }

  prove every at in 0..fields.size {
    is_change(file, patches[at].written_to(file), fields[at], value)
  }

  prove every at in 0..fields.size {
    every saved: List<u8> {
      if is_change(file, saved, fields[at], value) {
        fields.count(field => gives(saved, field, value))
          == count_showing(patches, file, patches[at])
      }
    }
  } by {
    count_is_exact(patches, fields, file, saved, patches[at], fields[at], value)
  }
}

proof fn count_is_exact(
  patches: [Patch],
  fields: [Field],
  file: [u8],
  saved: [u8],
  written: Patch,
  truth: Field,
  value: Reading,
) {
  require are_for(patches, fields, value), are_inside(fields, file)
  require written.is_for(truth, value), is_change(file, saved, truth, value)
  decreases fields.size
  claim fields.count(field => gives(saved, field, value)) == count_showing(patches, file, written)

  if fields.size > 0 {
    last = fields.size - 1
    prove patches[last].is_in(saved) == shows_through(patches[last], file, written)
    count_is_exact(patches[..last], fields[..last], file, saved, written, truth, value)
  }
}

pub spec fn show_each_other(a: Patch, b: Patch, file: [u8]) -> Bool {
  shows_through(a, file, b) and shows_through(b, file, a)
}

pub proof fn same_effect_is_same_file(
  first: Patch,
  second: Patch,
  a: Field,
  b: Field,
  file: [u8],
  value: Reading,
) {
  require first.is_for(a, value),
    second.is_for(b, value),
    first.to <= file.size,
    second.to <= file.size
  claim write_same_file(a, b, file, value) == show_each_other(first, second, file)

  prove write_same_file(a, b, file, value) == (first.written_to(file) == second.written_to(file))
}

// The file, with the field's bytes taken from `source`.
spec fn spliced(file: [u8], source: [u8], field: Field) -> [u8] {
  end = field.offset + field.encoding.size
  if end > min(file.size, source.size) { return file }
  file[..field.offset] + source[field.offset..end] + file[end..]
}

proof fn splice_is_change(file: [u8], source: [u8], field: Field, value: Reading) {
  require gives(source, field, value), field.offset + field.encoding.size <= file.size
  claim is_change(file, spliced(file, source, field), field, value)
}

spec fn covers(field: Field, at: Int) -> Bool {
  field.offset <= at < field.offset + field.encoding.size
}

// If two fields write the same file, what only one of them covers is written as it already was.
proof fn overhang_is_unchanged(a: Field, b: Field, file: [u8], source: [u8], value: Reading) {
  require write_same_file(a, b, file, value)
  require gives(source, a, value), a.offset + a.encoding.size <= file.size
  claim every at in a.offset..a.offset + a.encoding.size { covers(b, at) or source[at] == file[at] }

  splice_is_change(file, source, a, value)
}

// Judging by the latest file is enough. Another example has one of the choices too, so it agrees
// with the latest on every byte that only one of the fields covers.
pub proof fn alike_from_any_example(
  a: Field,
  b: Field,
  latest: [u8],
  other: Sample,
  choice: Reading,
) {
  require are_inside([a, b], latest)
  require gives(other.bytes, a, other.value), gives(other.bytes, b, other.value)
  require write_same_file(a, b, latest, choice), write_same_file(a, b, latest, other.value)
  claim write_same_file(a, b, other.bytes, choice)

  overhang_is_unchanged(a, b, latest, other.bytes, other.value)
  overhang_is_unchanged(b, a, latest, other.bytes, other.value)
  prove every saved: List<u8> {
    if is_change(other.bytes, saved, a, choice) { is_change(other.bytes, saved, b, choice) }
  } by {
    change_carries_over(a, b, latest, other.bytes, saved, choice)
  }

  prove every saved: List<u8> {
    if is_change(other.bytes, saved, b, choice) { is_change(other.bytes, saved, a, choice) }
  } by {
    change_carries_over(b, a, latest, other.bytes, saved, choice)
  }
}

proof fn change_carries_over(
  a: Field,
  b: Field,
  latest: [u8],
  other: [u8],
  saved: [u8],
  choice: Reading,
) {
  require are_inside([a, b], latest), are_inside([a, b], other)
  require every at: Int {
    covers(a, at) == covers(b, at) or other.get(at) == latest.get(at)
  }

  require write_same_file(a, b, latest, choice), is_change(other, saved, a, choice)
  claim is_change(other, saved, b, choice)

  prove is_change(latest, spliced(latest, saved, a), b, choice)
}

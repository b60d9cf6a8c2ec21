// Shows that counting patches counts just the fields that would survive a change.
part of patches

// What `is_found` tests, for any patches at all.
spec fn shows_through(expected: Patch, file: [u8], written: Patch) -> Bool {
  every at in expected.from..expected.to {
    expected.bytes.get(at - expected.from)
      == if written.from <= at < written.to {
        written.bytes.get(at - written.from)
      } else {
        file.get(at)
      }
  }
}

// Whether the field gives this value in just those files that have the patch.
pub spec fn Patch.is_for(self, field: Field, value: Reading) -> Bool {
  @from == field.offset
    and @to == field.offset + field.encoding.size
    and every bytes: List<u8> { gives(bytes, field, value) == @is_in(bytes) }
}

spec fn Patch.is_in(self, file: [u8]) -> Bool {
  @to <= file.size and every at in @from..@to { file.get(at) == @bytes.get(at - @from) }
}

pub spec fn are_for(patches: [Patch], fields: [Field], value: Reading) -> Bool {
  patches.size == fields.size and every at, field in fields { patches[at].is_for(field, value) }
}

spec fn count_showing(patches: [Patch], file: [u8], written: Patch) -> Int {
  patches.count(expected => shows_through(expected, file, written))
}

spec fn is_part(few: [Field], fields: [Field]) -> Bool {
  every saved: List<u8> {
    every value: Reading {
      few.count(field => gives(saved, field, value))
        <= fields.count(field => gives(saved, field, value))
    }
  }
}

// Whether `few` has each of the fields that gives the value in this file, just as often.
spec fn has_all_that_give(few: [Field], fields: [Field], saved: [u8], value: Reading) -> Bool {
  few.count(field => gives(saved, field, value))
      == fields.count(field => gives(saved, field, value))
    and every field in fields { few.has(field) or not gives(saved, field, value) }
}

// A field that can't store the value can neither write it nor survive it.
proof fn holders_are_enough(holders: [Field], fields: [Field], file: [u8], value: Reading) {
  require every field in holders { fields.has(field) }
  require every saved: List<u8> { has_all_that_give(holders, fields, saved, value) }
  claim every most: Int {
    leaves_at_most(most, fields, file, value) == leaves_at_most(most, holders, file, value)
  }
}

spec fn Patch.written_to(self, file: [u8]) -> [u8] {
  if not (@from <= @to <= min(file.size, @from + @bytes.size)) { return file }
  file[..@from] + @bytes[..@to - @from] + file[@to..]
}

// The most patches that are found is the most fields that survive, whichever is the true one.
proof fn patches_give_worst_case(patches: [Patch], fields: [Field], file: [u8], value: Reading) {
  require are_for(patches, fields, value)
  claim every most: Int {
    if every written in patches { count_showing(patches, file, written) <= most } {
      leaves_at_most(most, fields, file, value)
    } else {
      not (are_inside(fields, file) and leaves_at_most(most, fields, file, value))
    }
  }

  prove every at in 0..fields.size {
    if are_inside(fields, file) {
      is_change(file, patches[at].written_to(file), fields[at], value)
    }
  }

  prove every at in 0..fields.size {
    every saved: List<u8> {
      if is_change(file, saved, fields[at], value) {
        fields.count(field => gives(saved, field, value))
          == count_showing(patches, file, patches[at])
      }
    }
  } by {
    found_patches_are_survivors(patches, fields, file, saved, patches[at], fields[at], value)
  }
}

// The step for one true field, and the file that it saves.
proof fn found_patches_are_survivors(
  patches: [Patch],
  fields: [Field],
  file: [u8],
  saved: [u8],
  written: Patch,
  truth: Field,
  value: Reading,
) {
  require are_for(patches, fields, value)
  require written.is_for(truth, value), is_change(file, saved, truth, value)
  decreases fields.size
  claim fields.count(field => gives(saved, field, value)) == count_showing(patches, file, written)

  if fields.size > 0 {
    last = fields.size - 1
    prove patches[last].is_in(saved) == shows_through(patches[last], file, written)
    found_patches_are_survivors(patches[..last], fields[..last], file, saved, written, truth, value)
  }
}

pub spec fn show_each_other(a: Patch, b: Patch, file: [u8]) -> Bool {
  shows_through(a, file, b) and shows_through(b, file, a)
}

pub proof fn same_effect_is_same_file(
  first: Patch,
  second: Patch,
  a: Field,
  b: Field,
  file: [u8],
  value: Reading,
) {
  require first.is_for(a, value),
    second.is_for(b, value),
    first.to <= file.size,
    second.to <= file.size
  claim write_same_file(a, b, file, value) == show_each_other(first, second, file)

  prove write_same_file(a, b, file, value) == (first.written_to(file) == second.written_to(file))
}

// The file, with the field's bytes taken from `source`.
spec fn spliced(file: [u8], source: [u8], field: Field) -> [u8] {
  end = field.offset + field.encoding.size
  if end > min(file.size, source.size) { return file }
  file[..field.offset] + source[field.offset..end] + file[end..]
}

proof fn splice_is_change(file: [u8], source: [u8], field: Field, value: Reading) {
  require gives(source, field, value), field.offset + field.encoding.size <= file.size
  claim is_change(file, spliced(file, source, field), field, value)
}

spec fn covers(field: Field, at: Int) -> Bool {
  field.offset <= at < field.offset + field.encoding.size
}

// If two fields write the same file, what only one of them covers is written as it already was.
proof fn overhang_is_unchanged(a: Field, b: Field, file: [u8], source: [u8], value: Reading) {
  require write_same_file(a, b, file, value)
  require gives(source, a, value), a.offset + a.encoding.size <= file.size
  claim every at in a.offset..a.offset + a.encoding.size { covers(b, at) or source[at] == file[at] }

  splice_is_change(file, source, a, value)
}

// Judging by the latest file is enough. Another example has one of the choices too, so it agrees
// with the latest on every byte that only one of the fields covers.
pub proof fn alike_from_any_example(
  a: Field,
  b: Field,
  latest: [u8],
  other: Sample,
  choice: Reading,
) {
  require are_inside([a, b], latest)
  require gives(other.bytes, a, other.value), gives(other.bytes, b, other.value)
  require write_same_file(a, b, latest, choice), write_same_file(a, b, latest, other.value)
  claim write_same_file(a, b, other.bytes, choice)

  overhang_is_unchanged(a, b, latest, other.bytes, other.value)
  overhang_is_unchanged(b, a, latest, other.bytes, other.value)
  prove every saved: List<u8> {
    if is_change(other.bytes, saved, a, choice) { is_change(other.bytes, saved, b, choice) }
  } by {
    change_carries_over(a, b, latest, other.bytes, saved, choice)
  }

  prove every saved: List<u8> {
    if is_change(other.bytes, saved, b, choice) { is_change(other.bytes, saved, a, choice) }
  } by {
    change_carries_over(b, a, latest, other.bytes, saved, choice)
  }
}

proof fn change_carries_over(
  a: Field,
  b: Field,
  latest: [u8],
  other: [u8],
  saved: [u8],
  choice: Reading,
) {
  require are_inside([a, b], latest), are_inside([a, b], other)
  require every at: Int {
    covers(a, at) == covers(b, at) or other.get(at) == latest.get(at)
  }

  require write_same_file(a, b, latest, choice), is_change(other, saved, a, choice)
  claim is_change(other, saved, b, choice)

  prove is_change(latest, spliced(latest, saved, a), b, choice)
}

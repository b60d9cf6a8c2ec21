// What a file would hold once an interpretation had been given a new value, and which
// interpretations would still fit it.
part proofs/patches

import ./encodings { Pattern }
import ./interpretations { Field, Sample }
import ./mappings { Reading }
import ./matching

// Whether `saved` is the file once the device has stored this value in the field, and done no more.
pub spec fn is_change(file: [u8], saved: [u8], field: Field, value: Reading) -> Bool {
  saved.size == file.size and gives(saved, field, value) and every at in 0..file.size {
    saved[at] == file[at] or field.offset <= at < field.offset + field.encoding.size
  }
}

pub spec fn gives(bytes: [u8], field: Field, value: Reading) -> Bool {
  interpretations.reproduces(Sample { bytes, value }, field.offset, field.encoding, field.mapping)
}

// Whether this value leaves at most so many of the fields, whichever of them is the true one.
pub spec fn leaves_at_most(most: Int, fields: [Field], file: [u8], value: Reading) -> Bool {
  every truth in fields {
    every saved: List<u8> {
      if is_change(file, saved, truth, value) {
        fields.count(field => gives(saved, field, value)) <= most
      }
    }
  }
}

// Whether the same file is saved for this value, whichever of the fields is the true one.
pub spec fn write_alike(fields: [Field], file: [u8], value: Reading) -> Bool {
  every a in fields {
    every b in fields { write_same_file(a, b, file, value) }
  }
}

pub spec fn write_same_file(a: Field, b: Field, file: [u8], value: Reading) -> Bool {
  every saved: List<u8> {
    is_change(file, saved, a, value) == is_change(file, saved, b, value)
  }
}

pub spec fn are_inside(fields: [Field], file: [u8]) -> Bool {
  every field in fields { field.offset + field.encoding.size <= file.size }
}

// The bytes from `from` to `to` that an interpretation would have, if the setting had some value.
pub data Patch { from: Size, to: Size, bytes: Pattern }

// Whether the file has the expected bytes, once the others have been written over it.
fn is_found(expected: Patch, file: [u8], written: Patch) -> Bool {
  claim result == shows_through(expected, file, written)

  for at in expected.from..expected.to {
    byte = if written.from <= at < written.to { written.bytes[at - written.from] } else { file[at] }
    if byte != expected.bytes[at - expected.from] { return false }
  }

  true
}

// Returns what the field would write, or none if it can't store the value.
fn patch_for(field: Field, value: Reading) -> Patch? {
  claim if result is some(patch) {
    patch.is_for(field, value)
  } else {
    every saved: List<u8> { not gives(saved, field, value) }
  }

  bytes = try matching.bytes_for(value, field.encoding, field.mapping)
  Patch { from: field.offset, to: field.offset + field.encoding.size, bytes }
}

fn patch_for_choice(field: Field, choice: Reading) -> Patch {
  claim result.is_for(field, choice)

  patch_for(field, choice) else panic("what's tried can store every choice")
}

// Returns what each field would write for a choice that they can all store.
pub fn patches_for(fields: [Field], choice: Reading) -> List<Patch> {
  claim are_for(result, fields, choice)

  fields.map(field => patch_for_choice(field, choice))
}

// The fields that still fit, once `truth` has been given some value.
pub data Survivors { truth: Field, left: List<Field> }

// Whether it only has these fields, and has none more often than they do.
pub spec fn Survivors.are_among(self, fields: [Field]) -> Bool {
  fields.has(@truth) and is_part(@left, fields)
}

// Supposes that each field that can store the value is the true one, and returns the most that are
// then left. At least one has to be able to store it.
pub fn most_survivors(fields: [Field], file: [u8], value: Reading) -> Survivors {
  claim result.are_among(fields)
  claim leaves_at_most(result.left.size, fields, file, value)
  claim if are_inside(fields, file) {
    every most: Int {
      leaves_at_most(most, fields, file, value) == (result.left.size <= most)
    }
  }

  (holders, patches) = holders_and_patches(fields, value)
  proof holders_are_enough(holders, fields, file, value)
  proof patches_give_worst_case(patches, holders, file, value)
  counts = List.filled_by(patches.size, truth => count_found(patches, file, truth))
  worst = counts.find_max_by(count => count) else panic("some field can store the value")
  var left = List<Field>()
  for at, field in holders {
    invariant left.size == count_showing(patches[..at], file, patches[worst])
    invariant is_part(left, holders[..at])

    if is_found(patches[at], file, patches[worst]) { left.push(field) }
  }

  Survivors { truth: holders[worst], left }
}

// Returns the fields that can store the value, and what each of them would write.
fn holders_and_patches(fields: [Field], value: Reading) -> (List<Field>, List<Patch>) {
  claim are_for(result.1, result.0, value)
  claim is_part(result.0, fields) and every field in result.0 { fields.has(field) }
  claim every saved: List<u8> { has_all_that_give(result.0, fields, saved, value) }

  var holders = List<Field>(), patches = List<Patch>()
  for at, field in fields {
    invariant is_part(holders, fields[..at])

    if patch_for(field, value) is some(patch) {
      holders.push(field)
      patches.push(patch)
    }
  }

  (holders, patches)
}

// Returns how many of the patches are found, once the one at position `truth` has been written.
fn count_found(patches: [Patch], file: [u8], truth: Size) -> Int {
  require truth < patches.size
  claim result == count_showing(patches, file, patches[truth])

  patches.count(expected => is_found(expected, file, patches[truth]))
}

// Returns how many of them would survive this choice too.
pub fn Survivors.count_left_by(self, choice: Reading, file: [u8]) -> Int {
  proved require are_inside([@truth], file)
  claim any saved: List<u8> {
    is_change(file, saved, @truth, choice)
      and result == @left.count(field => gives(saved, field, choice))
  }

  written = patch_for_choice(@truth, choice)
  spec after = written.written_to(file)
  var count = 0
  for at, field in @left {
    invariant count == @left[..at].count(each => gives(after, each, choice))

    expected = patch_for_choice(field, choice)
    if is_found(expected, file, written) { count += 1 }
  }

  count
}

// Whether writing either patch gives the same file.
pub fn have_same_effect(a: Patch, b: Patch, file: [u8]) -> Bool {
  claim result == show_each_other(a, b, file)

  is_found(a, file, b) and is_found(b, file, a)
}

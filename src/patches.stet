// What a file would hold once an interpretation had been given a new value, and which
// interpretations would still fit it.
part proofs/patches

import ./encodings { Pattern }
import ./interpretations { Field, Sample }
import ./mappings { Reading }
import ./matching

// Whether `saved` is the file once the device has stored this value in the field, and done no more.
pub spec fn is_change(file: [u8], saved: [u8], field: Field, value: Reading) -> Bool {
  saved.size == file.size and gives(saved, field, value) and every at in 0..file.size {
    saved[at] == file[at] or field.offset <= at < field.offset + field.encoding.size
  }
}

pub spec fn gives(bytes: [u8], field: Field, value: Reading) -> Bool {
  interpretations.reproduces(Sample { bytes, value }, field.offset, field.encoding, field.mapping)
}

// Whether this value leaves at most so many of the fields, whichever of them is the true one.
pub spec fn leaves_at_most(most: Int, fields: [Field], file: [u8], value: Reading) -> Bool {
  every truth in fields {
    every saved: List<u8> {
      if is_change(file, saved, truth, value) {
        fields.count(field => gives(saved, field, value)) <= most
      }
    }
  }
}

// Whether the same file is saved for this value, whichever of the fields is the true one.
pub spec fn write_alike(fields: [Field], file: [u8], value: Reading) -> Bool {
  every a in fields {
    every b in fields { write_same_file(a, b, file, value) }
  }
}

pub spec fn write_same_file(a: Field, b: Field, file: [u8], value: Reading) -> Bool {
  every saved: List<u8> {
    is_change(file, saved, a, value) == is_change(file, saved, b, value)
  }
}

pub spec fn are_inside(fields: [Field], file: [u8]) -> Bool {
  every field in fields { field.offset + field.encoding.size <= file.size }
}

// The bytes from `from` to `to` that an interpretation would have, if the setting had some value.
pub data Patch { from: Size, to: Size, bytes: Pattern }

// Returns how many of the fields fit at worst, once one of them has been given a new value.
pub fn most_survivors(fields: [Field], file: [u8], value: Reading) -> Int {
  claim leaves_at_most(result, fields, file, value)

  patches = fields.filter_map(field => patch_for(field, value))
  var most = 0
  for done, written in patches {
    invariant every earlier in patches[..done] {
      patches.count(expected => shows_through(expected, file, earlier)) <= most
    }

    most = max(most, patches.count(expected => is_found(expected, file, written)))
  }

  prove leaves_at_most(most, fields, file, value) by {
    survivors_are_found(fields, file, value, most)
  }

  most
}

pub fn patch_for(field: Field, value: Reading) -> Patch? {
  bytes = try matching.bytes_for(value, field.encoding, field.mapping)
  Patch { from: field.offset, to: field.offset + field.encoding.size, bytes }
}

// Whether the file has the expected bytes, once the others have been written over it.
fn is_found(expected: Patch, file: [u8], written: Patch) -> Bool {
  claim result == shows_through(expected, file, written)

  for at in expected.from..expected.to {
    byte = if written.from <= at < written.to { written.bytes[at - written.from] } else { file[at] }
    if byte != expected.bytes[at - expected.from] { return false }
  }

  true
}

pub fn patch_for_choice(field: Field, choice: Reading) -> Patch {
  claim result.is_for(field, choice)

  patch_for(field, choice) else panic("what's tried can store every choice")
}

// Returns what each field would write for a choice that they can all store.
pub fn patches_for(fields: [Field], choice: Reading) -> List<Patch> {
  claim are_for(result, fields, choice)

  fields.map(field => patch_for_choice(field, choice))
}

// The fields that still fit, once `truth` has been given some choice.
pub data Outcome { truth: Field, left: List<Field> }

// Whether it only has these fields, and has none more often than they do.
pub spec fn Outcome.is_among(self, fields: [Field]) -> Bool {
  fields.has(@truth) and is_part(@left, fields)
}

// Returns the outcome that leaves most fields, for a choice that they can all store.
pub fn worst_outcome(fields: [Field], file: [u8], choice: Reading) -> Outcome {
  require not fields.is_empty()
  proved require are_inside(fields, file)
  claim result.is_among(fields)
  claim every most: Int {
    leaves_at_most(most, fields, file, choice) == (result.left.size <= most)
  }

  patches = patches_for(fields, choice)
  proof counts_are_exact(patches, fields, file, choice)
  counts = List.filled_by(patches.size, truth => survivors(patches, file, truth))
  worst = counts.find_max_by(count => count) else panic("there's a count for each patch")
  var left = List<Field>()
  for at, field in fields {
    invariant left.size == count_showing(patches[..at], file, patches[worst])
    invariant is_part(left, fields[..at])

    if is_found(patches[at], file, patches[worst]) { left.push(field) }
  }

  Outcome { truth: fields[worst], left }
}

// Returns how many of the patches are found, once the one at position `truth` has been written.
fn survivors(patches: [Patch], file: [u8], truth: Size) -> Int {
  require truth < patches.size
  claim result == count_showing(patches, file, patches[truth])

  patches.count(expected => is_found(expected, file, patches[truth]))
}

// Returns how many of the fields that were left would fit for this choice too.
pub fn Outcome.count_left_by(self, choice: Reading, file: [u8]) -> Int {
  proved require are_inside([@truth], file)
  claim any saved: List<u8> {
    is_change(file, saved, @truth, choice)
      and result == @left.count(field => gives(saved, field, choice))
  }

  written = patch_for_choice(@truth, choice)
  spec after = written.written_to(file)
  var count = 0
  for at, field in @left {
    invariant count == @left[..at].count(each => gives(after, each, choice))

    expected = patch_for_choice(field, choice)
    if is_found(expected, file, written) { count += 1 }
  }

  count
}

// Whether writing either patch gives the same file.
pub fn have_same_effect(a: Patch, b: Patch, file: [u8]) -> Bool {
  claim result == show_each_other(a, b, file)

  is_found(a, file, b) and is_found(b, file, a)
}

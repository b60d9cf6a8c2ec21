// Shows that counting patches misses no field that would survive a trial.
part of patches

// What `is_found` tests, for any patches at all.
spec fn shows_through(expected: Patch, file: [u8], written: Patch) -> Bool {
  every at in expected.from..expected.to {
    expected.bytes.get(at - expected.from)
      == if written.from <= at < written.to {
        written.bytes.get(at - written.from)
      } else {
        file.get(at)
      }
  }
}

proof fn survivors_are_found(fields: [Field], file: [u8], value: Reading, most: Int) {
  require every field in fields { patch_for(field, value) returns _ }
  require every written in fields.filter_map(field => patch_for(field, value)) {
    fields
        .filter_map(field => patch_for(field, value))
        .count(expected => shows_through(expected, file, written))
      <= most
  }

  claim leaves_at_most(most, fields, file, value)

  prove every truth in fields {
    every saved: List<u8> {
      if is_change(file, saved, truth, value) {
        fields.count(field => gives(saved, field, value)) <= most
      }
    }
  } by {
    survivors_of_one(fields, file, saved, truth, value)
  }
}

// A field that fits the saved file has a patch, and that patch is found.
proof fn survivors_of_one(fields: [Field], file: [u8], saved: [u8], truth: Field, value: Reading) {
  require every field in fields { patch_for(field, value) returns _ }
  require patch_for(truth, value) returns _
  require is_change(file, saved, truth, value)
  decreases fields.size
  claim patch_for(truth, value) is some(written)
    and fields.count(field => gives(saved, field, value))
      <= fields
        .filter_map(field => patch_for(field, value))
        .count(expected => shows_through(expected, file, written))

  if fields.size > 0 {
    survivors_of_one(fields[..fields.size - 1], file, saved, truth, value)
  }
}

// Finds the offsets at which the files hold a setting's values, for one way of storing them.
part proofs/matching

import ./encodings { Encoding }
import ./interpretations { Field, Sample, means, reproduces }
import ./mappings { Mapping, Reading }
import ./offsets { Offsets }

// Whether every field that reproduces the samples starts at one of these offsets.
pub spec fn has_every_fit(starts: Offsets, samples: [Sample]) -> Bool {
  every field: Field {
    if field.reproduces_all(samples) { starts.has(field.offset) }
  }
}

// Going on to another span takes about as long as looking through this many bytes for a rare one.
const span_cost = 256

// Rules out offsets at which no field of any form could start, and returns the rest. A field's
// bytes are the same whenever its value is, and if the value has changed, so has one of them.
pub fn possible_starts(samples: [Sample]) -> Offsets {
  require not samples.is_empty()
  claim has_every_fit(result, samples)

  first = samples[0]
  prove every field: Field {
    every a in samples {
      every b in samples {
        if field.reproduces_all(samples) { follows_value(field, a, b) }
      }
    }
  } by {
    bytes_follow_value(field, a, b)
  }

  changed = samples.first_where(sample => sample.value.differs_from(first.value))
  everywhere = Offsets.below(first.bytes.size)
  var following = match changed {
    some(other) => everywhere.comparing(first.bytes, other.bytes, are_same: false)
    none => everywhere
  }

  for sample in samples[1..] {
    invariant every field: Field {
      if field.reproduces_all(samples) {
        any at in field.offset..field.offset + field.encoding.size { following.has(at) }
      }
    }

    if sample.value == first.value {
      following = following.comparing(first.bytes, sample.bytes, are_same: true)
    } else if changed is some(other) and sample.value == other.value {
      following = following.comparing(other.bytes, sample.bytes, are_same: true)
    }
  }

  starts = following.starts_covering(encodings.max_size)
  if (starts.spans.size - 1) * span_cost > first.bytes.size { everywhere } else { starts }
}

// Returns the offsets at which this encoding and mapping give every sample's value.
pub fn find_offsets(
  samples: [Sample],
  starts: Offsets,
  encoding: Encoding,
  mapping: Mapping,
) -> Offsets {
  require not samples.is_empty()
  proved require has_every_fit(starts, samples)
  claim every offset: Int {
    result.has(offset) == every sample in samples { reproduces(sample, offset, encoding, mapping) }
  }

  var offsets = starts
  for done, sample in samples {
    invariant every offset: Int {
      offsets.has(offset)
        == (starts.has(offset)
          and every earlier in samples[..done] { reproduces(earlier, offset, encoding, mapping) })
    }

    pattern = bytes_for(sample.value, encoding, mapping) else return Offsets.empty()
    offsets = keep_matches(offsets, sample.bytes, pattern[..encoding.size])
    if offsets.is_empty() { break }
  }

  offsets
}

// Returns the bytes that are stored when the screen shows `value`, or none if it can't be shown.
pub fn bytes_for(value: Reading, encoding: Encoding, mapping: Mapping) -> encodings.Pattern? {
  claim every bytes: List<u8> {
    means(bytes, encoding, mapping, value)
      == (result is some(pattern) and pattern[..encoding.size] == bytes)
  }

  encoding.encode(try mapping.stored_for(value))
}

// Bytes that fill unused space, or pad a short number.
fn is_filler(byte: u8) -> Bool { byte is 0 | 0xff | ' ' | '0' }

// Returns those of the offsets at which `bytes` has `pattern`.
fn keep_matches(offsets: Offsets, bytes: [u8], pattern: [u8]) -> Offsets {
  require not pattern.is_empty()
  claim every offset: Int {
    result.has(offset) == (offsets.has(offset) and has_at(bytes, offset, pattern))
  }

  if bytes.size < pattern.size { return Offsets.empty() }

  // The first pass may cover the whole file, so it looks for a byte that's likely to be rare.
  rare = pattern.find_where(byte => not is_filler(byte)) else 0
  var kept = offsets.holding(bytes[rare..], pattern[rare])
  for at, byte in pattern {
    invariant every offset: Int {
      kept.has(offset)
        == (offsets.has(offset)
          and bytes.get(offset + rare) == pattern[rare]
          and every k in 0..at { bytes.get(offset + k) == pattern[k] })
    }

    if at != rare { kept = kept.holding(bytes[at..], byte) }
  }

  kept
}

spec fn has_at(bytes: [u8], offset: Int, pattern: [u8]) -> Bool {
  every k in 0..pattern.size { bytes.get(offset + k) == pattern[k] }
}

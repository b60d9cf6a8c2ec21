import random
import ./devices
import ./helpers { sample }
import ./model
import ./numbers { Scale, simple_scales }
import ./search

fn suggested(samples: [Sample]) -> Text {
  suggest(search.find_fits(samples, simple_scales), samples)
    .map(suggestion => "{suggestion.value.as_number()} leaves {suggestion.leaves}")
    .join(", ")
}

test "a sign shows only outside the range that both kinds share" {
  expect suggested([sample([100], "100"), sample([110], "110")]) == "128 leaves 1, -1 leaves 1"
}

test "a second byte shows once the first is full" {
  expect suggested([sample([200, 0], "200")]) == "256 leaves 2, -1 leaves 1"
}

test "two places that have always agreed are parted by a value that's known to be allowed" {
  expect suggested([sample([200, 200], "200"), sample([202, 202], "202")])
    == "200 leaves 1, 203 leaves 1, 199 leaves 1"
}

test "a device that counts in minutes is offered a whole minute" {
  expect suggested([sample([5, 0xee, 60], "300")])
    == "305 leaves 2, 295 leaves 2, 360 leaves 3, -5 leaves 1"
}

test "the nearest value with no new decimal place may be several steps away" {
  expect suggested([sample("1004", "125.5")]).starts_with("124.5 leaves")
}

test "interpretations that share their lowest byte are parted at the nearest carry" {
  // The character 8 is also 38 in BCD.
  expect suggested([sample("38", "38")]) == "40 leaves 2, 29 leaves 2, -1 leaves 2"
  expect suggested([sample([1, 0x0c, 1], "268")]) == "255 leaves 2, 512 leaves 2, -1 leaves 1"
}

test "a setting that has always been 0 only has to change" {
  expect suggested([sample(List.filled(1000, u8(0)), "0")])
    .starts_with("1 leaves {max_left_without_menu}")
}

// The README says that suggestions are proved up to this many interpretations.
expect max_left_without_menu == 622

test "values are preferred in the order that NOTES.md gives" {
  risks = [Reach.in_menu, :between, :above, :negative, :finer].map(reach => reach.risk)
  expect risks.is_sorted() and Set.of(risks).size == 5 and Reach.below.risk == Reach.above.risk
}

test "the most extreme scales don't overflow" {
  scale = Scale.read(each("1000000000", "1/1000000000", "999999999/999999937"))
    else panic("that's a scale")
  shown = each("0", "18446744073000000000", "-0.000000001")
  samples = [sample(concat([[u8(0); 9], [u8(0xff); 9], u64(18_446_744_073).le_bytes()]), shown)]
  families = search.find_fits(samples, [scale])
  expect suggest(families, samples).is_empty() == (interpretations.count(families) <= 1)
}

test "whichever interpretation is true, a suggestion keeps its promise" (seed: u32) {
  var rng = random.new(seed)
  used = 1 + rng.below(3)
  device = devices.any_device(edit rng, used)
  samples = device.samples(0, used)
  families = search.find_fits(samples, simple_scales)
  fields = interpretations.list_fields(families)
  advice = suggest(families, samples)
  expect advice.is_empty() == (fields.size == 1)

  for suggestion in advice {
    value = suggestion.value
    expect suggestion.leaves < fields.size
    holders =
      fields.filter(field => matching.bytes_for(value, field.encoding, field.mapping) is not none)
    expect not holders.is_empty()
    for _ in 0..min(holders.size, 8) {
      truth = devices.pick(edit rng, holders)
      size = truth.encoding.size
      pattern = matching.bytes_for(value, truth.encoding, truth.mapping) else panic("it's a holder")
      var bytes = copy samples[used - 1].bytes
      bytes[truth.offset..truth.offset + size].copy_from(pattern[..size])
      saved = Sample { bytes, value }
      expect 1 <= fields.count(field => model.reproduces(field, saved)) <= suggestion.leaves
    }
  }
}

test "an interpretation that can store a telling value can store one that's suggested" (seed: u32) {
  var rng = random.new(seed)
  used = 1 + rng.below(3)
  device = devices.any_device(edit rng, used)
  samples = device.samples(0, used)
  latest = samples[used - 1]
  families = search.find_fits(samples, simple_scales)
  fields = interpretations.list_fields(families)
  advice = suggest(families, samples)

  for truth in fields {
    form = Form { encoding: truth.encoding, mapping: truth.mapping }
    if advice.any(suggestion => can_hold(form, suggestion.value.as_number())) { continue }

    // Then the device has no value that's sure to rule anything out.
    for _ in 0..20 {
      var bytes = copy latest.bytes
      value = Reading { number: devices.store_any(edit rng, truth, edit bytes) }
      expect most_survivors(fields, latest.bytes, value).left.size == fields.size
    }
  }
}

// Returns a number close to a power of 2 or of 10, or now and then any number up to that.
fn any_stored(edit rng: random.Rng, encoding: Encoding) -> i128 {
  loop {
    power = if rng.below(2) == 0 { 2.pow(rng.below(34)) } else { 10.pow(rng.below(11)) }
    size = if rng.below(3) == 0 { rng.below(power) } else { power + rng.below(21) - 10 }
    stored = if rng.below(3) == 0 { -size } else { size }
    if encoding.encode(stored) is not none { return stored }
  }
}

fn any_value(edit rng: random.Rng, field: Field) -> Value {
  :scaled(scale) = field.mapping else panic("there's no menu")
  Value { billionths: scale.roughly_shown(any_stored(edit rng, field.encoding)) }
}

fn distance_from(noted: [Value], value: Value) -> i128 {
  sorted = noted.map(each => each.billionths).sorted()
  (value.billionths - value.billionths.clamp(sorted[0], sorted[sorted.size - 1])).abs()
}

test "no value that's sure is nearer than the suggestion of its kind" (seed: u32) {
  var rng = random.new(seed)
  for _ in 0..10 {
    truth = devices.any_field(edit rng, rng.below(2), encodings.max_size)
    blank = devices.any_bytes(edit rng, truth.offset + truth.encoding.size + rng.below(2))
    noted = List.filled_by(1 + rng.below(3), _ => any_value(edit rng, truth))
    files = noted.map(number => model.written(blank, truth, Reading { number }))
    samples = List.filled_by(noted.size, at => Sample {
      bytes: files[at],
      value: Reading { number: noted[at] },
    })

    families = search.find_fits(samples, simple_scales)
    fields = interpretations.list_fields(families)
    advice = suggest(families, samples)
    seen = summarize(samples)

    for _ in 0..200 {
      number = any_value(edit rng, devices.pick(edit rng, fields))

      // One with more decimal places is a last resort, which NOTES.md doesn't say is the nearest.
      if seen.reach(number) == :finer { continue }
      is_matched = advice.any(
        suggestion => suggestion.reach == seen.reach(number)
          and distance_from(noted, suggestion.value.as_number()) <= distance_from(noted, number)
      )
      if not is_matched and model.is_sure(fields, files[files.size - 1], Reading { number }) {
        panic(
          "with {noted} noted, {number} is nearer than {advice.map(suggestion => suggestion.value.as_number())}"
        )
      }
    }
  }
}

// Removing overlaps can leave any of the fits, and a pair is the hardest to tell apart.
test "any two interpretations can be told apart" (seed: u32) {
  var rng = random.new(seed)
  samples = devices.any_device(edit rng, 1).samples(0, 1)
  families = search.find_fits(samples, simple_scales)
  for _ in 0..10 {
    (first, second) = (rng.below(families.size), rng.below(families.size))
    if first == second { continue }
    pair = [first, second].map(at => {
      var family = copy families[at]
      offset = devices.pick(edit rng, family.offsets.spans).from
      Family {
        encoding: family.encoding,
        mappings: [devices.pick(edit rng, family.mappings)],
        offsets: family.offsets.extract(offset, offset + 1),
      }
    })

    expect not suggest(pair, samples).is_empty()
  }
}

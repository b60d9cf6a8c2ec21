import random
import ./devices
import ./interpretations { Field, Sample, list_fields }
import ./mappings { Reading }
import ./model
import ./numbers { Value, simple_scales }
import ./search

// The fits of settings that had these values in one file.
fn fits_in(bytes: [u8], values: [Int]) -> List<List<Family>> {
  values.map(
    n => search.find_fits(
      [Sample { bytes, value: Reading { number: Value { billionths: numbers.one * n } } }],
      simple_scales[..1],
    )
  )
}

fn offsets_left(bytes: [u8], values: [Int]) -> List<List<Int>> {
  remove_overlaps(fits_in(bytes, values))
    .map(setting => list_fields(setting.kept).map(field => Int(field.offset)))
}

test "a settled field takes its bytes from the others" {
  expect offsets_left([200, 0xaa, 9, 200], [200]) == [[0, 3]]
  expect offsets_left([200, 0xaa, 9, 200], [200, 0xaac8]) == [[3], [0]]
}

test "a field whose sign is still open takes nothing" {
  expect offsets_left([200, 0x1a, 9, 200], [200, 0x1ac8]) == [[0, 3], [0, 0]]
}

test "one removal leads to the next" {
  expect offsets_left([0xa1, 0xb2, 0xc3, 0xd4, 9, 0xd4, 0xc3, 9, 0xd4], [0xd4, 0xd4c3, 0xa1b2c3])
    == [[3, 8], [5], [0]]
}

test "a setting with no fit takes nothing" { expect offsets_left([200], [77, 200]) == [[], [0]] }

test "two settings can't both have the only byte that fits" {
  expect offsets_left([200], [200, 200]) fails Clash { setting: 1, .. }
}

test "the true layout is never removed, and what's left only shrinks" (seed: u32) {
  var rng = random.new(seed)
  device = devices.any_device(edit rng, 4)
  var before = List<Set<Field>>()
  for used in 1..=4 {
    fits = List.filled_by(
      device.layout.size,
      setting => search.find_fits(device.samples(setting, used), simple_scales),
    )
    left = remove_overlaps(fits).map(setting => Set.of(list_fields(setting.kept)))
    for setting, truth in device.layout { expect left[setting].has(truth) }
    for setting, earlier in before { expect earlier.has_all(left[setting]) }
    before = left
  }
}

test "what's removed is what the model removes, even with settings that clash" (seed: u32) {
  var rng = random.new(seed)
  used = 1 + rng.below(3)
  device = devices.any_device(edit rng, used)

  // A setting may be picked twice.
  fits = List
    .filled_by(2 + rng.below(3), _ => rng.below(device.layout.size))
    .map(setting => search.find_fits(device.samples(setting, used), simple_scales[..9]))
  expected = model.coexisting(fits.map(families => list_fields(families)))
  settings = remove_overlaps(fits) catch _ {
    expect expected is none
    return
  }

  expect settings.map(setting => list_fields(setting.kept)) == expected
  for at, setting in settings {
    expect interpretations.count(setting.kept + setting.removed.map(removal => removal.family))
      == interpretations.count(fits[at])
  }
}

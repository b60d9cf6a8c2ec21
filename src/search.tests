import random
import ./devices
import ./helpers { sample }
import ./interpretations { list_fields }
import ./mappings { Reading }
import ./model
import ./numbers { Value, simple_scales }

fn described(samples: [Sample], menu: Menu? = none) -> List<Text> {
  list_fields(find_fits(samples, simple_scales, menu)).map(
    field => "{field.offset} {field.encoding.kind.name} {field.encoding.size} {field.encoding.order.name} {field.mapping}"
  )
}

test "a signed big-endian temperature in tenths" {
  expect described([sample([9, 0x01, 0x31, 9], "30.5"), sample([9, 0xff, 0xd3, 9], "-4.5")])
    == ["1 signed 2 big 0.1"]
}

test "a byte that may have a sign, or a second byte" {
  expect described([sample([9, 43, 0, 9], "43")]) == [
    "1 unsigned 1 fixed 1",
    "1 signed 1 fixed 1",
    "1 unsigned 2 little 1",
    "1 signed 2 little 1",
  ]
}

test "a field has to lie inside every file" {
  expect described([sample([9, 200], "200"), sample([9, 201, 9], "201")])
    == ["1 unsigned 1 fixed 1"]
  expect described([sample([9, 200], "200"), sample([9], "201")]).is_empty()
  expect described([sample([], "0")]).is_empty()
}

test "a value is never rounded to make it fit" {
  expect described([sample([173], "21.625")]) == ["0 unsigned 1 fixed 0.125"]
  expect described([sample([173], "21.6")]).is_empty()
}

test "the example that leaves nothing is found wherever it is" {
  wrong = each(0..5)
  samples = List.filled_by(5, at => sample(if at == wrong { [7] } else { [199] }, "199"))
  expect find_dead_end(samples, simple_scales) == wrong
}

test "a field is found even if it lies across two pieces, and only its last byte changes" {
  padding = List.filled(piece_size - each(0..=encodings.max_size), u8(0x7e))
  (a, b) = (concat([padding, "1234567891"]), concat([padding, "1234567892"]))
  samples = [
    sample(a, "1234567891"),
    sample(a, "1234567891"),
    sample(b, "1234567892"),
    sample(b, "7"),
  ]
  expect list_fields(find_fits(samples[..3], simple_scales)).map(field => field.offset)
    == [padding.size, padding.size]
  expect find_dead_end(samples, simple_scales) == 3
}

test "zero fits every scale" {
  expect interpretations.count(find_fits([sample([0], "0")], simple_scales))
    == 3 * simple_scales.size
}

test "the fits are exactly the model's, and each example only takes some away" (seed: u32) {
  var rng = random.new(seed)
  truth = devices.any_field(edit rng, rng.below(4), encodings.max_size)
  var files = List<List<u8>>(), values = List<Value>()
  for _ in 0..4 {
    var bytes = devices.any_bytes(edit rng, truth.offset + truth.encoding.size + rng.below(4))
    values.push(devices.store_any(edit rng, truth, edit bytes))
    files.push(bytes)
  }

  // The last example may be wrong.
  if rng.below(2) == 0 { files[3] = devices.any_bytes(edit rng, rng.below(12)) }

  samples = List.filled_by(files.size, i => Sample {
    bytes: files[i],
    value: Reading { number: values[i] },
  })

  var before = model.fits(samples[..1], simple_scales)
  for used in 1..=samples.size {
    families = find_fits(samples[..used], simple_scales)
    found = Set.of(list_fields(families))
    expect found == model.fits(samples[..used], simple_scales)
    expect interpretations.count(families) == found.size
    expect before.has_all(found)
    expect used == 4 or found.has(truth)
    before = found
  }
}

// Describes the fits of a setting that has this menu, and showed `cell` for a file of one byte.
fn fits_with_menu(text: Str, cell: Str, byte: u8) -> Text {
  menu = menus.parse(text)
  value = menu.find(cell) else panic("that's a choice")
  described([Sample { bytes: [byte], value }], menu).join(", ")
}

test fits_with_menu {
  "0 to 200", "43", 43         => "0 unsigned 1 fixed 1"
  "-5 to 50", "43", 43         => "0 signed 1 fixed 1"
  "0 to 256", "43", 43         => ""
  "1|300|43", "43", 43         => ""
  "43|43.5|44", "43", 43       => ""
  "1 to 200", "43", 43         => "0 unsigned 1 fixed 1"
  "1 to 256", "44", 43         => "0 unsigned 1 fixed from 0"
  "0 to 3810 by 15", "630", 43 => "0 unsigned 1 fixed from 1"
  "0 to 3825 by 15", "630", 43 => ""
  "1|2|auto", "2", 1           => "0 unsigned 1 fixed from 0, 0 signed 1 fixed from 0, 0 bcd 1 fixed from 0"
}

test "with a menu too, the fits are the model's, and an example only takes some away" (seed: u32) {
  var rng = random.new(seed)
  menu = menus.parse(devices.any_menu(edit rng))
  scales = numbers.scales_with([Scale { numerator: 1 + rng.below(3), denominator: 1 }])
  truth = devices.any_menu_field(edit rng, rng.below(3), encodings.max_size, menu.choices, scales)
  values = List.filled_by(3, _ => devices.pick(edit rng, menu.choices))
  files = values.map(value => {
    bytes = devices.any_bytes(edit rng, truth.offset + truth.encoding.size + rng.below(3))
    model.written(bytes, truth, value)
  })

  samples = List.filled_by(files.size, at => Sample { bytes: files[at], value: values[at] })
  var before = Set<Field>()
  for used in 1..=samples.size {
    families = find_fits(samples[..used], scales, menu)
    found = Set.of(list_fields(families))
    expect found == model.menu_fits(samples[..used], menu.choices, scales)
    expect interpretations.count(families) == found.size and found.has(truth)
    expect used == 1 or before.has_all(found)
    before = found
  }
}

// Makes up devices for the tests. Their files are full of the same few bytes, and their values are
// often small, so that many interpretations fit by chance.
import random
import ./encodings
import ./interpretations { Field, Sample }
import ./mappings { Reading }
import ./model
import ./numbers { Scale, Value }

pub fn pick<T: Copy>(edit rng: random.Rng, choices: [T]) -> T { choices[rng.below(choices.size)] }

pub fn any_bytes(edit rng: random.Rng, size: Size) -> List<u8> {
  alphabet: List<u8> = [0, 0, 0, 1, 0xff, '0', ' ', '1', 0x10, 5]
  used = 1 + rng.below(alphabet.size)
  List.filled_by(size, _ => alphabet[rng.below(used)])
}

pub fn any_field(
  edit rng: random.Rng,
  offset: Size,
  max_size: Int,
  scales: [Scale] = numbers.simple_scales,
) -> Field {
  encoding = pick(edit rng, encodings.all.filter(each => each.size <= max_size))
  scale = if rng.below(2) == 0 { numbers.simple_scales[0] } else { pick(edit rng, scales) }

  Field { offset, encoding, mapping: :scaled(scale) }
}

// Returns the text of a short menu. Many reach a value at which encodings part ways.
pub fn any_menu(edit rng: random.Rng) -> Text {
  if rng.below(3) == 0 {
    choices = ["0", "1", "2", "3", "5", "10", "16", "-1", "0.5", "100", "128", "256", "auto"]
    var picked = List<Str>()
    size = 2 + rng.below(3)
    while picked.size < size { picked.push_unique(choices[rng.below(choices.size)]) }
    return picked.join("|")
  }

  texts: List<Text> = [
    "off|on",
    "off|eco|boost",
    "1200|2400|9600",
    "0 to 1",
    "0 to 11",
    "1 to 12",
    "-2 to 2",
    "0 to 9 by 3",
    "5 to 7 by 0.5",
    "0 to 300 by 60",
  ]
  pick(edit rng, texts)
}

pub fn any_menu_field(
  edit rng: random.Rng,
  offset: Size,
  max_size: Int,
  choices: [Reading],
  scales: [Scale] = numbers.simple_scales,
) -> Field {
  form =
    pick(edit rng, model.menu_forms(choices, scales).filter(each => each.encoding.size <= max_size))
  Field { offset, encoding: form.encoding, mapping: form.mapping }
}

// Stores some integer in the field, and returns what the screen then shows.
pub fn store_any(edit rng: random.Rng, field: Field, edit bytes: [u8]) -> Value {
  encoding = field.encoding
  :scaled(scale) = field.mapping else panic("the field has to have a scale")
  choices: List<i128> = [
    0,
    0,
    1,
    1,
    5,
    10,
    -1,
    100,
    256,
    rng.below(100_000),
    encoding.lowest(),
    encoding.highest(),
  ]
  loop {
    stored = pick(edit rng, choices)
    pattern = encoding.encode(stored) else continue
    exact = stored * scale.numerator * 1_000_000_000 / scale.denominator
    billionths = numbers.Billionths.of(exact) else continue
    bytes[field.offset..field.offset + encoding.size].copy_from(pattern[..encoding.size])
    return Value { billionths }
  }
}

// `values[setting][file]` is what the screen showed.
pub data Device { layout: List<Field>, files: List<List<u8>>, values: List<List<Value>> }

pub fn any_device(
  edit rng: random.Rng,
  file_count: Size,
  scales: [Scale] = numbers.simple_scales,
) -> Device {
  var layout = List<Field>(), size = 0
  for _ in 0..2 + rng.below(3) {
    field = any_field(edit rng, size + rng.below(2), 1 + rng.below(4), scales)
    size = field.offset + field.encoding.size
    layout.push(field)
  }

  var files = List.filled(file_count, any_bytes(edit rng, size + rng.below(3)))
  var values = List.filled(layout.size, List<Value>())
  for edit bytes in files {
    for setting, field in layout { values[setting].push(store_any(edit rng, field, edit bytes)) }
  }

  Device { layout, files, values }
}

pub fn Device.samples(self, setting: Size, used: Size) -> List<Sample> {
  List.filled_by(used, file => Sample {
    bytes: @files[file],
    value: Reading { number: @values[setting][file] },
  })
}

// A slow and obvious version of the program's rules, for the tests to compare it with. It reads
// numbers out of bytes, where the program writes bytes and looks for them.
import ./encodings { Encoding }
import ./interpretations { Field, Sample }
import ./mappings { Form, Mapping, Reading }
import ./numbers { Scale }

// Returns the integer that the bytes store, or none if they aren't valid in this encoding.
pub fn decode(encoding: Encoding, stored: [u8]) -> i128? {
  bytes = if encoding.order == :little { stored.reversed() } else { copy stored }
  var number: i128 = 0
  match encoding.kind {
    :unsigned => for byte in bytes { number = number * 256 + byte }
    :signed => {
      if bytes[0] >= 128 { number = -1 }
      for byte in bytes { number = number * 256 + byte }
    }
    :bcd => for byte in bytes {
      if byte / 16 > 9 or byte % 16 > 9 { return none }
      number = number * 100 + byte / 16 * 10 + byte % 16
    }
    :zero_padded | :space_padded => {
      text = try bytes.utf8()
      parsed = try text.trim_start().to_int()
      zeros = "0".repeat(bytes.size - "{parsed}".size)
      padded = if encoding.kind == :space_padded {
        "{parsed}".pad_start(bytes.size)
      } else if parsed < 0 {
        "-{zeros}{-parsed}"
      } else {
        "{zeros}{parsed}"
      }

      if text != padded { return none }
      number = parsed
    }
  }

  number
}

pub fn reproduces(field: Field, sample: Sample) -> Bool {
  bytes = sample.bytes.slice(field.offset, field.offset + field.encoding.size) else return false
  stored = decode(field.encoding, bytes) else return false
  stands_for(stored, field.mapping, sample.value)
}

fn stands_for(stored: i128, mapping: Mapping, reading: Reading) -> Bool {
  match mapping {
    :scaled(scale) => reading.number is some(number)
      and stored * scale.numerator * 1_000_000_000 == number.billionths * scale.denominator
    :counted(origin) => reading.position is some(position) and stored - origin == position
  }
}

// Tries every encoding and scale at every offset.
pub fn fits(samples: [Sample], scales: [Scale]) -> Set<Field> {
  var fields = Set<Field>()
  for offset in 0..samples[0].bytes.size {
    for encoding in encodings.all {
      for scale in scales {
        field = Field { offset, encoding, mapping: :scaled(scale) }
        if samples.all(sample => reproduces(field, sample)) { fields.add(field) }
      }
    }
  }

  fields
}

// Returns the integer that stands for a choice, if any does.
fn integer_for(choice: Reading, mapping: Mapping) -> i128? {
  guess: i128 = match mapping {
    :scaled(scale) =>
      (try choice.number).billionths * scale.denominator / scale.numerator / 1_000_000_000
    :counted(origin) => origin + try choice.position
  }

  if stands_for(guess, mapping, choice) { guess } else { none }
}

// The encoder proposes the bytes, which have to read back.
fn bytes_of(choice: Reading, encoding: Encoding, mapping: Mapping) -> List<u8>? {
  stored = try integer_for(choice, mapping)
  pattern = try encoding.encode(stored)
  if decode(encoding, pattern[..encoding.size]) != stored { panic("the encoder is wrong") }
  copy pattern[..encoding.size]
}

// Returns what's tried for a setting whose menu has these choices.
pub fn menu_forms(choices: [Reading], scales: [Scale]) -> List<Form> {
  var tried = scales.map(scale => Mapping.scaled(scale))
  positions = List.filled_by(choices.size, at => at)
  for origin in 0..=1 {
    is_a_scale =
      scales.any(scale => positions.all(at => stands_for(origin + at, :scaled(scale), choices[at])))
    if not is_a_scale { tried.push(:counted(origin)) }
  }

  tried
    .flat_map(mapping => encodings.all.map(encoding => Form { encoding, mapping }))
    .filter(
      form => choices.all(choice => bytes_of(choice, form.encoding, form.mapping) is not none)
    )
}

pub fn menu_fits(samples: [Sample], choices: [Reading], scales: [Scale]) -> Set<Field> {
  var fields = Set<Field>()
  for Form { encoding, mapping } in menu_forms(choices, scales) {
    for offset in 0..samples[0].bytes.size {
      field = Field { offset, encoding, mapping }
      if samples.all(sample => reproduces(field, sample)) { fields.add(field) }
    }
  }

  fields
}

// Returns the file once the field has been given this choice.
pub fn written(file: [u8], field: Field, choice: Reading) -> List<u8> {
  bytes = bytes_of(choice, field.encoding, field.mapping) else panic("it can store every choice")
  concat([file[..field.offset], bytes, file[field.offset + bytes.size..]])
}

// Returns how many of the fields still fit at worst, once one of them has been given this choice.
pub fn worst_case(fields: [Field], file: [u8], choice: Reading) -> Int {
  var most = 0
  for bytes in Set.of(fields.map(truth => written(file, truth, choice))) {
    most = max(most, fields.count(field => reproduces(field, Sample { bytes, value: choice })))
  }

  most
}

// Whether the value rules something out, whichever of the fields that can store it is the true one.
pub fn is_sure(fields: [Field], file: [u8], value: Reading) -> Bool {
  holders = fields.filter(field => bytes_of(value, field.encoding, field.mapping) is not none)
  holders.size < fields.size or worst_case(holders, file, value) < fields.size
}

// Returns the position of the choice that should be suggested, and how many fields it may leave.
pub fn best_choice(fields: [Field], file: [u8], choices: [Reading]) -> (Int, Int)? {
  leaves = choices.map(choice => worst_case(fields, file, choice))
  fewest = try leaves.min()
  if fewest < fields.size { (try leaves.find(fewest), fewest) } else { none }
}

// Returns the different files that the fields would write for this choice.
pub fn files_written(fields: [Field], file: [u8], choice: Reading) -> Set<List<u8>> {
  Set.of(fields.map(field => written(file, field, choice)))
}

// Returns the field that the table would give: of those with fewest bytes, the first in the file,
// and then the first in this list.
pub fn field_to_use(fields: [Field]) -> Field {
  smallest = fields.filter(field => fields.all(other => field.encoding.size <= other.encoding.size))
  smallest.sorted_by(field => field.offset)[0]
}

pub fn overlap(a: Field, b: Field) -> Bool {
  a.offset < b.offset + b.encoding.size and b.offset < a.offset + a.encoding.size
}

// Removes each field that overlaps the only one that another setting has left, until there's none
// to remove. Returns none if that leaves a setting with nothing.
pub fn coexisting(fitting: [List<Field>]) -> List<List<Field>>? {
  var left = copy fitting
  loop {
    before = copy left
    for a in 0..left.size {
      for b in 0..left.size {
        if a == b or fitting[a].is_empty() or left[b].size != 1 { continue }
        left[a] = left[a].filter(field => not overlap(field, left[b][0]))
        if left[a].is_empty() { return none }
      }
    }

    if left == before { return left }
  }
}

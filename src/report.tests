// Runs the command on made-up devices, and compares what it prints with the model.
import random
import server/scenarios { run_command, write_file }
import ./devices
import ./interpretations { Field, Sample }
import ./main
import ./mappings { Reading }
import ./matching
import ./model
import ./numbers { Scale, Value, simple_scales }
import ./printed { Entry, Printed }

// What a technician gives the command. `values[setting][file]` is none for a blank cell.
data Job {
  files: List<List<u8>>,
  values: List<List<Value?>>,
  added_scales: List<Scale>,
  lists_removed: Bool,
}

fn any_job(edit rng: random.Rng) -> Job {
  // One of these is tried anyway, and one gives values that a screen can't show exactly.
  added_scales = ["12.5", "1/256", "3", "0.1", "1/3"]
    .filter_map(text => Scale.read(text))
    .filter(_ => rng.below(3) == 0)
  scales = added_scales + [devices.pick(edit rng, simple_scales)]
  device = devices.any_device(edit rng, 1 + rng.below(4), scales)
  var job = Job {
    files: device.files,
    values: device.values.map(column => column.map(value => some(value))),
    added_scales,
    lists_removed: rng.below(2) == 0,
  }

  // Sometimes the technician notes a wrong value, notes a setting twice, or leaves cells blank.
  if rng.below(3) == 0 {
    job.values[0][rng.below(job.files.size)] = device.values[1][0]
  }

  if rng.below(8) == 0 { job.values.push(devices.pick(edit rng, job.values)) }
  for edit column in job.values {
    for edit cell in column {
      if rng.below(6) == 0 { cell = none }
    }
  }

  // A file may be longer than the others, or be cut short, even in the middle of a field.
  for edit bytes in job.files {
    if rng.below(4) == 0 { bytes.extend(devices.any_bytes(edit rng, 1 + rng.below(3))) }
    if rng.below(8) == 0 { bytes.truncate(rng.below(bytes.size)) }
  }

  job
}

// Each value is read from any few bytes of one short file, so the settings compete for places. Most
// of the bytes are high, which leaves no doubt about a sign, so that many settings are settled.
fn crowded_job(edit rng: random.Rng) -> Job {
  bytes = List.filled_by(6 + rng.below(8), _ => devices.pick(edit rng, [
    u8(0xa1),
    0xb3,
    0xc7,
    0xdf,
    0x1f,
  ]))
  var values = List<List<Value?>>()
  for _ in 0..3 + rng.below(3) {
    size = 1 + rng.below(3)
    var number: i128 = 0
    for byte in bytes[rng.below(bytes.size - size + 1)..][..size] { number = number * 256 + byte }
    values.push([numbers.parse_value("{number}")])
  }

  Job { files: [bytes], values, added_scales: [], lists_removed: true }
}

fn Job.scales(self) -> List<Scale> {
  simple_scales + @added_scales.filter(scale => not simple_scales.has(scale))
}

// Returns the positions of the files that have a value for the setting.
fn Job.noted_in(self, setting: Size) -> List<Int> {
  List.filled_by(@files.size, file => file).filter(file => @values[setting][file] is not none)
}

fn Job.samples(self, setting: Size) -> List<Sample> {
  @noted_in(setting)
    .map(file => Sample { bytes: @files[file], value: Reading { number: @values[setting][file] } })
}

// Saves the files and the notes, and returns the command's exit code and its report.
fn Job.run(self) -> (Int, Printed) {
  var csv = "file,{List.filled_by(@values.size, at => "{at}").join(",")}"
  for file, bytes in @files {
    write_file("d/f{file}", bytes)
    cells = @values.map(column => column[file].map(value => "{value}") else "")
    csv.add("\nf{file},{cells.join(",")}")
  }

  write_file("d/notes.csv", csv)
  var arguments = @added_scales.map(scale => "--scale {scale}") + ["d"]
  if @lists_removed { arguments.push("--removed") }
  result = run_command(arguments.join(" "))
  expect result.stderr == ""
  (result.exit_code, printed.read(result.stdout, @values.size, @scales()))
}

fn expect_each_once(listed: [Field], expected: [Field]) {
  expect Set.of(listed) == Set.of(expected) and listed.size == expected.size
}

// `fitting` has each setting's fits, and `left` has those that can coexist.
fn expect_removals(job: Job, report: Printed, fitting: [List<Field>], left: [List<Field>]) {
  var total = 0
  for at, entry in report.entries {
    gone = fitting[at].filter(field => not left[at].has(field))
    total += gone.size
    expect_each_once(entry.removed.map(((_, field)) => field), gone.filter(_ => job.lists_removed))
    for (by, field) in entry.removed {
      expect by != at and report.entries[by].is_settled
      expect left[by].all(other => model.overlap(field, other))
    }
  }

  counts = report.other_lines
    .filter(line => line.starts_with("Removed "))
    .map(line => printed.numbers_in(line)[0])
  expect counts == [total].filter(_ => total > 0 and not job.lists_removed)
}

fn Job.fitting(self) -> List<List<Field>> {
  List.filled_by(@values.size, at => {
    samples = @samples(at)
    if samples.is_empty() { List<Field>() } else { model.fits(samples, @scales()).keys() }
  })
}

// Returns the lines that should explain why nothing is listed for a setting.
fn Job.excuse(self, setting: Size) -> List<Text> {
  samples = @samples(setting)
  if samples.is_empty() { return ["{setting}: no value was noted"] }

  var earlier = 0
  while not model.fits(samples[..=earlier], @scales()).is_empty() { earlier += 1 }
  file = "f{@noted_in(setting)[earlier]}"
  reason = match earlier {
    0 => "No encoding and scale that was tried gives its value in {file}."
    1 => "{file} rules out all that fit the 1 example before it."
    else => "{file} rules out all that fit the {earlier} examples before it."
  }

  ["{setting}: nothing fits", "  {reason}"]
}

// The settings that a clash names are enough to explain it, and each has a part in it.
fn expect_clash(line: Str, fitting: [List<Field>]) {
  named = printed.numbers_in(line)
  expect model.coexisting(named.map(at => fitting[at])) is none

  (crowded, others) = (named[0], printed.numbers_in(line.cut_text(", once room").0)[1..])
  expect line.starts_with("No layout: ") and not fitting[crowded].is_empty()
  expect Set.of(named).size == named.size
  for field in fitting[crowded] {
    expect others.any(other => fitting[other].any(each => model.overlap(field, each)))
  }

  for other in others { expect compete(fitting[crowded], fitting[other]) }

  for behind in named[1 + others.size..] {
    expect named[1..].any(other => other != behind and compete(fitting[behind], fitting[other]))
  }
}

fn compete(a: [Field], b: [Field]) -> Bool {
  a.any(field => b.any(other => model.overlap(field, other)))
}

fn expect_same_as_model(job: Job) {
  fitting = job.fitting()
  coexisting = model.coexisting(fitting)
  left = coexisting else fitting
  scenarios.run(main.main, autostart: false, () => {
    (exit_code, report) = job.run()
    for at, entry in report.entries {
      expect_each_once(entry.listed, left[at])
      expect entry.is_settled == (left[at].size == 1 and coexisting is not none)
      for other, settled in report.entries {
        if other == at or not settled.is_settled { continue }
        expect not entry.listed.any(field => model.overlap(field, settled.listed[0]))
      }
    }

    for at, entry in report.entries {
      if entry.is_settled {
        values = Set.of(job.values[at].filter_map(cell => cell))
        expect entry.may_be_chance == (values.size == 1)
      } else if left[at].is_empty() {
        expect entry.lines == job.excuse(at)
      } else {
        expect printed.numbers_in(entry.lines[0]) == [at, left[at].size]
      }
    }

    if coexisting is none {
      expect_clash(report.other_lines[0], fitting)
    } else {
      settled = left.count(fields => fields.size == 1)
      expect report.other_lines[0] == "Layout: {settled} of {left.size} settings settled"
    }

    expect_removals(job, report, fitting, left)
    misfits =
      List.filled_by(left.size, at => left[at].is_empty() and not job.samples(at).is_empty())
    expect exit_code == if coexisting is none or misfits.has(true) { 1 } else { 0 }
  })
}

test "the report lists what the model does, and settles only what has one fit" (seed: u32)
    with scenarios {
  var rng = random.new(seed)
  expect_same_as_model(any_job(edit rng))
}

test "so does a report on settings that compete for the same bytes" (seed: u32) with scenarios {
  var rng = random.new(seed)
  expect_same_as_model(crowded_job(edit rng))
}

test "doing what the report says next leaves no more than it promises" (seed: u32) with scenarios {
  var rng = random.new(seed)
  var job = any_job(edit rng)
  scenarios.run(main.main, autostart: false, () => {
    (_, before) = job.run()
    at = before.other_lines.find_where(line => line.starts_with("Next: ")) else {
      expect before.entries.all(entry => entry.listed.size <= 1)
      return
    }

    words = before.other_lines[at].words().map(word => word.trim_suffix(","))
    start = words[3][1..].to_int() else panic("that's a file")
    setting = words[6].to_int() else panic("that's a setting")
    number = numbers.parse_value(words[8]) else panic("that's a value")
    value = Reading { number }
    [at_most, count] = printed.numbers_in(before.other_lines[at + 1]) else panic("it has a promise")
    expect before.other_lines[at + 1]
      == "If the device takes that value and no other byte changes, at most {at_most} of the {count.with_commas()} interpretations will be left."

    listed = before.entries[setting].listed[..]
    expect start == job.noted_in(setting).last() and at_most < count and count == listed.size

    // The device meets just those two conditions.
    holders =
      listed.filter(field => matching.bytes_for(value, field.encoding, field.mapping) is not none)
    truth = devices.pick(edit rng, holders)
    pattern = matching.bytes_for(value, truth.encoding, truth.mapping) else panic("it's a holder")
    var bytes = copy job.files[start]
    bytes[truth.offset..][..truth.encoding.size].copy_from(pattern[..truth.encoding.size])
    job.files.push(bytes)
    for other, edit column in job.values {
      column.push(if other == setting { number } else { none })
    }

    (_, after) = job.run()
    survivors = listed.filter(field => model.reproduces(field, Sample { bytes, value }))
    expect survivors.has(truth) and survivors.size <= at_most

    // A clash puts back what was removed for overlapping.
    if after.other_lines[0].starts_with("Layout: ") {
      expect Set.of(survivors).has_all(Set.of(after.entries[setting].listed))
    }
  })
}

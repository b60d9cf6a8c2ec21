// Runs the command on made-up devices, and compares what it prints with the model.
import random
import server/scenarios { run_command, write_file }
import ./main
import ./model
import ./numbers { Scale, Value, simple_scales }
import ./printed { Entry, Printed }
import ./search { Field, Sample }

// What a technician gives the command. `values[setting][file]` is none for a blank cell.
data Job {
  files: List<List<u8>>,
  values: List<List<Value?>>,
  added_scales: List<Scale>,
  lists_removed: Bool,
}

fn any_job(edit rng: random.Rng) -> Job {
  // One of these is tried anyway, and one gives values that a screen can't show exactly.
  added_scales = ["12.5", "1/256", "3", "0.1", "1/3"]
    .filter_map(text => Scale.read(text))
    .filter(_ => rng.below(3) == 0)
  scales = added_scales + [model.pick(edit rng, simple_scales)]
  device = model.any_device(edit rng, 1 + rng.below(4), scales)
  var job = Job {
    files: device.files,
    values: device.values.map(column => column.map(value => some(value))),
    added_scales,
    lists_removed: rng.below(2) == 0,
  }

  // Sometimes the technician notes a wrong value, notes a setting twice, or leaves cells blank.
  if rng.below(3) == 0 {
    job.values[0][rng.below(job.files.size)] = device.values[1][0]
  }

  if rng.below(8) == 0 { job.values.push(model.pick(edit rng, job.values)) }
  for edit column in job.values {
    for edit cell in column {
      if rng.below(6) == 0 { cell = none }
    }
  }

  // A file may be longer than the others, or be cut short, even in the middle of a field.
  for edit bytes in job.files {
    if rng.below(4) == 0 { bytes.extend(model.any_bytes(edit rng, 1 + rng.below(3))) }
    if rng.below(8) == 0 { bytes.truncate(rng.below(bytes.size)) }
  }

  job
}

fn Job.scales(self) -> List<Scale> {
  simple_scales + @added_scales.filter(scale => not simple_scales.has(scale))
}

// Returns the positions of the files that have a value for the setting.
fn Job.noted_in(self, setting: Size) -> List<Int> {
  List.filled_by(@files.size, file => file).filter(file => @values[setting][file] is not none)
}

fn Job.samples(self, setting: Size) -> List<Sample> {
  @noted_in(setting).map(file => Sample {
    bytes: @files[file],
    value: @values[setting][file] else panic("it's noted"),
  })
}

// Saves the files and the notes, and returns the command's exit code and its report.
fn Job.run(self) -> (Int, Printed) {
  var csv = "file,{List.filled_by(@values.size, at => "{at}").join(",")}"
  for file, bytes in @files {
    write_file("d/f{file}", bytes)
    cells = @values.map(column => column[file].map(value => "{value}") else "")
    csv.add("\nf{file},{cells.join(",")}")
  }

  write_file("d/notes.csv", csv)
  var arguments = @added_scales.map(scale => "--scale {scale}") + ["d"]
  if @lists_removed { arguments.push("--removed") }
  result = run_command(arguments.join(" "))
  expect result.stderr == ""
  (result.exit_code, printed.read(result.stdout, @values.size, @scales()))
}

fn expect_each_once(listed: [Field], expected: [Field]) {
  expect Set.of(listed) == Set.of(expected) and listed.size == expected.size
}

// `fitting` has each setting's fits, and `left` has those that can coexist.
fn expect_removals(job: Job, report: Printed, fitting: [List<Field>], left: [List<Field>]) {
  var total = 0
  for at, entry in report.entries {
    gone = fitting[at].filter(field => not left[at].has(field))
    total += gone.size
    expect_each_once(entry.removed.map(((_, field)) => field), gone.filter(_ => job.lists_removed))
    for (by, field) in entry.removed {
      expect by != at and not left[by].is_empty()
      expect left[by].all(other => model.overlap(field, other))
    }
  }

  counts = report.other_lines
    .filter(line => line.starts_with("Removed "))
    .map(line => printed.numbers_in(line)[0])
  expect counts == [total].filter(_ => total > 0 and not job.lists_removed)
}

test "the report lists what the model does, and settles only what has one fit" (seed: u32)
    with scenarios {
  var rng = random.new(seed)
  job = any_job(edit rng)
  fitting = List.filled_by(job.values.size, at => {
    samples = job.samples(at)
    if samples.is_empty() { List<Field>() } else { model.fits(samples, job.scales()).keys() }
  })

  coexisting = model.coexisting(fitting)
  left = coexisting else fitting
  scenarios.run(main.main, autostart: false, () => {
    (exit_code, report) = job.run()
    for at, entry in report.entries {
      expect_each_once(entry.listed, left[at])
      expect entry.is_settled == (left[at].size == 1 and coexisting is not none)
      for other, settled in report.entries {
        if other == at or not settled.is_settled { continue }
        expect not entry.listed.any(field => model.overlap(field, settled.listed[0]))
      }
    }

    expect_removals(job, report, fitting, left)
    misfits =
      List.filled_by(left.size, at => left[at].is_empty() and not job.samples(at).is_empty())
    expect exit_code == if coexisting is none or misfits.has(true) { 1 } else { 0 }
  })
}

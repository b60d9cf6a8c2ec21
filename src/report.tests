// Runs the command on drawn jobs, with menus and without, and compares its report with the model.
import random
import server/scenarios { run_command, write_file }
import ./devices
import ./interpretations { Field, Sample }
import ./jobs { Column, Job }
import ./main
import ./mappings { Reading }
import ./matching
import ./model
import ./numbers
import ./printed { Entry, Printed }

fn expect_each_once(listed: [Field], expected: [Field]) {
  expect Set.of(listed) == Set.of(expected) and listed.size == expected.size
}

// `fitting` has each setting's fits, and `left` has those that can coexist.
fn expect_removals(job: Job, report: Printed, fitting: [List<Field>], left: [List<Field>]) {
  var total = 0
  for at, entry in report.entries {
    gone = fitting[at].filter(field => not left[at].has(field))
    total += gone.size
    expect_each_once(entry.removed.map(((_, field)) => field), gone.filter(_ => job.lists_removed))
    for (by, field) in entry.removed {
      expect by != at and report.entries[by].is_settled
      expect left[by].all(other => model.overlap(field, other))
    }
  }

  counts = report.other_lines
    .filter(line => line.starts_with("Removed "))
    .map(line => printed.numbers_in(line)[0])
  expect counts == [total].filter(_ => total > 0 and not job.lists_removed)
}

fn model_fits(job: Job, column: Column, samples: [Sample]) -> List<Field> {
  if samples.is_empty() { return [] }
  match column.menu {
    some(menu) => model.menu_fits(samples, menu.choices, job.scales()).keys()
    none => model.fits(samples, job.scales()).keys()
  }
}

// Returns the lines that should explain why nothing is listed for a setting.
fn excuse(job: Job, setting: Size) -> List<Text> {
  column = job.columns[setting]
  samples = job.samples(column)
  if samples.is_empty() { return ["{setting}: no value was noted"] }

  var earlier = 0
  while not model_fits(job, column, samples[..=earlier]).is_empty() { earlier += 1 }
  file = "f{column.noted_in()[earlier]}"
  reason = match earlier {
    0 => "No encoding and scale that was tried gives its value in {file}."
    1 => "{file} rules out all that fit the 1 example before it."
    else => "{file} rules out all that fit the {earlier} examples before it."
  }

  ["{setting}: nothing fits", "  {reason}"]
}

// The settings that a clash names are enough to explain it, and each has a part in it.
fn expect_clash(line: Str, fitting: [List<Field>]) {
  named = printed.numbers_in(line)
  expect model.coexisting(named.map(at => fitting[at])) is none

  (crowded, others) = (named[0], printed.numbers_in(line.cut_text(", once room").0)[1..])
  expect line.starts_with("No layout: ") and not fitting[crowded].is_empty()
  expect Set.of(named).size == named.size
  for field in fitting[crowded] {
    expect others.any(other => fitting[other].any(each => model.overlap(field, each)))
  }

  for other in others { expect compete(fitting[crowded], fitting[other]) }

  for behind in named[1 + others.size..] {
    expect named[1..].any(other => other != behind and compete(fitting[behind], fitting[other]))
  }
}

fn compete(a: [Field], b: [Field]) -> Bool {
  a.any(field => b.any(other => model.overlap(field, other)))
}

// What the model makes of a setting that has a menu and several interpretations.
type Ending =
  | no_menu_advice
  | sure(choice: Text, leaves: Int)
  | differs(choice: Text)
  | alike(Field)

fn ending_for(job: Job, column: Column, fields: [Field]) -> Ending {
  menu = column.menu else return :no_menu_advice
  if fields.size < 2 { return :no_menu_advice }
  file = job.files[column.last_noted()]
  if model.best_choice(fields, file, menu.choices) is some((at, leaves)) {
    return :sure(menu.label(menu.choices[at]), leaves)
  }

  for choice in menu.choices {
    if model.files_written(fields, file, choice).size > 1 { return :differs(menu.label(choice)) }
  }

  :alike(model.field_to_use(fields))
}

// Returns the line that should end the section on the setting at position `at`, if any should.
fn last_line(job: Job, at: Size, endings: [Ending], has_clash: Bool) -> Text? {
  match endings[at] {
    :no_menu_advice => none
    :sure(choice, _) => "  To tell them apart, try {choice}."
    :differs(choice) => "  No choice is sure to tell them apart, but they differ on {choice}."
    :alike(_) if has_clash => none
    :alike(own) => {
      var others = List<Text>()
      for other, ending in endings {
        if other != at and ending is :alike(theirs) and model.overlap(own, theirs) {
          others.push("{other}")
        }
      }

      if not others.is_empty() {
        "  Not usable: it shares a byte with {others.join(", ")}."
      } else if job.columns[at].has_changed() {
        "  Usable: they all write the same file for every choice."
      } else {
        "  Usable: they all write the same file for every choice (never changed, so it may fit by chance)."
      }
    }
  }
}

fn expect_next_choice(job: Job, report: Printed, endings: [Ending]) {
  var expected = List<Text>(), most = 0
  for at, ending in endings {
    count = report.entries[at].listed.size
    if ending is :sure(choice, leaves) and count - leaves > most {
      most = count - leaves
      expected = [
        "Next: start from f{job.columns[at].last_noted()}, change only {at}, to {choice}, and save a new example.",
        "If the device takes that value and no other byte changes, at most {leaves} of the {count.with_commas()} interpretations will be left.",
      ]
    }
  }

  expect report.other_lines.last_items(expected.size) == expected
}

// The harm that mustn't happen: a file that depends on which interpretation the technician picks.
fn expect_safe_to_use(job: Job, column: Column, fields: [Field]) {
  menu = column.menu else panic("only a setting with a menu is usable")
  for file in column.noted_in() {
    for choice in menu.choices {
      expect model.files_written(fields, job.files[file], choice).size == 1
    }
  }
}

fn expect_same_as_model(job: Job) {
  fitting = job.columns.map(column => model_fits(job, column, job.samples(column)))
  coexisting = model.coexisting(fitting)
  has_clash = coexisting is none
  left = coexisting else fitting
  endings = List.filled_by(left.size, at => ending_for(job, job.columns[at], left[at]))

  scenarios.run(main.main, autostart: false, () => {
    (exit_code, report) = job.run()
    var usable = 0, has_misfit = false
    for at, entry in report.entries {
      column = job.columns[at]
      expect_each_once(entry.listed, left[at])
      expect entry.is_settled == (left[at].size == 1 and not has_clash)
      for other, settled in report.entries {
        if other == at or not settled.is_settled { continue }
        expect not entry.listed.any(field => model.overlap(field, settled.listed[0]))
      }

      if entry.is_settled {
        expect entry.may_be_chance != column.has_changed() and entry.lines.is_empty()
      } else if left[at].is_empty() {
        expect entry.lines == excuse(job, at)
        if not column.noted_in().is_empty() { has_misfit = true }
      } else {
        expect printed.numbers_in(entry.lines[0]) == [at, left[at].size] and entry.lines.size <= 2
        expect column.menu is none or entry.lines.get(1) == last_line(job, at, endings, has_clash)
      }

      if entry.lines.any(line => line.starts_with("  Usable")) {
        usable += 1
        expect_safe_to_use(job, column, entry.listed)
      }
    }

    if has_clash {
      expect_clash(report.other_lines[0], fitting)
    } else {
      settled = left.count(fields => fields.size == 1)
      more = if usable > 0 { ", {usable} more usable" } else { "" }
      expect report.other_lines[0] == "Layout: {settled} of {left.size} settings settled{more}"
    }

    expect_removals(job, report, fitting, left)
    expect_next_choice(job, report, endings)
    expect exit_code == if has_clash or has_misfit { 1 } else { 0 }
  })
}

test "the report lists what the model does, and settles only what has one fit" (seed: u32)
    with scenarios {
  var rng = random.new(seed)
  expect_same_as_model(jobs.any_job(edit rng))
}

test "so does a report on settings that compete for the same bytes" (seed: u32) with scenarios {
  var rng = random.new(seed)
  expect_same_as_model(jobs.crowded_job(edit rng))
}

test "with menus, the report says what the model does" (seed: u32) with scenarios {
  var rng = random.new(seed)
  expect_same_as_model(jobs.any_menu_job(edit rng))
}

test "so does a report on settings with menus that overlap" (seed: u32) with scenarios {
  var rng = random.new(seed)
  expect_same_as_model(jobs.crowded_menu_job(edit rng))
}

test "doing what the report says next leaves no more than it promises" (seed: u32) with scenarios {
  var rng = random.new(seed)
  var job = jobs.any_job(edit rng)
  scenarios.run(main.main, autostart: false, () => {
    (_, before) = job.run()
    at = before.other_lines.find_where(line => line.starts_with("Next: ")) else {
      expect before.entries.all(entry => entry.listed.size <= 1)
      return
    }

    words = before.other_lines[at].words().map(word => word.trim_suffix(","))
    start = words[3][1..].to_int() else panic("that's a file")
    setting = words[6].to_int() else panic("that's a setting")
    number = numbers.parse_value(words[8]) else panic("that's a value")
    value = Reading { number }
    [at_most, count] = printed.numbers_in(before.other_lines[at + 1]) else panic("it has a promise")
    expect before.other_lines[at + 1]
      == "If the device takes that value and no other byte changes, at most {at_most} of the {count.with_commas()} interpretations will be left."

    listed = before.entries[setting].listed[..]
    expect start == job.columns[setting].last_noted() and at_most < count and count == listed.size

    // The device meets just those two conditions.
    holders =
      listed.filter(field => matching.bytes_for(value, field.encoding, field.mapping) is not none)
    truth = devices.pick(edit rng, holders)
    pattern = matching.bytes_for(value, truth.encoding, truth.mapping) else panic("it's a holder")
    var bytes = copy job.files[start]
    bytes[truth.offset..][..truth.encoding.size].copy_from(pattern[..truth.encoding.size])
    job.files.push(bytes)
    for other, edit column in job.columns {
      column.cells.push(if other == setting { value } else { none })
    }

    (_, after) = job.run()
    survivors = listed.filter(field => model.reproduces(field, Sample { bytes, value }))
    expect survivors.has(truth) and survivors.size <= at_most

    // A clash puts back what was removed for overlapping.
    if after.other_lines[0].starts_with("Layout: ") {
      expect Set.of(survivors).has_all(Set.of(after.entries[setting].listed))
    }
  })
}

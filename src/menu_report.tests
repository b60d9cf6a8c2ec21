// Runs the command with --menus on made-up devices, and compares what it prints with the model.
import random
import server/scenarios { read_file, run_command, write_file }
import ./devices
import ./interpretations { Field, Sample }
import ./main
import ./mappings { Reading }
import ./menus { Menu }
import ./model
import ./numbers { simple_scales }
import ./printed { Printed }

// Every setting has a menu on the device, but the technician may not have given it.
data Column { text: Text, menu: Menu, is_given: Bool, cells: List<Reading?> }

data Job { files: List<List<u8>>, columns: List<Column> = [] }

fn any_job(edit rng: random.Rng) -> Job {
  var job = Job { files: List.filled(1 + rng.below(4), List<u8>()) }
  for _ in 0..2 + rng.below(3) {
    text = devices.any_menu(edit rng)
    menu = menus.parse(text)
    field = devices.any_menu_field(edit rng, 0, 1 + rng.below(2), menu.choices)
    after = devices.any_bytes(edit rng, rng.below(2))
    var cells = List<Reading?>()
    for edit bytes in job.files {
      choice = devices.pick(edit rng, menu.choices)
      bytes.extend(model.written(List.filled(field.encoding.size, u8(0)) + after, field, choice))

      // Sometimes the technician leaves a cell blank, or notes a wrong choice.
      cells.push(match rng.below(12) {
        0 => none
        1 => devices.pick(edit rng, menu.choices)
        else => choice
      })
    }

    is_given = menu.choices[0].number is none or rng.below(5) > 0
    job.columns.push(Column { text, menu, is_given, cells })
  }

  if rng.below(3) == 0 { job.columns.push(devices.pick(edit rng, job.columns)) }
  job
}

// Each setting is one or two bytes of a short file, and its other choice changes just one of them.
// So many are usable alone, and overlap another in a byte that only one of the two changes.
fn crowded_job(edit rng: random.Rng) -> Job {
  bytes = List.filled_by(3 + rng.below(4), at => u8(0x1b + 0x10 * at))
  var job = Job { files: [bytes] }
  for _ in 0..2 + rng.below(3) {
    size = 1 + rng.below(2)
    var number = 0
    for byte in bytes[rng.below(bytes.size - size + 1)..][..size] { number = number * 256 + byte }
    text = "{number}|{number + 256.pow(rng.below(size))}"
    menu = menus.parse(text)
    job.columns.push(Column { text, menu, is_given: true, cells: [menu.choices[0]] })
  }

  job
}

// Returns the positions of the files that have a value in this column.
fn Column.noted_in(self) -> List<Int> {
  List.filled_by(@cells.size, file => file).filter(file => @cells[file] is not none)
}

fn Column.last_noted(self) -> Int { @noted_in().last() else panic("it's noted") }

fn Job.fits(self, column: Column, files: [Int]) -> List<Field> {
  samples = files.map(file => Sample {
    bytes: @files[file],
    value: column.cells[file] else panic("it's noted"),
  })

  if samples.is_empty() { return [] }
  if not column.is_given { return model.fits(samples, simple_scales).keys() }
  model.menu_fits(samples, column.menu.choices, simple_scales).keys()
}

fn Job.run(self) -> (Int, Printed) {
  var notes = "file", menu_rows = "setting,menu"
  for at, column in @columns {
    notes.add(",{at}")
    if column.is_given { menu_rows.add("\n{at},{column.text}") }
  }

  for file, bytes in @files {
    write_file("d/f{file}", bytes)
    cells = @columns.map(column => column.cells[file].map(each => column.menu.label(each)) else "")
    notes.add("\nf{file},{cells.join(",")}")
  }

  write_file("d/notes.csv", notes)
  write_file("menus.csv", menu_rows)
  result = run_command("d --menus menus.csv")
  expect result.stderr == ""
  (result.exit_code, printed.read(result.stdout, @columns.size, simple_scales))
}

// What the model makes of a setting that has a menu and several interpretations.
type Ending =
  | no_menu_advice
  | sure(choice: Text, leaves: Int)
  | differs(choice: Text)
  | alike(Field)

fn Job.ending(self, column: Column, fields: [Field]) -> Ending {
  if not column.is_given or fields.size < 2 { return :no_menu_advice }
  file = @files[column.last_noted()]
  menu = column.menu
  if model.best_choice(fields, file, menu.choices) is some((at, leaves)) {
    return :sure(menu.label(menu.choices[at]), leaves)
  }

  for choice in menu.choices {
    if model.files_written(fields, file, choice).size > 1 { return :differs(menu.label(choice)) }
  }

  :alike(model.field_to_use(fields))
}

// Returns the line that should end the section on the setting at position `at`, if any should.
fn Job.last_line(self, at: Size, endings: [Ending], has_clash: Bool) -> Text? {
  match endings[at] {
    :no_menu_advice => none
    :sure(choice, _) => "  To tell them apart, try {choice}."
    :differs(choice) => "  No choice is sure to tell them apart, but they differ on {choice}."
    :alike(_) if has_clash => none
    :alike(own) => {
      var others = List<Text>()
      for other, ending in endings {
        if other != at and ending is :alike(theirs) and model.overlap(own, theirs) {
          others.push("{other}")
        }
      }

      if not others.is_empty() {
        "  Not usable: it shares a byte with {others.join(", ")}."
      } else if Set.of(@columns[at].cells.filter_map(cell => cell)).size > 1 {
        "  Usable: they all write the same file for every choice."
      } else {
        "  Usable: they all write the same file for every choice (never changed, so it may fit by chance)."
      }
    }
  }
}

fn Job.expect_next(self, report: Printed, endings: [Ending]) {
  var expected = List<Text>(), most = 0
  for at, ending in endings {
    count = report.entries[at].listed.size
    if ending is :sure(choice, leaves) and count - leaves > most {
      most = count - leaves
      expected = [
        "Next: start from f{@columns[at].last_noted()}, change only {at}, to {choice}, and save a new example.",
        "If the device takes that value and no other byte changes, at most {leaves} of the {count.with_commas()} interpretations will be left.",
      ]
    }
  }

  expect report.other_lines.last_items(expected.size) == expected
}

// The harm that mustn't happen: a file that depends on which interpretation the technician picks.
fn Job.expect_safe_to_use(self, column: Column, fields: [Field]) {
  for file in column.noted_in() {
    for choice in column.menu.choices {
      expect model.files_written(fields, @files[file], choice).size == 1
    }
  }
}

fn expect_same_as_model(job: Job) {
  fitting = job.columns.map(column => job.fits(column, column.noted_in()))
  coexisting = model.coexisting(fitting)
  has_clash = coexisting is none
  left = coexisting else fitting
  endings = List.filled_by(left.size, at => job.ending(job.columns[at], left[at]))

  scenarios.run(main.main, autostart: false, () => {
    (exit_code, report) = job.run()
    var usable = 0, has_misfit = false
    for at, entry in report.entries {
      column = job.columns[at]
      noted = column.noted_in()
      expect Set.of(entry.listed) == Set.of(left[at]) and entry.listed.size == left[at].size
      expect entry.is_settled == (left[at].size == 1 and not has_clash)
      if left[at].is_empty() and not noted.is_empty() {
        has_misfit = true
        var earlier = 0
        while not job.fits(column, noted[..=earlier]).is_empty() { earlier += 1 }
        expect entry.lines[0] == "{at}: nothing fits"
          and entry.lines[1].contains("f{noted[earlier]}")
      } else if column.is_given {
        expect entry.lines.size <= 2 and entry.lines.get(1) == job.last_line(at, endings, has_clash)
      }

      if entry.lines.any(line => line.starts_with("  Usable")) {
        usable += 1
        job.expect_safe_to_use(column, entry.listed)
      }
    }

    settled = left.count(fields => fields.size == 1)
    more = if usable > 0 { ", {usable} more usable" } else { "" }
    expect has_clash
      or report.other_lines[0] == "Layout: {settled} of {left.size} settings settled{more}"
    job.expect_next(report, endings)
    expect exit_code == if has_clash or has_misfit { 1 } else { 0 }
  })
}

test "with menus, the report says what the model does" (seed: u32) with scenarios {
  var rng = random.new(seed)
  expect_same_as_model(any_job(edit rng))
}

test "so does a report on settings with menus that overlap" (seed: u32) with scenarios {
  var rng = random.new(seed)
  expect_same_as_model(crowded_job(edit rng))
}

test "--layout saves what the report calls settled or usable, and changes no answer" (seed: u32)
    with scenarios {
  var rng = random.new(seed)
  job = any_job(edit rng)
  scenarios.run(main.main, autostart: false, () => {
    (_, report) = job.run()
    expect run_command("d --menus menus.csv --layout d/out.csv")
      == run_command("d --menus menus.csv")
    expect read_file("d/out.csv") == report.layout_table()
  })
}

test "no two rows of a saved table share a byte" (seed: u32, is_crowded: Bool) with scenarios {
  var rng = random.new(seed)
  job = if is_crowded { crowded_job(edit rng) } else { any_job(edit rng) }
  scenarios.run(main.main, autostart: false, () => {
    _ = job.run()
    _ = run_command("d --menus menus.csv --layout out.csv")
    saved = read_file("out.csv") else panic("the table was saved")
    var end = 0
    for row in saved.lines()[1..] {
      cells = row.split(',').list()
      offset = cells[2][2..].parse_digits(16) else panic("that's the offset")
      expect offset >= end
      end = offset + (cells[3].to_int() else panic("that's the size"))
    }
  })
}

// Draws what a technician might give the command, and runs the command on it. Each setting is named
// by its position, and the files are f0, f1 and so on.
import random
import server/scenarios { run_command, write_file }
import ./devices
import ./interpretations { Sample }
import ./mappings { Reading }
import ./menus { Menu }
import ./model
import ./numbers { Scale, simple_scales }
import ./printed { Printed }

// A setting's noted values, with none for a blank cell, and its menu if that's given.
pub data Column { cells: List<Reading?>, menu: Menu? = none, menu_text: Text = "" }

pub data Job {
  files: List<List<u8>>,
  columns: List<Column> = [],
  has_menu_table: Bool = false,
  added_scales: List<Scale> = [],
  lists_removed: Bool = false,
}

// Returns the positions of the files that have a value in this column.
pub fn Column.noted_in(self) -> List<Int> {
  List.filled_by(@cells.size, file => file).filter(file => @cells[file] is not none)
}

pub fn Column.last_noted(self) -> Int { @noted_in().last() else panic("it's noted") }

pub fn Column.has_changed(self) -> Bool { Set.of(@cells.filter_map(cell => cell)).size > 1 }

fn Column.cell_text(self, file: Size) -> Text {
  value = @cells[file] else return ""
  @menu?.label(value) else "{value.as_number()}"
}

pub fn Job.scales(self) -> List<Scale> {
  simple_scales + @added_scales.filter(scale => not simple_scales.has(scale))
}

pub fn Job.samples(self, column: Column) -> List<Sample> {
  column.noted_in()
    .map(file => Sample { bytes: @files[file], value: column.cells[file] else panic("it's noted") })
}

pub fn Job.arguments(self) -> Text {
  var arguments = @added_scales.map(scale => "--scale {scale}") + ["d"]
  if @has_menu_table { arguments.push("--menus menus.csv") }
  if @lists_removed { arguments.push("--removed") }
  arguments.join(" ")
}

// Saves the files, the notes and the menus, and returns the command's exit code and its report.
pub fn Job.run(self) -> (Int, Printed) {
  var notes = "file", menu_rows = "setting,menu"
  for at, column in @columns {
    notes.add(",{at}")
    if column.menu is not none { menu_rows.add("\n{at},{column.menu_text}") }
  }

  for file, bytes in @files {
    write_file("d/f{file}", bytes)
    notes.add("\nf{file},{@columns.map(column => column.cell_text(file)).join(",")}")
  }

  write_file("d/notes.csv", notes)
  if @has_menu_table { write_file("menus.csv", menu_rows) }
  result = run_command(@arguments())
  expect result.stderr == ""
  (result.exit_code, printed.read(result.stdout, @columns.size, @scales()))
}

pub fn any_job(edit rng: random.Rng) -> Job {
  // One of these is tried anyway, and one gives values that a screen can't show exactly.
  added_scales = ["12.5", "1/256", "3", "0.1", "1/3"]
    .filter_map(text => Scale.read(text))
    .filter(_ => rng.below(3) == 0)
  scales = added_scales + [devices.pick(edit rng, simple_scales)]
  device = devices.any_device(edit rng, 1 + rng.below(4), scales)
  var job = Job {
    files: device.files,
    columns: device.values.map(values => Column {
      cells: values.map(number => some(Reading { number })),
    }),
    added_scales,
    lists_removed: rng.below(2) == 0,
  }

  // Sometimes the technician notes a wrong value, notes a setting twice, or leaves cells blank.
  if rng.below(3) == 0 {
    job.columns[0].cells[rng.below(job.files.size)] = Reading { number: device.values[1][0] }
  }

  if rng.below(8) == 0 { job.columns.push(devices.pick(edit rng, job.columns)) }
  for edit column in job.columns {
    for edit cell in column.cells {
      if rng.below(6) == 0 { cell = none }
    }
  }

  // A file may be longer than the others, or be cut short, even in the middle of a field.
  for edit bytes in job.files {
    if rng.below(4) == 0 { bytes.extend(devices.any_bytes(edit rng, 1 + rng.below(3))) }
    if rng.below(8) == 0 { bytes.truncate(rng.below(bytes.size)) }
  }

  job
}

// Each value is read from any few bytes of one short file, so the settings compete for places. Most
// of the bytes are high, which leaves no doubt about a sign, so that many settings are settled.
pub fn crowded_job(edit rng: random.Rng) -> Job {
  bytes = List.filled_by(6 + rng.below(8), _ => devices.pick(edit rng, [
    u8(0xa1),
    0xb3,
    0xc7,
    0xdf,
    0x1f,
  ]))
  var job = Job { files: [bytes], lists_removed: true }
  for _ in 0..3 + rng.below(3) {
    size = 1 + rng.below(3)
    var number: i128 = 0
    for byte in bytes[rng.below(bytes.size - size + 1)..][..size] { number = number * 256 + byte }
    job.columns.push(Column { cells: [Reading { number: numbers.parse_value("{number}") }] })
  }

  job
}

// Every setting has a menu on the device, but the technician may not have given it.
pub fn any_menu_job(edit rng: random.Rng) -> Job {
  var job = Job { files: List.filled(1 + rng.below(4), List<u8>()), has_menu_table: true }
  for _ in 0..2 + rng.below(3) {
    text = devices.any_menu(edit rng)
    menu = menus.parse(text)
    field = devices.any_menu_field(edit rng, 0, 1 + rng.below(2), menu.choices)
    after = devices.any_bytes(edit rng, rng.below(2))
    var cells = List<Reading?>()
    for edit bytes in job.files {
      choice = devices.pick(edit rng, menu.choices)
      bytes.extend(model.written(List.filled(field.encoding.size, u8(0)) + after, field, choice))

      // Sometimes the technician leaves a cell blank, or notes a wrong choice.
      cells.push(match rng.below(12) {
        0 => none
        1 => devices.pick(edit rng, menu.choices)
        else => choice
      })
    }

    is_given = menu.choices[0].number is none or rng.below(5) > 0
    job.columns.push(
      if is_given { Column { cells, menu, menu_text: text } } else { Column { cells } }
    )
  }

  if rng.below(3) == 0 { job.columns.push(devices.pick(edit rng, job.columns)) }
  job
}

// Each setting is one or two bytes of a short file, and its other choice changes just one of them.
// So many are usable alone, and overlap another in a byte that only one of the two changes.
pub fn crowded_menu_job(edit rng: random.Rng) -> Job {
  bytes = List.filled_by(3 + rng.below(4), at => u8(0x1b + 0x10 * at))
  var job = Job { files: [bytes], has_menu_table: true }
  for _ in 0..2 + rng.below(3) {
    size = 1 + rng.below(2)
    var number = 0
    for byte in bytes[rng.below(bytes.size - size + 1)..][..size] { number = number * 256 + byte }
    text = "{number}|{number + 256.pow(rng.below(size))}"
    menu = menus.parse(text)
    job.columns.push(Column { cells: [menu.choices[0]], menu, menu_text: text })
  }

  job
}

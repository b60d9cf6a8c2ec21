// The command: reads the notes and the files that they name, prints the report, and may save the
// layout.
import cli
import io
import system
import ./analysis
import ./layout
import ./menu_table
import ./menus { Menu }
import ./notes
import ./numbers
import ./report

// Finds where and how settings are stored, from saved files whose values are known.
//
// FOLDER has the files, and notes.csv, which says what the screen showed for each:
//
//     file,volume,temperature
//     monday.bin,12,21.5
//     tuesday.bin,30,-4
//
// The file for --menus says what some of the settings allow:
//
//     setting,menu
//     temperature,-10 to 35 by 0.5
//     mode,off|eco|boost
data Options {
  folder: cli.File,
  notes: cli.File?,             // read the notes from this file, and not FOLDER/notes.csv
  menus: cli.File?,             // read what each setting's menu allows from this file
  layout: cli.File?,            // also save the settled and usable settings to this file, as CSV
  scales: List<numbers.Scale>,  // also try this scale, such as 12.5 or 1/3
  removed: Bool,                // also list what was removed for overlapping another setting
}

Options is cli.Cli {
  folder as "FOLDER",
  notes as "--notes FILE",
  menus as "--menus FILE",
  layout as "--layout FILE",
  scales as "--scale N"
}

type Failure = bad_input(Text) | lost_output(Text)

fn read_menus(options: Options) -> Map<Text, Menu> {
  file = options.menus else return Map()
  text = io.read_text(file.path()) catch e { fail Failure.bad_input("{e}") }
  menu_table.parse(text) catch e { fail Failure.bad_input("in the menus, {e}") }
}

fn notes_path(options: Options) -> Path {
  if options.notes is some(file) { file.path() } else { "{options.folder.path()}/notes.csv" }
}

fn read_notes(options: Options, take menus_by_name: Map<Text, Menu>) -> notes.Notes {
  text = io.read_text(notes_path(options)) catch e { fail Failure.bad_input("{e}") }
  notes.parse(text, menus_by_name) catch e { fail Failure.bad_input("in the notes, {e}") }
}

fn example_path(folder: Path, name: Str) -> Path {
  folder.resolve_inside(name) catch _ {
    fail Failure.bad_input("\"{name}\" isn't a file inside the folder")
  }
}

fn read_example(folder: Path, name: Str) -> List<u8> {
  path = example_path(folder, name)
  io.read(path) catch e { fail Failure.bad_input("{e}") }
}

// Whether the path leads to one of the examples, the notes or the menus, by any name.
fn is_input(path: Path, options: Options, examples: [Text]) -> Bool {
  examples.any(name => io.is_same_file(path, example_path(options.folder.path(), name)))
    or io.is_same_file(path, notes_path(options))
    or options.menus is some(file) and io.is_same_file(path, file.path())
}

// Whether the path leads to an ordinary file that the table mustn't replace. Nothing else is read,
// since a pipe or a device could block, or lose what's read from it.
fn holds_other_data(path: Path) -> Bool {
  if io.stat(path)?.kind != :file { return false }
  var input = io.reader(path)
  _ = input.fill(layout.start_size)
  not layout.may_replace(input.buffered())
}

fn save_layout(file: cli.File, text: Str, options: Options, examples: [Text]) {
  problem = "can't save the layout to \"{file.text()}\""
  {
    if is_input(file.path(), options, examples) {
      fail Failure.bad_input("{problem}: it's one of the files that are read")
    }

    if holds_other_data(file.path()) {
      fail Failure.bad_input("{problem}: it holds something other than an earlier table")
    }

    io.save(file.path(), text)
  } catch io.Error(e) {
    fail Failure.lost_output("{problem}: {e.reason}")
  }
}

// Returns whether the examples are consistent.
fn run(options: Options) -> Bool {
  noted = read_notes(options, read_menus(options))
  files = noted.files.map(name => read_example(options.folder.path(), name))
  found = analysis.analyze(noted, files, numbers.scales_with(options.scales))

  // This comes first, since there's to be no report if it fails.
  if options.layout is some(file) {
    save_layout(file, layout.to_csv(found), options, noted.files)
  }

  io.with_stdout(add => report.write(found, options.removed, line => add("{line}\n"))) catch e {
    fail Failure.lost_output("the output is incomplete: {e.text()}")
  }

  found.is_consistent()
}

fn report_error(exit_code: u8, message: Str) -> u8 {
  io.report(exit_code, "fieldfind: {system.unquoted_line(message)}")
}

pub fn main() -> u8 {
  claim never uses files except [files.read, io.save]

  // Nothing is saved without --layout, over an input, or once the report has begun.
  claim before io.save(saved, _, _) {
    any cli.read<Options>(_, _, _, _, _) returned options { options.layout is not none }
      and is_input(path: saved) returned false
      and io.with_stdout never called
  }

  // An ordinary file is replaced only if it's empty or an earlier table.
  claim before io.save(saved, _, _) {
    any io.stat(path) returned found {
      path == saved and every contents: List<u8> {
        if found?.kind == :file and io.holds(saved.display(), contents) {
          layout.is_replaceable(contents)
        }
      }
    }
  }

  options = cli.read<Options>("fieldfind") catch e { return cli.report(e) }
  is_consistent = run(options) catch failure {
    return match failure {
      :bad_input(message) => report_error(2, message)
      :lost_output(message) => report_error(3, message)
    }
  }

  if is_consistent { 0 } else { 1 }
}

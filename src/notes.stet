// Reads the technician's notes: a CSV table with a row for each saved file, and a column for each
// setting.
import csv
import ./mappings { Reading }
import ./menus { Menu }
import ./numbers

// There's a value for each file, which is none if it wasn't noted.
pub data Setting { name: Text, values: List<Reading?>, menu: Menu? }

// Whether two different values were noted.
pub fn Setting.has_changed(self) -> Bool {
  first = @values.first_where(noted => noted is not none) else return false
  @values.any(noted => noted is not none and noted != first)
}

spec fn Setting.keeps_to_menu(self) -> Bool {
  every noted in @values {
    if noted is some(value) and @menu is some(menu) { menu.choices.has(value) }
  }
}

pub data Notes { files: List<Text>, settings: List<Setting> }

pub type BadNotes =
  | not_csv(csv.ParseError)
  | bad_header
  | no_examples
  | no_file_name(line: Int)
  | bad_value(line: Int, setting: Text, cell: Text)
  | outside_menu(line: Int, setting: Text, cell: Text)
  | no_column(setting: Text)

pub BadNotes is Shown {
  fn text(self) -> Text {
    match self {
      :not_csv(problem) => "{problem}"
      :bad_header =>
        "the first row must be \"file\" and then a name for each setting, with commas between"
      :no_examples => "there are no examples"
      :no_file_name(line) => "line {line}: the file's name is missing"
      :bad_value(line, setting, cell) => "line {line}: {setting} is \"{cell}\", but must be a number such as -12.5, with at most 20 digits before the point and 9 after"
      :outside_menu(line, setting, cell) =>
        "line {line}: {setting} is \"{cell}\", which isn't in its menu"
      :no_column(setting) => "there's no column for {setting}, which has a menu"
    }
  }
}

pub fn parse(text: Str, take menus_by_name: Map<Text, Menu> = Map()) -> Notes fails BadNotes {
  claim if succeeds {
    every setting in result.settings { setting.keeps_to_menu() }
  }

  read_table(text, menus_by_name) catch csv.ParseError(problem) { fail BadNotes.not_csv(problem) }
}

fn read_table(text: Str, take menus_by_name: Map<Text, Menu>) -> Notes {
  var reader = csv.named_reader(text, ',')
  reader.rename_columns(name => name.trim())

  // Insisting on "file" keeps a first example from being taken for the header.
  names = reader.names[..]
  if names.size < 2 or names[0].lower_ascii() != "file" or names.any(name => name.is_empty()) {
    fail BadNotes.bad_header
  }

  for name, _ in menus_by_name {
    if not names[1..].has(name) { fail BadNotes.no_column(name) }
  }

  settings =
    names[1..].map(name => Setting { name, values: [], menu: menus_by_name.swap_remove(name) })
  var notes = Notes { files: [], settings }
  while reader.next() {
    if reader.row.all(cell => cell.is_blank()) { continue }
    if reader.row[0].is_blank() { fail BadNotes.no_file_name(reader.line) }
    notes.files.push(reader.row[0].trim())
    for at, edit setting in notes.settings {
      setting.values.push(setting.read_cell(reader.row[at + 1].trim(), reader.line))
    }
  }

  if notes.files.is_empty() { fail BadNotes.no_examples }
  notes
}

// Returns none for a blank cell.
fn Setting.read_cell(self, cell: Str, line: Int) -> Reading? {
  if cell.is_empty() { return none }
  if @menu is some(menu) {
    return menu.find(cell) else fail BadNotes.outside_menu(line, @name, cell)
  }

  number = numbers.parse_value(cell) else fail BadNotes.bad_value(line, @name, cell)
  Reading { number }
}

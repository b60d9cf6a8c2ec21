// Reads the technician's notes: a CSV table with a row for each saved file, and a column for each
// setting.
import csv
import ./mappings { Reading }
import ./numbers

// There's a value for each file, which is none if it wasn't noted.
pub data Setting { name: Text, values: List<Reading?> }

pub data Notes { files: List<Text>, settings: List<Setting> }

pub type BadNotes =
  | not_csv(csv.ParseError)
  | bad_header
  | no_examples
  | no_file_name(line: Int)
  | bad_value(line: Int, setting: Text, cell: Text)

pub BadNotes is Shown {
  fn text(self) -> Text {
    match self {
      :not_csv(problem) => "{problem}"
      :bad_header =>
        "the first row must be \"file\" and then a name for each setting, with commas between"
      :no_examples => "there are no examples"
      :no_file_name(line) => "line {line}: the file's name is missing"
      :bad_value(line, setting, cell) => "line {line}: {setting} is \"{cell}\", but must be a number such as -12.5, with at most 20 digits before the point and 9 after"
    }
  }
}

pub fn parse(text: Str) -> Notes fails BadNotes {
  read_table(text) catch csv.ParseError(problem) { fail BadNotes.not_csv(problem) }
}

fn read_table(text: Str) -> Notes {
  var reader = csv.named_reader(text, ',')
  reader.rename_columns(name => name.trim())

  // Insisting on "file" keeps a first example from being taken for the header.
  names = reader.names[..]
  if names.size < 2 or names[0].lower_ascii() != "file" or names.any(name => name.is_empty()) {
    fail BadNotes.bad_header
  }

  var notes = Notes { files: [], settings: names[1..].map(name => Setting { name, values: [] }) }
  while reader.next() {
    if reader.row.all(cell => cell.is_blank()) { continue }
    if reader.row[0].is_blank() { fail BadNotes.no_file_name(reader.line) }
    notes.files.push(reader.row[0].trim())
    for at, edit setting in notes.settings {
      cell = reader.row[at + 1].trim()
      value = numbers.parse_value(cell)
      if value is none and not cell.is_empty() {
        fail BadNotes.bad_value(reader.line, setting.name, cell)
      }

      setting.values.push(value.map(number => Reading { number }))
    }
  }

  if notes.files.is_empty() { fail BadNotes.no_examples }
  notes
}

// Reads the menus: a CSV table with a row for each setting that has one.
import csv
import ./menus { BadMenu, Menu }

pub type BadTable =
  | not_csv(csv.ParseError)
  | bad_header
  | no_setting_name(line: Int)
  | bad_menu(line: Int, setting: Text, problem: BadMenu)
  | second_menu(line: Int, setting: Text)

pub BadTable is Shown {
  fn text(self) -> Text {
    match self {
      :not_csv(problem) => "{problem}"
      :bad_header => "the first row must be \"setting,menu\""
      :no_setting_name(line) => "line {line}: the setting's name is missing"
      :bad_menu(line, setting, problem) => "line {line}: the menu for {setting} {problem}"
      :second_menu(line, setting) => "line {line}: {setting} already has a menu"
    }
  }
}

// Returns each menu by its setting's name.
pub fn parse(text: Str) -> Map<Text, Menu> fails BadTable {
  read_table(text) catch csv.ParseError(problem) { fail BadTable.not_csv(problem) }
}

fn read_table(text: Str) -> Map<Text, Menu> {
  // This reader accepts a row of any length, so that the refusal can name its setting.
  var reader = csv.reader(text, ',')
  if not reader.next() or reader.row.map(name => name.trim().lower_ascii()) != ["setting", "menu"] {
    fail BadTable.bad_header
  }

  var by_name = Map<Text, Menu>()
  while reader.next() {
    if reader.row.all(cell => cell.is_blank()) { continue }
    name = reader.row[0].trim()
    if name.is_empty() { fail BadTable.no_setting_name(reader.line) }
    if by_name.has(name) { fail BadTable.second_menu(reader.line, name) }
    [_, cell] = reader.row else fail BadTable.bad_menu(reader.line, name, :malformed)
    by_name[name] = menus.parse(cell) catch problem {
      fail BadTable.bad_menu(reader.line, name, problem)
    }
  }

  by_name
}

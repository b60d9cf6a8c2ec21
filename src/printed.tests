// Reads a printed report back, for the tests to compare with the model. Its settings have to be
// named by their positions.
import ./encodings { Encoding, Kind, Order, Width }
import ./interpretations { Field }
import ./mappings { Mapping }
import ./numbers { Scale }

// All that the report says about one setting. A field that's printed twice is here twice.
pub data Entry {
  is_settled: Bool = false,
  may_be_chance: Bool = false,
  listed: List<Field> = [],
  removed: List<(Int, Field)> = [],  // Each is with the setting that it's said to overlap.
  lines: List<Text> = [],            // These are the lines of its section that aren't in a table.
}

pub data Printed { entries: List<Entry>, other_lines: List<Text> = [] }

type Section = layout | setting(Int) | removed(setting: Int, by: Int) | other

// `scales` are those that "any" stands for.
pub fn read(text: Str, setting_count: Size, scales: [Scale]) -> Printed {
  var printed = Printed { entries: List.filled(setting_count, Entry {}) }
  for paragraph in text.split_text("\n\n") {
    lines = paragraph.lines()
    section = section_of(lines[0])
    expect lines.filter_map(line => offsets_in(line)).is_sorted()
    for line in lines {
      if line.starts_with("  offset  ") { continue }
      if line.starts_with("  0x") {
        printed.add_row(section, line, scales)
      } else if section is :setting(at) {
        printed.entries[at].lines.push(line)
      } else if section is not :removed(_, _) {
        printed.other_lines.push(line)
      }
    }
  }

  printed
}

fn section_of(title: Str) -> Section {
  if title.starts_with("Layout: ") { return :layout }
  if title.cut(':').0.to_int() is some(at) { return :setting(at) }
  if numbers_in(title) is [setting, by]
      and title == "Removed from {setting}, for overlapping {by}:" {
    return :removed(setting, by)
  }

  :other
}

// Returns the words of a line that are whole numbers, which may be written as in 1,235.
pub fn numbers_in(line: Str) -> List<Int> {
  line.words().filter_map(word => word.replace(",", "").trim_chars(ascii_set(".:")).to_int())
}

fn Printed.add_row(edit self, section: Section, row: Str, scales: [Scale]) {
  cells = row.split_text("  ").map(cell => cell.trim()).filter(cell => not cell.is_empty())
  fields = fields_in(cells, scales) else panic("the report has a malformed row")
  match section {
    :layout => {
      edit entry = @entries[numbers_in(cells[5])[0]]
      entry.is_settled = true
      entry.may_be_chance = cells[5].ends_with(" (never changed, so it may fit by chance)")
      entry.listed.extend(fields)
    }
    :setting(at) => @entries[at].listed.extend(fields)
    :removed(at, by) => @entries[at].removed.extend(fields.map(field => (by, field)))
    :other => panic("the report has a row outside any table")
  }
}

// Returns the first and last offset of a row, or none for any other line.
fn offsets_in(line: Str) -> (Int, Int)? {
  (first, last) = line.trim().cut(' ').0.cut('-')
  from = try (try first.strip_prefix("0x")).parse_digits(16)
  (from, try (last else first)[2..].parse_digits(16))
}

fn fields_in(cells: [Str], any_scale: [Scale]) -> List<Field>? {
  (from, to) = try offsets_in(cells[0])
  size = try Width.of(try cells[1].to_int())
  order = try Order.all.first_where(each => each.title == cells[2])
  mappings: List<Mapping> = match cells[3] {
    "any" => any_scale.map(scale => Mapping.scaled(scale))
    "from 0" => [:counted(0)]
    "from 1" => [:counted(1)]
    else => [:scaled(try Scale.read(cells[3]))]
  }

  var fields = List<Field>()
  for title in cells[4].split(',') {
    kind = try Kind.all.first_where(each => each.title == title.trim())
    for offset in from..=to {
      for mapping in mappings {
        fields.push(Field { offset, encoding: Encoding { kind, size, order }, mapping })
      }
    }
  }

  fields
}

// Returns the table that --layout should save, going only by what the report says.
pub fn Printed.layout_table(self) -> Text {
  var rows = List<(Int, Int, Text)>()
  for column, entry in @entries {
    usable = entry.lines.filter(line => line.starts_with("  Usable: "))
    if not entry.is_settled and usable.is_empty() { continue }

    var status: Text = if entry.is_settled { "settled" } else { "usable" }
    if entry.may_be_chance or usable.any(line => line.contains("never changed")) {
      status.add(" (never changed)")
    }

    var chosen = entry.listed[0]
    for field in entry.listed {
      if field.encoding.size < chosen.encoding.size { chosen = field }
    }

    Field { offset, encoding, mapping } = chosen
    form = "{encoding.size},{encoding.order.title},{mapping},{encoding.kind.title}"
    rows.push((offset, column, "{column},{status},0x{offset.hex(4)},{form}\n"))
  }

  "setting,status,offset,size,byte order,scale,encoding\n"
    + rows.sorted().map(row => row.2).join("")
}

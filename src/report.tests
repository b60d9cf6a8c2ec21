// Reads the printed report back, and compares what it lists with the model.
import random
import ./encodings { Kind, Order, Width }
import ./model
import ./notes { Notes, Setting }
import ./numbers { Scale, simple_scales }
import ./search { Field }

// The settings are named by their positions.
data Printed { settled: Map<Int, Field> = Map(), listed: Map<Int, Set<Field>> = Map() }

fn fields_in(cells: [Str]) -> List<Field>? {
  (first, last) = cells[0].cut('-')
  from = try first[2..].parse_digits(16)
  to = try (last else first)[2..].parse_digits(16)
  size = try Width.of(try cells[1].to_int())
  order = try Order.all.first_where(each => each.title == cells[2])
  scales: List<Scale> = if cells[3] == "any" { simple_scales } else { [try Scale.read(cells[3])] }

  var fields = List<Field>()
  for title in cells[4].split(',') {
    kind = try Kind.all.first_where(each => each.title == title.trim())
    for offset in Int(from)..=Int(to) {
      for scale in scales {
        fields.push(Field { offset, encoding: Encoding { kind, size, order }, scale })
      }
    }
  }

  fields
}

fn read_back(text: Str) -> Printed? {
  var printed = Printed {}, current: Int? = none
  for line in text.lines() {
    if line.contains(": not settled") { current = line.cut(':').0.to_int() }
    if not line.starts_with("  0x") { continue }
    cells = line.split_text("  ").map(cell => cell.trim()).filter(cell => not cell.is_empty())
    fields = try fields_in(cells)
    setting = if current is some(open) { open } else { try cells[5].cut(' ').0.to_int() }
    if current is none { printed.settled[setting] = fields[0] }
    printed.listed.get_or_insert(setting, Set()).extend(fields)
  }

  printed
}

test "the report lists what the model does, and settles only what has one fit" (seed: u32) {
  var rng = random.new(seed)
  used = 1 + rng.below(4)
  var device = model.any_device(edit rng, used)
  count = device.layout.size

  // Sometimes the technician notes a wrong value.
  if rng.below(3) == 0 { device.values[0][used - 1] = device.values[1][0] }

  noted = Notes {
    files: List.filled(used, "file"),
    settings: List.filled_by(count, at => Setting {
      name: "{at}",
      values: device.values[at].map(value => some(value)),
    }),
  }

  var text = ""
  write(analysis.analyze(noted, device.files, simple_scales), false, line => text.add("{line}\n"))
  printed = read_back(text) else panic("the report has a malformed row")

  fitting = List.filled_by(count, at => model.fits(device.samples(at, used), simple_scales).keys())
  coexisting = model.coexisting(fitting)
  for at, expected in coexisting else fitting {
    listed = printed.listed.get(at) else Set()
    expect listed == Set.of(expected)
    expect printed.settled.has(at) == (expected.size == 1 and coexisting is not none)
    for other, field in printed.settled {
      expect other == at or not listed.any(each => model.overlap(each, field))
    }
  }
}

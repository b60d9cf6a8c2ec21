import random
import ./devices
import ./model
import ./numbers { simple_scales }
import ./search

// The setting has this menu, and showed `cell` when the file was saved.
fn judged(text: Str, cell: Str, bytes: [u8]) -> Text {
  menu = menus.parse(text)
  latest = Sample { bytes, value: menu.find(cell) else panic("that's a choice") }
  match judge(search.find_fits([latest], simple_scales, menu), latest, menu) {
    :telling(best) => "{menu.label(best.value)} leaves {best.leaves}"
    :differing(choice) => "differ on {menu.label(choice)}"
    :alike(field) => "use {field.encoding.size} at {field.offset}"
  }
}

test "the suggestion leaves fewest, and is the earliest that does" {
  expect judged("0 to 30", "7", [7, 0x7e, 7]) == "10 leaves 2"
  expect judged("7|30|10|3", "7", [7, 0x7e, 7]) == "30 leaves 2"
}

test "a choice isn't suggested if it rules nothing out under one interpretation" {
  // If there are two bytes, the first alone still gives -5.
  expect judged("-5 to 5", "3", [3, 0]) == "differ on -5"
  expect judged("4|3|-2|-1", "3", [3, 0]) == "differ on -2"
}

test "the field to use is the shortest, and includes any byte that no choice changes" {
  expect judged("0 to 23", "17", [0x7e, 0x17, 0]) == "use 1 at 1"
  expect judged("{0x1a2b} to {0x1a2f}", "{0x1a2b}", [0x1a, 0x2b]) == "use 2 at 0"
  expect judged("0 to 9999", "{0x1a2b}", [0x1a, 0x2b]) == "use 2 at 0"
}

test "the outlook is the model's" (seed: u32) {
  var rng = random.new(seed)
  menu = menus.parse(devices.any_menu(edit rng))
  truth = devices.any_menu_field(edit rng, rng.below(2), 1 + rng.below(3), menu.choices)
  value = devices.pick(edit rng, menu.choices)
  blank = devices.any_bytes(edit rng, truth.offset + truth.encoding.size + rng.below(2))
  bytes = model.written(blank, truth, value)
  latest = Sample { bytes, value }
  families = search.find_fits([latest], simple_scales, menu)

  // Removing overlaps can leave any of the fits, and a few are the hardest to tell apart.
  few = Set.of(List.filled_by(2, _ => rng.below(families.size))).map(at => families[at])
  for kept in [families, few] {
    expect judge(kept, latest, menu)
      == expected_outlook(interpretations.list_fields(kept), bytes, menu)
  }
}

fn expected_outlook(fields: [Field], file: [u8], menu: Menu) -> MenuOutlook {
  if model.best_choice(fields, file, menu.choices) is some((at, leaves)) {
    return :telling(Suggestion { value: menu.choices[at], reach: :in_menu, leaves })
  }

  differing = menu.choices.filter(choice => model.files_written(fields, file, choice).size > 1)
  if differing.first() is some(choice) { return :differing(choice) }
  :alike(model.field_to_use(fields))
}

// The README says that suggestions are the best, and are proved, up to this many interpretations.
expect max_left_with_menu == 1244

test "with too many interpretations to judge, the suggestion still keeps its promise" (seed: u32) {
  var rng = random.new(seed)
  menu = menus.parse(devices.any_menu(edit rng))
  value = devices.pick(edit rng, menu.choices[..2])
  copied = devices.any_menu_field(edit rng, 0, 3, menu.choices)
  piece = model.written(List.filled(copied.encoding.size, u8(0)), copied, value)

  var bytes = copy piece
  while interpretations.count(search.find_fits([Sample { bytes, value }], simple_scales, menu))
      <= max_left_with_menu {
    bytes = bytes + bytes
  }

  latest = Sample { bytes, value }
  families = search.find_fits([latest], simple_scales, menu)
  fields = interpretations.list_fields(families)
  :telling(best) = judge(families, latest, menu) else panic("any change rules something out")
  for _ in 0..4 {
    saved = model.written(bytes, devices.pick(edit rng, fields), best.value)
    left =
      fields.count(field => model.reproduces(field, Sample { bytes: saved, value: best.value }))
    expect 1 <= left <= best.leaves < fields.size
  }
}

import random
import ./model
import ./numbers { simple_scales }

// The setting has this menu, and showed `cell` when the file was saved.
fn suggested(text: Str, cell: Str, bytes: [u8]) -> Text {
  menu = menus.parse(text)
  latest = Sample { bytes, value: menu.find(cell) else panic("that's a choice") }
  best = suggest(search.find_fits([latest], simple_scales, menu), latest, menu) else return "none"
  "{menu.label(best.choice)} leaves {best.leaves}"
}

test "the suggestion leaves fewest, and is the earliest that does" {
  expect suggested("0 to 30", "7", [7, 0x7e, 7]) == "10 leaves 2"
  expect suggested("7|30|10|3", "7", [7, 0x7e, 7]) == "30 leaves 2"
}

test "a choice isn't suggested if it rules nothing out under one interpretation" {
  // If there are two bytes, the first alone still gives -5.
  expect suggested("-5 to 5", "3", [3, 0]) == "none"
}

test "the suggestion is the model's" (seed: u32) {
  var rng = random.new(seed)
  menu = menus.parse(model.any_menu(edit rng))
  truth = model.any_menu_field(edit rng, rng.below(2), 1 + rng.below(3), menu.choices)
  value = model.pick(edit rng, menu.choices)
  blank = model.any_bytes(edit rng, truth.offset + truth.encoding.size + rng.below(2))
  bytes = model.written(blank, truth, value)
  latest = Sample { bytes, value }
  families = search.find_fits([latest], simple_scales, menu)

  expected = model.best_choice(search.list_fields(families), bytes, menu.choices)
  expect suggest(families, latest, menu)
    == expected.map(((at, leaves)) => Suggestion { choice: menu.choices[at], leaves })
}

// The README says that suggestions are the best, and are proved, up to this many interpretations.
expect most_left == 1244

test "with too many interpretations to judge, the suggestion still keeps its promise" (seed: u32) {
  var rng = random.new(seed)
  menu = menus.parse(model.any_menu(edit rng))
  value = model.pick(edit rng, menu.choices[..2])
  copied = model.any_menu_field(edit rng, 0, 3, menu.choices)
  piece = model.written(List.filled(copied.encoding.size, u8(0)), copied, value)

  var bytes = copy piece
  while search.count(search.find_fits([Sample { bytes, value }], simple_scales, menu))
      <= most_left {
    bytes = bytes + bytes
  }

  latest = Sample { bytes, value }
  families = search.find_fits([latest], simple_scales, menu)
  fields = search.list_fields(families)
  best = suggest(families, latest, menu) else panic("any change rules something out")
  for _ in 0..4 {
    saved = model.written(bytes, model.pick(edit rng, fields), best.choice)
    left =
      fields.count(field => model.reproduces(field, Sample { bytes: saved, value: best.choice }))
    expect 1 <= left <= best.leaves < fields.size
  }
}

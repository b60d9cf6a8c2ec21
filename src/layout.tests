import random
import server/scenarios { read_file, run_command }
import ./helpers { gap }
import ./jobs
import ./main
import ./menu_table
import ./notes
import ./numbers { simple_scales }

// Returns the table's lines after its header. The menus are given without theirs.
fn lines_for(files: [List<u8>], notes_text: Str, menus: Str = "") -> List<Text> {
  noted = notes.parse(notes_text, menu_table.parse("setting,menu\n{menus}"))
  text = to_csv(analysis.analyze(noted, files, simple_scales))
  text.lines()[1..].map(line => "{line}")
}

test "settled and usable settings are ordered together, by offset" {
  expect lines_for(
    [[200, gap, 43, gap, 0xff, 0xd3, gap, 77], [131, gap, 47, gap, 0x01, 0x31, gap, 77]],
    "file,address,heat,volume,level\na,77,-4.5,43,200\nb,77,30.5,47,131",
    "volume,0 to 99\naddress,0 to 99",
  )
    == [
      "level,settled,0x0000,1,-,1,unsigned",
      "volume,usable,0x0002,1,-,1,unsigned",
      "heat,settled,0x0004,2,big-endian,0.1,signed",
      "address,usable (never changed),0x0007,1,-,1,unsigned",
    ]
}

test "settings that share a byte have no rows, even if only one of them changes it" {
  // Only `narrow` changes the first byte, and only `wide` the second.
  menus = "wide,{0x2b1a}|{0x2b1f}\nnarrow,0 to 99"
  expect lines_for([[0x2b, 0x1a]], "file,wide,narrow\na,{0x2b1a},43", menus).is_empty()
  expect lines_for([[0x2b, 0x1a]], "file,narrow,wide\na,43,{0x2b1a}", menus).is_empty()
}

test "of two interpretations of one size, the lower offset is given, though it's found later" {
  expect lines_for([[0x2b, 0x1a, 0x2b]], "file,x\na,{0x2b1a}", "x,{0x2b1a}|{0x2b1f}")
    == ["x,usable (never changed),0x0000,2,big-endian,1,unsigned"]
}

test "a setting that's open, not usable, not noted or without a fit has no row" {
  expect lines_for(
    [[3, 0], [4, 0]],
    "file,x,same_byte,no_menu,differs,blank,misfit\na,3,3,3,3,,77\nb,4,4,4,4,,77",
    "x,0 to 9\nsame_byte,0 to 9\ndiffers,-5 to 5",
  ).is_empty()
}

test "a name is spelled as in the report, and only quoted for a comma or a quote" {
  (noted, saved) = each(
    (`"a, b"`, `"a, b"`),
    (`"3"" pipe"`, `"3"" pipe"`),
    (`"it's °C; or not"`, "it's °C; or not"),
    ("+5 V", "+5 V"),
    ("\u{feff}x", "\u{feff}x"),
    ("\"a\nb\u{1b}\"", "a\u{fffd}b\u{fffd}"),
  )
  expect lines_for([[200]], "file,{noted}\na,200")
    == ["{saved},settled (never changed),0x0000,1,-,1,unsigned"]
}

test "--layout saves what the report calls settled or usable, and changes no answer" (seed: u32)
    with scenarios {
  var rng = random.new(seed)
  job = jobs.any_menu_job(edit rng)
  scenarios.run(main.main, autostart: false, () => {
    (_, report) = job.run()
    expect run_command("{job.arguments()} --layout d/out.csv") == run_command(job.arguments())
    expect read_file("d/out.csv") == report.layout_table()
  })
}

test "no two rows of a saved table share a byte" (seed: u32, is_crowded: Bool) with scenarios {
  var rng = random.new(seed)
  job = if is_crowded { jobs.crowded_menu_job(edit rng) } else { jobs.any_menu_job(edit rng) }
  scenarios.run(main.main, autostart: false, () => {
    _ = job.run()
    _ = run_command("{job.arguments()} --layout out.csv")
    saved = read_file("out.csv") else panic("the table was saved")
    var end = 0
    for row in saved.lines()[1..] {
      cells = row.split(',').list()
      offset = cells[2][2..].parse_digits(16) else panic("that's the offset")
      expect offset >= end
      end = offset + (cells[3].to_int() else panic("that's the size"))
    }
  })
}

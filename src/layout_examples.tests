// Runs the real main with --layout, on examples that were worked out by hand.
import file_details
import server/scenarios { read_file, run_command, write_file }
import ./helpers { expect_refusal, expect_report, gap, with_files }

const boiler = "d --menus menus.csv"
const header = "setting,status,offset,size,byte order,scale,encoding\n"

const boiler_table =
  "{header}trim,settled,0x0001,1,-,0.1,signed\nmode,usable,0x0004,1,-,from 0,unsigned\n"

const boiler_notes = "file,mode,hour,trim\na,boost,7,0.3\nb,eco,5,2.5\n"

fn with_boiler(scene: fn()) {
  with_files(
    [[gap, 3, gap, 0, 2, gap, 7, gap], [gap, 25, gap, 0, 1, gap, 5, gap]],
    boiler_notes,
    "mode,off|eco|boost\nhour,0 to 23\ntrim,-5 to 5 by 0.1",
    scene,
  )
}

fn all_files() -> Map<Text, List<u8>> {
  var files = Map<Text, List<u8>>()
  scenarios.main_host().edit_disk(disk => { files = disk.files })
  files
}

fn expect_nothing_saved(command: Str, exit_code: u8, message: Str) {
  before = all_files()
  expect_refusal(run_command(command), message, exit_code)
  expect all_files() == before
}

test "each run replaces the table, unless its input is unusable" with scenarios {
  command = "{boiler} --layout d/layout.csv"
  with_boiler(() => {
    expect_report(run_command(command), 0, """
      Layout: 1 of 3 settings settled, 1 more usable
        offset         size  byte order     scale     encoding           setting
        0x0001         1     -              0.1       signed             trim

      mode: not settled, 6 interpretations fit
        offset         size  byte order     scale     encoding
        0x0003         2     big-endian     from 0    unsigned, signed, BCD
        0x0004         1     -              from 0    unsigned, signed, BCD
        Usable: they all write the same file for every choice.

      hour: not settled, 3 interpretations fit
        offset         size  byte order     scale     encoding
        0x0006         1     -              1         unsigned, signed, BCD
        To tell them apart, try 10.

      Next: start from b, change only hour, to 10, and save a new example.
      If the device takes that value and no other byte changes, at most 2 of the 3 interpretations will be left.
      """)
    expect read_file("d/layout.csv") == boiler_table

    write_file("d/c", "~\u{19}~\u{0}\u{1}~\u{10}~")
    write_file("d/notes.csv", "{boiler_notes}c,eco,10,2.5\n")
    expect_report(run_command(command), 0, """
      Layout: 2 of 3 settings settled, 1 more usable
        offset         size  byte order     scale     encoding           setting
        0x0001         1     -              0.1       signed             trim
        0x0006         1     -              1         BCD                hour

      mode: not settled, 6 interpretations fit
        offset         size  byte order     scale     encoding
        0x0003         2     big-endian     from 0    unsigned, signed, BCD
        0x0004         1     -              from 0    unsigned, signed, BCD
        Usable: they all write the same file for every choice.
      """)
    expect read_file("d/layout.csv") == "{boiler_table}hour,settled,0x0006,1,-,1,BCD\n"

    write_file("d/notes.csv", "{boiler_notes}c,eco,24,2.5\n")
    expect_nothing_saved(command, 2, `in the notes, line 4: hour is "24", which isn't in its menu`)

    write_file("d/notes.csv", "{boiler_notes}c,eco,11,2.5\n")
    expect_report(run_command(command), 1, """
      Layout: 1 of 3 settings settled, 1 more usable
        offset         size  byte order     scale     encoding           setting
        0x0001         1     -              0.1       signed             trim

      mode: not settled, 6 interpretations fit
        offset         size  byte order     scale     encoding
        0x0003         2     big-endian     from 0    unsigned, signed, BCD
        0x0004         1     -              from 0    unsigned, signed, BCD
        Usable: they all write the same file for every choice.

      hour: nothing fits
        c rules out all that fit the 2 examples before it.
      """)
    expect read_file("d/layout.csv") == boiler_table
  })
}

test "a name with a comma is quoted, and a clash leaves the header alone" with scenarios {
  with_boiler(() => {
    write_file("d/a", "~9~")
    write_file("d/notes.csv", "file,\"delay, fan\"\na,3\n")
    expect_report(run_command("d --scale 1/3 --layout out.csv"), 0, """
      Layout: 1 of 1 setting settled
        offset         size  byte order     scale     encoding           setting
        0x0001         1     -              1/3       zero-padded text   delay, fan (never changed, so it may fit by chance)
      """)
    expect read_file("out.csv")
      == "{header}\"delay, fan\",settled (never changed),0x0001,1,-,1/3,zero-padded text\n"

    write_file("d/a", "~7~1~")
    write_file("d/b", "~3~8~")
    write_file("d/notes.csv", "file,bass,treble,zone\na,7,7,1\nb,3,3,8\n")
    expect_report(run_command("d --layout out.csv"), 1, """
      No layout: wherever treble fits, it overlaps bass.
      Check their values. If two columns show the same stored number, delete one.
      Until then nothing is settled, and nothing is removed for overlapping.

      bass: not settled, 1 interpretation fits
        offset         size  byte order     scale     encoding
        0x0001         1     -              1         zero-padded text

      treble: not settled, 1 interpretation fits
        offset         size  byte order     scale     encoding
        0x0001         1     -              1         zero-padded text

      zone: not settled, 1 interpretation fits
        offset         size  byte order     scale     encoding
        0x0003         1     -              1         zero-padded text
      """)
    expect read_file("out.csv") == header
  })
}

test "settings whose rows would overlap get none" with scenarios {
  with_boiler(() => {
    write_file("d/a", [0x7e, 0x01, 0x2c, 0x7e])
    write_file("d/b", [0x7e, 0x01, 0x40, 0x7e])
    write_file("d/notes.csv", "file,limit,beep\na,300,on\nb,320,on\n")
    write_file("menus.csv", "setting,menu\nlimit,300 to 400\nbeep,off|on\n")
    earlier = "\u{feff}{header}limit,usable,0x0001,2,big-endian,1,unsigned\n"
    write_file("out.csv", earlier.replace("\n", "\r\n"))
    expect_report(run_command("{boiler} --layout out.csv"), 0, """
      Layout: 0 of 2 settings settled

      limit: not settled, 2 interpretations fit
        offset         size  byte order     scale     encoding
        0x0001         2     big-endian     1         unsigned, signed
        Not usable: it shares a byte with beep.

      beep: not settled, 3 interpretations fit
        offset         size  byte order     scale     encoding
        0x0001         1     -              from 0    unsigned, signed, BCD
        Not usable: it shares a byte with limit.
      """)
    expect read_file("out.csv") == header
  })
}

test "there's no report if the table can't be saved" with scenarios {
  (file, reason) = each(
    ("missing/layout.csv", "no such file or folder"),
    ("d", "it's a folder"),
    ("d/a/layout.csv", "it isn't a folder"),
  )
  with_boiler(() => {
    expect_nothing_saved(
      "{boiler} --layout {file}",
      3,
      "can't save the layout to \"{file}\": {reason}",
    )
  })
}

test "the table never replaces an example, the notes or the menus" with scenarios {
  (options, file) = each(
    (boiler, "d/a"),
    (boiler, "./d/../d/b"),
    (boiler, "d/notes.csv"),
    (boiler, "menus.csv"),
    ("d --notes blank.csv", "blank.csv"),
    ("d --notes blank.csv", "d/a"),
  )
  with_boiler(() => {
    write_file("blank.csv", "file,x\na,")
    expect_nothing_saved(
      "{options} --layout {file}",
      2,
      "can't save the layout to \"{file}\": it's one of the files that are read",
    )
  })
}

fn expect_not_replaced(options: Str, file: Str) {
  message = "can't save the layout to \"{file}\": it holds something other than an earlier table"
  expect_nothing_saved("{options} --layout {file}", 2, message)
}

test "nor does it replace a settings file or notes that this run doesn't read" with scenarios {
  with_boiler(() => {
    write_file("d/a", "~7~")
    write_file("d/new.bin", "~3~")
    write_file("d/notes.csv", "file,bass\na,7\n")
    expect_not_replaced("d", "d/new.bin")

    write_file("d/notes.csv", "file,bass\na,7\nnew.bin,3\n")
    write_file("d/empty.csv", "")
    expect_report(run_command("d --layout d/empty.csv"), 0, """
      Layout: 1 of 1 setting settled
        offset         size  byte order     scale     encoding           setting
        0x0001         1     -              1         zero-padded text   bass
      """)
    expect read_file("d/empty.csv") == "{header}bass,settled,0x0001,1,-,1,zero-padded text\n"

    write_file("other.csv", "file,bass\na,7\n")
    expect_not_replaced("d --notes other.csv", "d/notes.csv")
  })
}

table Piece   | text: Str {
  titles      | "setting,status,offset,size,byte order,scale,encoding"
  most_titles | "setting,status,offset,size,byte order,scale,encodin"
  mark        | "\u{feff}"
  cr          | "\r"
  lf          | "\n"
  space       | " "
}

fn expect_replaced_only_if_table(text: Str) {
  first_line = text.cut('\n').0.trim_prefix("\u{feff}").trim_suffix("\r")
  write_file("out", text)
  if text.is_empty() or "{first_line}\n" == header {
    expect run_command("{boiler} --layout out").exit_code == 0 and read_file("out") == boiler_table
  } else {
    expect_not_replaced(boiler, "out")
  }
}

test "a file is replaced just when it's empty or starts with the header" (pieces: List<Piece>)
    with scenarios {
  with_boiler(() => expect_replaced_only_if_table(pieces.map(piece => piece.text).join("")))
}

test "only one byte-order mark and one carriage return are ignored" with scenarios {
  before = each("", "\u{feff}", "\u{feff}\u{feff}", " ", "\n")
  with_boiler(() => {
    for line in ["", Piece.titles.text, Piece.most_titles.text] {
      for after in ["", "\n", "\r", "\r\nx", "\r\r\n", "\rx", " \n", ",notes\n"] {
        expect_replaced_only_if_table("{before}{line}{after}")
      }
    }
  })
}

test "an example is refused even if it's empty or a table" with scenarios {
  with_boiler(() => {
    write_file("d/a", each("", boiler_table))
    expect_nothing_saved(
      "{boiler} --layout d/a",
      2,
      `can't save the layout to "d/a": it's one of the files that are read`,
    )
  })
}

test "a file that can't be read isn't replaced" with scenarios {
  with_boiler(() => {
    write_file("out", header)
    scenarios.main_host().edit_disk(disk => {
      with Fs, Disk, FileInfo, FileControl = edit disk { file_details.chmod("out", 0o200) }
    })

    expect_nothing_saved(
      "{boiler} --layout out",
      3,
      `can't save the layout to "out": access is denied`,
    )
  })
}

test "without the option, nothing is written" with scenarios {
  with_boiler(() => {
    before = all_files()
    expect run_command(boiler).exit_code == 0 and all_files() == before
  })
}

test "a full disk leaves the old table" with scenarios {
  with_boiler(() => {
    write_file("d/layout.csv", header)
    scenarios.main_host().edit_disk(disk => { disk.free_bytes = boiler_table.size / 2 })
    expect_nothing_saved(
      "{boiler} --layout d/layout.csv",
      3,
      `can't save the layout to "d/layout.csv": the disk is full`,
    )
  })
}

test "no kill, power cut or disk fault leaves half a table" with scenarios {
  has_old_table = each(false, true)
  with_boiler(() => {
    if has_old_table {
      write_file("d/layout.csv", "{header}old,settled,0x0000,1,-,1,BCD\n")
    }

    scenarios.check_all_or_nothing("{boiler} --layout d/layout.csv")
  })
}

test "two runs at once leave one's whole table" with scenarios {
  with_boiler(() => {
    write_file("other.csv", "file,tilde\na,126")
    scenarios.check_concurrent(
      "{boiler} --layout d/layout.csv",
      "d --notes other.csv --layout d/layout.csv",
    )
  })
}

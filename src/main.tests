// These tests run the real main on a simulated machine.
import server/scenarios { CommandResult, run_command, start_command, write_file }
import ./helpers { expect_refusal, expect_report, with_files }

// Each file has a level in its first byte, and a signed big-endian number in the next two.
const a: [u8] = [200, 0xff, 0xd3, 200]
const b: [u8] = [131, 0x01, 0x31, 200]

fn with_notes(rows: Str, scene: fn()) { with_files([copy a, copy b], rows, "", scene) }

test "one example leaves alternatives" with scenarios {
  with_notes("file,level,heat,mode\na,200,-4.5,\nb,,,", () => {
    expect_report(run_command("d"), 0, """
      Layout: 0 of 3 settings settled

      level: not settled, 2 interpretations fit
        offset         size  byte order     scale     encoding
        0x0000         1     -              1         unsigned
        0x0003         1     -              1         unsigned
        To tell them apart, try 201, or else 199.

      heat: not settled, 2 interpretations fit
        offset         size  byte order     scale     encoding
        0x0001         2     big-endian     0.1       signed
        0x0002         1     -              0.1       signed
        To tell them apart, try -12.9, or else 12.8.

      mode: no value was noted

      Next: start from a, change only level, to 201, and save a new example.
      If the device takes that value and no other byte changes, at most 1 of the 2 interpretations will be left.
      """)
  })
}

test "a second example settles them, in the order of their offsets" with scenarios {
  with_notes("file,heat,limit,level\na,-4.5,200,200\n./b,30.5,200,131", () => {
    expect_report(run_command("d"), 0, """
      Layout: 3 of 3 settings settled
        offset         size  byte order     scale     encoding           setting
        0x0000         1     -              1         unsigned           level
        0x0001         2     big-endian     0.1       signed             heat
        0x0003         1     -              1         unsigned           limit (never changed, so it may fit by chance)
      """)
  })
}

test "a setting that nothing fits doesn't hide the others" with scenarios {
  with_notes("file,level,heat,gain\na,200,-4.5,\nb,131,30.6,77", () => {
    expect_report(run_command("d"), 1, """
      Layout: 1 of 3 settings settled
        offset         size  byte order     scale     encoding           setting
        0x0000         1     -              1         unsigned           level

      heat: nothing fits
        b rules out all that fit the 1 example before it.

      gain: nothing fits
        No encoding and scale that was tried gives its value in b.
      """)
  })
}

test "a value that's stored in a way that isn't tried isn't said to be absent" with scenarios {
  with_notes("file,heat\na,21.3", () => {
    // It's text, or a float.
    write_file("d/a", each(copy "T=21.3;".bytes, [0x41, 0xaa, 0x66, 0x66]))
    expect run_command("d").stdout
      .ends_with("  No encoding and scale that was tried gives its value in a.\n")
  })
}

test "settings that need the same byte aren't settled" with scenarios {
  with_notes("file,level,double\na,200,400\nb,131,262", () => {
    expect_report(run_command("d"), 1, """
      No layout: wherever double fits, it overlaps level.
      Check their values. If two columns show the same stored number, delete one.
      Until then nothing is settled, and nothing is removed for overlapping.

      level: not settled, 1 interpretation fits
        offset         size  byte order     scale     encoding
        0x0000         1     -              1         unsigned

      double: not settled, 1 interpretation fits
        offset         size  byte order     scale     encoding
        0x0000         1     -              2         unsigned
      """)
  })
}

// The value 200 is in two places, and each is part of a different setting.
fn with_crowded_level(last_byte: u8, scene: fn()) {
  with_notes("file,left,right,level\na,{0xa1c8},{0xb2c8},200", () => {
    write_file("d/a", [0xa1, 200, 9, 0xb2, 200, 9, last_byte])
    scene()
  })
}

test "a clash names every setting that's in the way" with scenarios {
  with_crowded_level(9, () => {
    result = run_command("d")
    expect result.exit_code == 1
    expect result.stdout.starts_with("No layout: wherever level fits, it overlaps left, right.\n")
  })
}

test "a clash also names a setting that pushed another into the way" with scenarios {
  with_crowded_level(9, () => {
    write_file("d/notes.csv", "file,left,level,right\na,{0xa1c8},200,{0xb2c8}")
    expect run_command("d").stdout.lines()[0]
      == "No layout: wherever right fits, it overlaps level, once room is made for left."
  })
}

test "--removed lists each removal under just the setting that it overlaps" with scenarios {
  with_crowded_level(200, () => {
    expect run_command("d --removed").stdout == """
      Layout: 3 of 3 settings settled
        offset         size  byte order     scale     encoding           setting
        0x0000         2     big-endian     1         unsigned           left (never changed, so it may fit by chance)
        0x0003         2     big-endian     1         unsigned           right (never changed, so it may fit by chance)
        0x0006         1     -              1         unsigned           level (never changed, so it may fit by chance)

      Removed from level, for overlapping left:
        offset         size  byte order     scale     encoding
        0x0001         1     -              1         unsigned

      Removed from level, for overlapping right:
        offset         size  byte order     scale     encoding
        0x0004         1     -              1         unsigned

      """
  })
}

test "a settled field settles another, and --removed shows how" with scenarios {
  layout = """
    Layout: 2 of 2 settings settled
      offset         size  byte order     scale     encoding           setting
      0x0000         2     big-endian     1         unsigned           span
      0x0003         1     -              1         unsigned           level
    """
  removed = """
    Removed from level, for overlapping span:
      offset         size  byte order     scale     encoding
      0x0000         1     -              1         unsigned
    """
  with_notes("file,level,span\na,200,51455\nb,131,33537", () => {
    write_file("d/b", [131, 0x01, 0x31, 131])
    expect run_command("d").stdout
      == "{layout}\n\nRemoved 1 interpretation that would overlap another setting (see --removed).\n"
    expect run_command("d --removed") == CommandResult { stdout: "{layout}\n\n{removed}\n" }
  })
}

test "a setting that isn't settled doesn't settle another" with scenarios {
  // The timeout has two bytes. Mute is a bit of the third, and only fits the second by chance.
  with_notes("file,timeout,mute\na,200,0\nb,240,0", () => {
    write_file("d/a", [200, 0, 0xa0])
    write_file("d/b", [240, 0, 0xa0])
    expect run_command("d").stdout.starts_with("""
      Layout: 0 of 2 settings settled

      timeout: not settled, 3 interpretations fit
        offset         size  byte order     scale     encoding
        0x0000         1     -              1         unsigned
        0x0000         2     little-endian  1         unsigned, signed
      """)
  })
}

test "--scale adds a scale" with scenarios {
  with_notes("file,step\na,2500\nb,1637.5", () => {
    expect run_command("d").exit_code == 1
    expect run_command("d --scale 1/3 --scale 12.5 --scale 25/2").stdout
      .ends_with("  0x0000         1     -              12.5      unsigned           step\n")
    expect run_command("d --scale 0").exit_code == 2
  })
}

test "rows are in the order of their offsets, and share one only at the same scale" with scenarios {
  with_notes("file,x\na,2", () => {
    write_file("d/a", [0x10, 7, 1])
    expect run_command("d").stdout.lines().filter(line => line.starts_with("  0x")) == [
      "  0x0000         1     -              0.2       BCD",
      "  0x0000         1     -              0.125     unsigned, signed",
      "  0x0002         1     -              2         unsigned, signed, BCD",
    ]
  })
}

test "the next setting is the likeliest to be taken, and then the most telling" with scenarios {
  // Only a value that's out of range can show the sign of `signs`. The others are in several
  // places.
  with_notes("file,signs,twice,thrice\na,43,201,203\nb,47,205,207", () => {
    write_file("d/a", [43, 201, 201, 203, 203, 203])
    write_file("d/b", [47, 205, 205, 207, 207, 207])
    expect run_command("d").stdout.contains("Next: start from b, change only thrice, to 204,")
  })
}

test "padding is shown by the nearest value that has fewer digits" with scenarios {
  (first, second, nearest, rest) =
    each(("1948", "2156", "999", ", or else -1"), ("-194801", "-215603", "-99999", ""))
  with_notes("file,level\na,{first}\nb,{second}\n", () => {
    write_file("d/a", first)
    write_file("d/b", second)
    expect run_command("d") == CommandResult {
      stdout: """
        Layout: 0 of 1 setting settled

        level: not settled, 2 interpretations fit
          offset         size  byte order     scale     encoding
          0x0000         {first.size}     -              1         zero-padded text, space-padded text
          To tell them apart, try {nearest}{rest}.

        Next: start from b, change only level, to {nearest}, and save a new example.
        If the device takes that value and no other byte changes, at most 1 of the 2 interpretations will be left.

        """,
    }
  })
}

test "the last line promises nothing of a device that keeps a second copy" with scenarios {
  with_notes("file,x\na,200\nb,202", () => {
    write_file("d/a", [200, 200])
    write_file("d/b", [202, 202])
    promise = "If the device takes that value and no other byte changes, at most 1 of the 2 "
    expect run_command("d").stdout.contains("to 200, and save a new example.\n{promise}")

    // The device takes the value, and both are still left.
    write_file("d/notes.csv", "file,x\na,200\nb,202\nc,200")
    write_file("d/c", [200, 200])
    expect run_command("d").stdout.contains("x: not settled, 2 interpretations fit")
  })
}

test "a digit of a settled text is removed from another setting" with scenarios {
  with_notes("file,zone,code\na,2,42\nb,5,135\n", () => {
    write_file("d/a", "~042~2~")
    write_file("d/b", "~135~5~")
    expect_report(run_command("d --removed"), 0, """
      Layout: 2 of 2 settings settled
        offset         size  byte order     scale     encoding           setting
        0x0001         3     -              1         zero-padded text   code
        0x0005         1     -              1         zero-padded text   zone

      Removed from zone, for overlapping code:
        offset         size  byte order     scale     encoding
        0x0003         1     -              1         zero-padded text
      """)
  })
}

test "--notes reads the notes from outside the folder" with scenarios {
  with_notes("", () => {
    write_file("d/a", "~042~2~")
    write_file("d/b", "~135~5~")
    write_file("other.csv", "file,code,spare,gain\na,42,,\nb,135,,77\n")
    expect_report(run_command("d --notes other.csv"), 1, """
      Layout: 1 of 3 settings settled
        offset         size  byte order     scale     encoding           setting
        0x0001         3     -              1         zero-padded text   code

      spare: no value was noted

      gain: nothing fits
        No encoding and scale that was tried gives its value in b.
      """)
  })
}

test "a setting that has always been 0 fits at any scale" with scenarios {
  with_notes("file,trim\na,0\n", () => {
    write_file("d/a", "~\u{0}\u{0}~")
    expect_report(run_command("d"), 0, """
      Layout: 0 of 1 setting settled

      trim: not settled, 228 interpretations fit
        offset         size  byte order     scale     encoding
        0x0001         2     little-endian  any       unsigned, signed, BCD
        0x0001         2     big-endian     any       unsigned, signed, BCD
        0x0001-0x0002  1     -              any       unsigned, signed, BCD
        To tell them apart, try 1, or else 2, or else 4, or else 5, or else 10, or else 60, or else 100, or else 1000, or else -1, or else 0.1, or else 0.01, or else 0.001, or else 0.0001, or else 0.00001.

      Next: start from a, change only trim, to 1, and save a new example.
      If the device takes that value and no other byte changes, at most 7 of the 228 interpretations will be left.
      """)
  })
}

test "notes may have spaces, blank rows, plus signs and CR LF" with scenarios {
  with_notes("File, zone ,offset,frequency\r\n a ,+3,-7,146.50\r\n,,,\r\nb,8,120,433.1\r\n", () => {
    write_file("d/a", "~\u{14}e~ -7~3~3")
    write_file("d/b", "~C1~120~8~")
    expect_report(run_command("d"), 0, """
      Layout: 3 of 3 settings settled
        offset         size  byte order     scale     encoding           setting
        0x0001         2     big-endian     0.1       BCD                frequency
        0x0004         3     -              1         space-padded text  offset
        0x0008         1     -              1         zero-padded text   zone
      """)
  })
}

test "input that can't be used" with scenarios {
  with_notes("file,x\nc,1", () => {
    expect_refusal(run_command("d"), "\"d/c\": no such file or folder")
    expect_refusal(run_command("e"), "\"e/notes.csv\": no such file or folder")
    write_file("other.csv", "file,x\n../other.csv,1")
    expect_refusal(
      run_command("d --notes other.csv"),
      "\"../other.csv\" isn't a file inside the folder",
    )
    write_file("other.csv", "file,x\n,1")
    expect_refusal(
      run_command("d --notes other.csv"),
      "in the notes, line 2: the file's name is missing",
    )
    write_file("other.csv", "file,x\n")
    expect_refusal(run_command("d --notes other.csv"), "in the notes, there are no examples")
    write_file("other.csv", "a,200\nb,131")
    expect_refusal(
      run_command("d --notes other.csv"),
      "in the notes, the first row must be \"file\" and then a name for each setting, with commas between",
    )
    write_file("other.csv", "file,gain\na,12 dB")
    expect_refusal(
      run_command("d --notes other.csv"),
      "in the notes, line 2: gain is \"12 dB\", but must be a number such as -12.5, with at most 20 digits before the point and 9 after",
    )
  })
}

test "a value with ten decimal places is refused, and not rounded" with scenarios {
  with_notes("file,gain\na,7.0000000001\n", () => {
    write_file("d/a", "~7~")
    expect_refusal(
      run_command("d"),
      "in the notes, line 2: gain is \"7.0000000001\", but must be a number such as -12.5, with at most 20 digits before the point and 9 after",
    )
  })
}

test "an example outside the folder is refused, even after a good one" with scenarios {
  with_notes("file,bass\na,7\n../outside.bin,3\n", () => {
    write_file("d/a", "~7~")
    write_file("outside.bin", "~3~")
    expect_refusal(run_command("d"), "\"../outside.bin\" isn't a file inside the folder")
  })
}

test "a name can't send control codes to the terminal" with scenarios {
  with_notes("file,\u{1b}[2J\na,", () => {
    expect run_command("d").stdout.ends_with("\u{fffd}[2J: no value was noted\n")
  })
}

test "nor can a file's name" with scenarios {
  with_notes("file,fits,misfit\n\u{1b}[2J,200,77", () => {
    write_file("d/\u{1b}[2J", a)
    printed = run_command("d").stdout
    expect printed.count("\u{fffd}[2J") == 2 and not printed.contains("\u{1b}")
  })
}

test "a reader that goes away ends the tool with 141" with scenarios {
  with_notes("file,x\na,200", () => {
    process = start_command("d")
    process.close_output()
    expect process.wait_for_exit(1m) == 141
  })
}

const example = embed "../example/"
const readme: [u8] = embed "../README.md"

test "the README shows what its example prints" with scenarios {
  with_notes("", () => {
    for (name, contents) in example { write_file("d/{name}", contents) }
    printed = run_command("d").stdout
      .lines()
      .map(line => if line.is_empty() { "" } else { "    {line}" })
      .join("\n")
    expect printed.size > 0 and readme.contains("this report:\n\n{printed}\n\nSave")
  })
}

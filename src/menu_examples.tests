// Runs the real main with --menus, on examples that were worked out by hand.
import server/scenarios { CommandResult, run_command, write_file }
import ./helpers { expect_refusal, expect_report, gap, with_files }

fn run(files: [List<u8>], notes: Str, menus: Str, options: Str = "") -> CommandResult {
  var outcome = CommandResult {}
  with_files(files, notes, menus, () => {
    outcome = run_command("d --menus menus.csv {options}".trim())
  })

  outcome
}

test "a position is settled, and removes what overlaps it" with scenarios {
  outcome = run(
    files: [[gap, 10, 0, gap], [gap, 27, 0, gap], [gap, 27, 2, gap]],
    notes: "file,delay,trim\na,150,\nb,405,0\nc,,2",
    menus: "delay,0 to 3600 by 15\ntrim,-5 to 5",
  )

  expect_report(outcome, 0, """
    Layout: 2 of 2 settings settled
      offset         size  byte order     scale     encoding           setting
      0x0001         1     -              from 0    unsigned           delay
      0x0002         1     -              1         signed             trim

    Removed 2 interpretations that would overlap another setting (see --removed).
    """)
}

test "interpretations may differ though no choice is sure to tell them apart" with scenarios {
  outcome = run(
    files: [[gap, 3, 0, gap], [gap, 4, 0, gap]],
    notes: "file,trim\na,3\nb,4",
    menus: "trim,-5 to 5",
  )

  expect_report(outcome, 0, """
    Layout: 0 of 1 setting settled

    trim: not settled, 2 interpretations fit
      offset         size  byte order     scale     encoding
      0x0001         1     -              1         signed
      0x0001         2     little-endian  1         signed
      No choice is sure to tell them apart, but they differ on -5.
    """)
}

test "a choice from a menu is tried before a guess" with scenarios {
  outcome = run(
    files: [[gap, 42, gap, 3, gap, 3, gap], [gap, 43, gap, 7, gap, 7, gap]],
    notes: "file,contrast,volume\na,42,3\nb,43,7",
    menus: "volume,0 to 30",
  )

  expect_report(outcome, 0, """
    Layout: 0 of 2 settings settled

    contrast: not settled, 2 interpretations fit
      offset         size  byte order     scale     encoding
      0x0001         1     -              1         unsigned, signed
      To tell them apart, try 128, or else -1.

    volume: not settled, 6 interpretations fit
      offset         size  byte order     scale     encoding
      0x0003         1     -              1         unsigned, signed, BCD
      0x0005         1     -              1         unsigned, signed, BCD
      To tell them apart, try 10.

    Next: start from b, change only volume, to 10, and save a new example.
    If the device takes that value and no other byte changes, at most 2 of the 6 interpretations will be left.
    """)
}

test "a setting is usable if no choice could show a difference" with scenarios {
  outcome = run(
    files: [[gap, 12, gap, 23, 0, gap, 3, gap], [gap, 30, gap, 5, 0, gap, 25, gap]],
    notes: "file,volume,hour,trim\na,12,17,0.3\nb,30,5,2.5",
    menus: "volume,0 to 30\nhour,0 to 23\ntrim,-5 to 5 by 0.1",
  )

  expect_report(outcome, 0, """
    Layout: 1 of 3 settings settled, 2 more usable
      offset         size  byte order     scale     encoding           setting
      0x0006         1     -              0.1       signed             trim

    volume: not settled, 2 interpretations fit
      offset         size  byte order     scale     encoding
      0x0001         1     -              1         unsigned, signed
      Usable: they all write the same file for every choice.

    hour: not settled, 3 interpretations fit
      offset         size  byte order     scale     encoding
      0x0003         1     -              1         BCD
      0x0003         2     little-endian  1         BCD
      0x0003         2     big-endian     0.01      BCD
      Usable: they all write the same file for every choice.
    """)
}

test "numbers and words may be stored by their positions" with scenarios {
  outcome = run(
    files: [
      [gap, 2, gap, 1, gap, 1, gap, 15],
      [gap, 0, gap, 3, gap, 3, gap, 11],
      [gap, 1, gap, 2, gap, 3, gap, 11],
    ],
    notes: "file,baud,mode,channel\na,9600,off,16\nb,1200.0,boost,12\nc,2400,,12",
    menus: "baud,1200|2400|9600\nmode,off | eco | boost\nchannel,1 to 16",
  )

  expect_report(outcome, 0, """
    Layout: 0 of 3 settings settled, 2 more usable

    baud: not settled, 3 interpretations fit
      offset         size  byte order     scale     encoding
      0x0001         1     -              from 0    unsigned, signed, BCD
      Usable: they all write the same file for every choice.

    mode: not settled, 6 interpretations fit
      offset         size  byte order     scale     encoding
      0x0003         1     -              from 1    unsigned, signed, BCD
      0x0005         1     -              from 1    unsigned, signed, BCD
      To tell them apart, try off.

    channel: not settled, 2 interpretations fit
      offset         size  byte order     scale     encoding
      0x0007         1     -              from 0    unsigned, signed
      Usable: they all write the same file for every choice.

    Next: start from b, change only mode, to off, and save a new example.
    If the device takes that value and no other byte changes, at most 3 of the 6 interpretations will be left.
    """)
}

test "settings that share a byte aren't usable" with scenarios {
  outcome = run(
    files: [[gap, 0, gap, 77], [gap, 1, gap, 77]],
    notes: "file,beep,light,address,fan\na,off,0,77,low\nb,on,1,77,high",
    menus: "beep,off|on\nlight,0 to 1\naddress,0 to 100\nfan,low|mid|high",
  )

  expect_report(outcome, 1, """
    Layout: 0 of 4 settings settled, 1 more usable

    beep: not settled, 3 interpretations fit
      offset         size  byte order     scale     encoding
      0x0001         1     -              from 0    unsigned, signed, BCD
      Not usable: it shares a byte with light.

    light: not settled, 3 interpretations fit
      offset         size  byte order     scale     encoding
      0x0001         1     -              1         unsigned, signed, BCD
      Not usable: it shares a byte with beep.

    address: not settled, 2 interpretations fit
      offset         size  byte order     scale     encoding
      0x0003         1     -              1         unsigned, signed
      Usable: they all write the same file for every choice (never changed, so it may fit by chance).

    fan: nothing fits
      b rules out all that fit the 1 example before it.
    """)
}

test "only a setting that would be usable stops another, and all such are named" with scenarios {
  files: List<List<u8>> = [[3, 0], [4, 0]]
  notes = "file,z,no_menu,y,differs,x\na,3,3,3,3,3\nb,4,4,4,4,4"
  outcome = run(files, notes, "x,0 to 9\ny,0 to 9\nz,0 to 9\ndiffers,-5 to 5")
  expect outcome.stdout.lines().filter(line => line.contains("sable")) == [
    "  Not usable: it shares a byte with y, x.",
    "  Not usable: it shares a byte with z, x.",
    "  Not usable: it shares a byte with z, y.",
  ]
  expect run(files, notes, "x,0 to 9\ndiffers,-5 to 5").stdout
    .starts_with("Layout: 0 of 5 settings settled, 1 more usable\n")
}

test "usable settings may overlap in interpretations that the table doesn't give" with scenarios {
  outcome =
    run(files: [[3, 0, 7], [4, 0, 9]], notes: "file,x,y\na,3,7\nb,4,9", menus: "x,0 to 9\ny,0 to 9")

  printed = outcome.stdout
  expect printed.starts_with("Layout: 0 of 2 settings settled, 2 more usable\n")
  expect not printed.contains("Removed")

  worded = run(
    files: [[gap, 2, 0, 0, gap], [gap, 1, 0, 2, gap]],
    notes: "file,mode,fan\na,boost,low\nb,eco,high",
    menus: "mode,off|eco|boost\nfan,low|mid|high",
  )

  expect_report(worded, 0, """
    Layout: 0 of 2 settings settled, 2 more usable

    mode: not settled, 6 interpretations fit
      offset         size  byte order     scale     encoding
      0x0001         1     -              from 0    unsigned, signed, BCD
      0x0001         2     little-endian  from 0    unsigned, signed, BCD
      Usable: they all write the same file for every choice.

    fan: not settled, 6 interpretations fit
      offset         size  byte order     scale     encoding
      0x0002         2     big-endian     from 0    unsigned, signed, BCD
      0x0003         1     -              from 0    unsigned, signed, BCD
      Usable: they all write the same file for every choice.
    """)
}

test "after a clash, nothing is called usable or not, but there's still advice" with scenarios {
  outcome = run(
    files: [[200, 43, 77, 201, 201]],
    notes: "file,one,same,x,y,alone,twice\na,200,200,43,43,77,201",
    menus: "one,0 to 255\nx,0 to 99\ny,0 to 99\nalone,0 to 99\ntwice,0 to 255",
  )

  expect outcome.exit_code == 1 and outcome.stdout.starts_with("No layout: ")
  expect not outcome.stdout.contains("sable") and outcome.stdout.count("tell them apart") == 1
  expect outcome.stdout.contains("Next: start from a, change only twice, to 0,")
}

test "a setting that a clash leaves open gets advice from its menu" with scenarios {
  outcome = run(
    files: [copy "~042~072~".bytes, copy "~135~985~".bytes],
    notes: "file,left,level,right\na,42,2,72\nb,135,5,985\n",
    menus: "level,0 to 9",
  )

  expect_report(outcome, 1, """
    No layout: wherever right fits, it overlaps level, once room is made for left.
    Check their values. If two columns show the same stored number, delete one.
    Until then nothing is settled, and nothing is removed for overlapping.

    left: not settled, 1 interpretation fits
      offset         size  byte order     scale     encoding
      0x0001         3     -              1         zero-padded text

    level: not settled, 2 interpretations fit
      offset         size  byte order     scale     encoding
      0x0003         1     -              1         zero-padded text
      0x0007         1     -              1         zero-padded text
      To tell them apart, try 0.

    right: not settled, 1 interpretation fits
      offset         size  byte order     scale     encoding
      0x0005         3     -              1         zero-padded text

    Next: start from b, change only level, to 0, and save a new example.
    If the device takes that value and no other byte changes, at most 1 of the 2 interpretations will be left.
    """)
}

test "the next choice is the one that rules out most, and the leftmost on a tie" with scenarios {
  outcome = run(
    files: [[201, 201, 202, 202, 202, 203, 203, 203, 204, 204, 204, 204]],
    notes: "file,twice,left,right,no_menu\na,201,202,203,204",
    menus: "right,200 to 210\nleft,200 to 210\ntwice,200 to 210",
  )

  expect outcome.stdout.contains("Next: start from a, change only left, to 200,")
}

test "scales are named singly, and before the positions" with scenarios {
  outcome = run(files: [[0]], notes: "file,x\na,0", menus: "x,0|254")
  expect outcome.stdout.lines().filter(line => line.starts_with("  0x")) == [
    "  0x0000         1     -              1         unsigned",
    "  0x0000         1     -              2         unsigned, signed",
    "  0x0000         1     -              from 0    unsigned, signed, BCD",
  ]
}

test "a counting is skipped if it agrees with a scale that was added" with scenarios {
  (notes, menus) = ("file,x\na,150", "x,0 to 3600 by 15")
  counted = run([[10]], notes, menus).stdout
  expect counted.starts_with("Layout: 1 of 1") and counted.contains("from 0")
  expect run([[10]], notes, menus, "--scale 15").stdout == counted.replace("from 0", "15    ")
}

test "a word can't send control codes to the terminal" with scenarios {
  printed = run(files: [[0, gap, 0]], notes: "file,x\na,off", menus: "x,off|\u{1b}[2J").stdout
  expect printed.count("\u{fffd}[2J") == 2 and not printed.contains("\u{1b}")
}

test "a refusal names the setting" with scenarios {
  expect_refusal(
    run([[1]], "file,setpoint\na,21.3", "setpoint,5 to 35 by 0.5"),
    "in the notes, line 2: setpoint is \"21.3\", which isn't in its menu",
  )
  expect_refusal(
    run([[1]], "file,delay\na,15", "delay,0 to 100 by 15"),
    "in the menus, line 2: the menu for delay must end exactly on its second number",
  )
  expect_refusal(
    run([[1]], "file,fan\na,1", "fan,1|2\nfan,1|2"),
    "in the menus, line 3: fan already has a menu",
  )
  expect_refusal(
    run([[1]], "file,fan\na,1", "fun,1|2"),
    "in the notes, there's no column for fun, which has a menu",
  )
}

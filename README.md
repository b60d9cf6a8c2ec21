# fieldfind

fieldfind works out where and how settings are stored in an undocumented file. It's for a technician
who has an old device's saved settings files, and a note of what its screen showed for each. It never
changes those files.

This page and the report use a few words in a particular way:
- An **example** is one saved file, together with the values that you noted for it.
- An **interpretation** is one way in which a setting could be stored. It has an offset from the start
  of the file, a size, a byte order, a scale and an encoding, such as "two bytes at offset 6, big-endian,
  in tenths, signed". It **fits** if it gives the noted value in every example.
- A setting is **settled** when just one interpretation is left, which is then its field. Any
  interpretation of another setting that overlaps that field is removed, which may settle more.
- There's a **clash** when everything that fits one setting overlaps fields that would be settled.

The report gives the settled fields, lists every interpretation that's left for the other settings,
and suggests a change to make on the device that would tell them apart.

## Running it

Put the saved files in a folder, with a notes.csv that says what the screen showed for each. This is
example/notes.csv:

    file,frequency,temperature,volume,timeout,station
    monday.bin,146.52,21.5,12,300,42
    tuesday.bin,433.125,-4.5,12,45,107
    friday.bin,145.8,18,30,1200,9

Values are plain numbers, with no units. Write on and off as 1 and 0, unless you give the setting a
menu of words. Leave a cell blank if you didn't note it. The files may differ in size.

From the top of the project, build the program and run it on that folder:

    stet build -o tmp/fieldfind
    tmp/fieldfind example

It prints this report:

    Layout: 2 of 5 settings settled
      offset         size  byte order     scale     encoding           setting
      0x0006         2     big-endian     0.1       signed             temperature
      0x000b         3     -              1         zero-padded text   station

    frequency: not settled, 2 interpretations fit
      offset         size  byte order     scale     encoding
      0x0002         3     big-endian     0.001     BCD
      0x0002         4     big-endian     0.00001   BCD
      To tell them apart, try 145.8001.

    volume: not settled, 2 interpretations fit
      offset         size  byte order     scale     encoding
      0x0008         1     -              1         unsigned, signed
      To tell them apart, try 128, or else -1.

    timeout: not settled, 3 interpretations fit
      offset         size  byte order     scale     encoding
      0x0009         1     -              5         unsigned
      0x0009         2     little-endian  5         unsigned, signed
      To tell them apart, try 1280, or else -5.

    Next: start from friday.bin, change only volume, to 128, and save a new example.
    If the device takes that value and no other byte changes, at most 1 of the 2 interpretations will be left.

Save that example, add its row to the notes, and run it again. If the device refuses the value, try
the next one in that setting's list.

One row can stand for several interpretations. Volume's has two, since its byte may be unsigned or
signed. The scale `any` means each scale that's tried, and a range of offsets means that the field may
start at each.

| Option | What it does |
|-|-|
| `--notes FILE` | Reads the notes from another file. The names in it are still inside the folder. |
| `--menus FILE` | Reads what each setting's menu allows, as below. |
| `--layout FILE` | Also saves the settled and usable settings as a CSV table, as below. |
| `--scale N` | Also tries this scale, such as `12.5` or `1/256`. It can be repeated. |
| `--removed` | Also lists what was removed for overlapping another setting. |

The exit code is 1 if nothing fits some setting, or there's a clash. It's 2 for unusable input, 3 if
output was lost or the layout couldn't be saved, and 141 if a pipe was closed. Otherwise it's 0, whether
or not all is settled.

## Menus

Without a menu, a setting can stay open for good, with advice that the device refuses, such as hour
100. To say what some of the settings allow, give `--menus` a table like this:

    setting,menu
    hour,0 to 23
    setpoint,5 to 35 by 0.5
    baud,1200|2400|9600
    mode,off|eco|boost

A range rises by its step, which is 1 unless given, and has to end exactly on its second number.
Choices between bars go in the screen's order. Unless all are numbers, all are words, which the notes
have to give exactly. A menu has 2 to 100,000 choices, with none empty or given twice. A bad menu, a
second menu, a menu for a setting that the notes lack, or a noted value outside its menu is refused.

For a setting with a menu, the choice's position is tried too, and shown as the scale `from 0` or
`from 1`, unless that's the same as a scale that's tried. An interpretation that can't store every
choice isn't tried, and scales are named singly. If several interpretations are left, each choice is
written into the last example that notes the setting, and the list ends with the first of these lines
that applies:

| Line | What it means |
|-|-|
| `To tell them apart, try eco.` | That choice is sure to rule something out. It leaves fewest at worst, if there are no more than 1,244 interpretations. |
| `No choice is sure to tell them apart, but they differ on -5.` | They write different files for that choice, but the one that the device saves may still fit them all. |
| `Not usable: it shares a byte with beep, fan.` | Those settings get this far too, and the interpretations that the saved table would give for them overlap this one's. |
| `Usable: they all write the same file for every choice.` | It makes no difference which of them you use to change the setting. |

A **usable** setting is counted in the layout's heading, but it isn't settled, and removes nothing.
After a clash, neither "Usable" nor "Not usable" is printed. "Next" prefers a suggestion from a menu.

## Saving the layout

`--layout FILE` also saves a table like this, for a spreadsheet:

    setting,status,offset,size,byte order,scale,encoding
    trim,settled,0x0001,1,-,0.1,signed
    mode,usable,0x0004,1,-,from 0,unsigned

There's a row for each settled or usable setting, by offset, and no two overlap. A usable one has its
interpretation with fewest bytes, and the first listed on a tie. The status ends with
` (never changed)` where the report warns of that. Cells are spelled as in the report, so import them
as text, or a spreadsheet may take the scale `1/3` for a date, or the name `=x` for a formula.

FILE is relative to the working folder. It's saved all at once, even if the exit code is 1 or there's
only the header to save. An ordinary file is replaced only if it's empty, or its first line is exactly
the header, ignoring a byte-order mark before it and a carriage return after it. Any other is refused
with exit code 2, as are the notes, the menus and the examples that the notes name, whatever they hold.
Unusable input saves nothing. If FILE can't be read or saving fails, there's no report, and the exit
code is 3. The table is saved first, so it's there even if the report is then lost.

## What it tries

At every offset, the value on the screen has to be exactly the stored integer times a scale.

| Encoding | Bytes | Example |
|-|-|-|
| unsigned, or signed in two's complement | 1 to 4, or 8, in either order | -45 is `ff d3` |
| BCD, with two digits in each byte | 1 to 5, in either order | 1465 is `14 65` |
| zero-padded text | 1 to 10 | -7 is `"-007"` |
| space-padded text | 2 to 10 | -7 is `"  -7"` |

The scales are 1, 2, 4, 5, 10, 60, 100, 1000, 0.5, 0.25, 0.2, 0.125, 0.05, and the powers of ten
from 0.1 to 0.000001.

**A settled field is only the last one left of those that are tried.** If the device uses something else,
such as a float, single bits, text with a decimal point or an added constant that isn't a menu's
position, you'll see "nothing fits", or with few examples a fit by chance.

## How long it takes

On four cores, 50 files of a megabyte with 200 settings whose values change take about half a second,
whether or not anything fits, or 3 seconds if the files differ throughout. A setting that never changes
takes longer, since every offset is searched. With 200 menus of 100,000 choices, it's about 5 seconds
and 600 MB. One small file with 200 menus of 65,536 choices takes 2 seconds, and with 100,000 choices and
about 1,200 interpretations each, 8 seconds.

## Limits

- **Fields are whole bytes.** A setting that's really a bit may be settled by chance, and then takes
  those bytes from their true owner.
- **Nothing is rounded.** A screen that shows 21.5625 as 21.6 has no fit by any scale.
- **Decimal encodings are BCD and padded digits.** Text with a point or a plus sign, such as "21.5"
  or "+21", isn't read as a whole, and nor is BCD with a sign.
- **A clash unsettles every setting,** even those that have no part in it, until the notes are mended.
- **There's no warning when unsettled settings can't all have room,** apart from "Not usable". Two
  settings of unknown sign on one byte, or three in two places, are all listed, with exit code 0. A
  usable setting may share a byte with one that has no menu, or whose interpretations still differ.
- **What was removed for an overlap may return,** if a new example shows that the other setting wasn't
  there after all. What an example contradicted never does.
- **An example that was cut short can settle too narrow a field,** with no warning, since a field has
  to lie inside every file that notes its setting.
- **A fit by chance can settle another setting wrongly, with no warning on that one.** It takes a byte
  from the true field, and a narrower one may be all that's left.
- **Text such as `0.25` can be settled on its last digits,** as "25" with the scale 0.01.
- **A setting that's stored twice is never settled, and can hold "Next" for good,** so follow the other
  settings' own advice.
- **A first run on a large file can take gigabytes,** of memory and of output, since one example may fit
  in millions of places, and all are listed.

## What's proved, and what's tested

What's proved holds for any files, menus and noted values. The proofs about fields and suggestions start
once those have been read, and stop before the report is worded. None says that a run ends, or that it
can't panic. Most of the rest is tested by running the command on made-up devices, and comparing its
report with a slow model that decodes every offset.

### Finding and settling fields

These are proved of `analyze`, in src/analysis.stet:
- **What's proposed is exactly what fits.** An interpretation that's tried is proposed just when its
  bytes give the noted value in every example, by its scale or as a position, unless it overlaps another
  setting's settled field. So one that an example contradicted never comes back. What bytes mean is
  defined by `Encoding.stores`, apart from the code that encodes them.
- With a menu, just the interpretations that can store every choice are tried. `from 0` or `from 1` is
  left out if a scale that's tried stores every choice in the same way.
- A setting is settled only if one interpretation is left, and the field is that one. Unless there's
  a clash, it's settled whenever its list is down to one entry. Nothing that's proposed overlaps a
  settled field, and after a clash nothing is settled or removed.
- A setting is left with no interpretation only if none fits, and counts as not noted just when
  all its cells are blank.
- If the settings can all be placed without overlapping, no field of such a layout is removed, and
  no clash is reported.

It's only tested that the encodings and scales that are tried are those under "What it tries". The same
goes for what `--removed` lists, which settings a clash names, and which example is blamed when nothing
fits.

### Suggestions with a menu

These are proved:
- For a usable setting, all the proposed interpretations write the same file, for every choice, from
  every example that notes it. Writing it may still change another setting that shares its bytes.
- A setting with up to 1,244 interpretations gets a suggestion just when some choice is sure to rule one
  out, starting from the last example that notes it, and it's always such a choice.
- That choice leaves no more interpretations than promised. Of the choices that leave fewest at worst,
  it's the first in the menu. This proof stops where `judge` returns, in src/advice_with_menu.stet.

Above 1,244 interpretations, the suggestion and its promise are only tested. So are the choice that the
interpretations are said to differ on, the settings that "Not usable" names, and that no usable setting
is missed.

### Suggestions without a menu

For a setting with up to 622 interpretations, it's proved that a suggested value leaves no more of them
than it says, and fewer than there were, whichever is the true one. That's if the device takes the value,
starting from the last example that notes the setting, and changes nothing else in the file. This proof
stops where `suggest` returns, in src/advice_without_menu.stet.

Whether the device will take the value is a guess. These are only tested:
- There's a suggestion whenever several interpretations are left, and its promise holds above 622.
- Each interpretation can store one of the suggestions, if it can store any value that's sure to rule
  something out.
- No such value is nearer than the suggestion on its side of those noted, unless it needs more decimal
  places.

### The saved table

These are proved:
- The table has one row for each settled or usable setting and no others, by offset, and **no two rows
  share a byte.** Each has the settled field, or a proposed interpretation with fewest bytes. This proof
  stops where `rows` returns, in src/layout.stet, before the cells are spelled.
- **An ordinary file is replaced only if it's empty or its first line is the header,** provided that no
  other program makes or changes it between that check and the save.
- A file is saved only if you give `--layout`, only before the report is printed, and only once a check
  has found that it isn't the notes, the menus or an example that the notes name. That this check
  recognizes an input by any name is only tested.

The compiler checks that the program changes files in no other way. The runtime lets it read only
under the paths on its command line, and write only to the one for `--layout`.

It's only tested that the table does get saved, with the right text and the right winner of a tie, and
that the report stays the same. Tests also show that unusable input saves nothing, and that FILE is whole
after a simulated kill, power cut, disk fault or second run at the same time.

### Reading, reporting and speed

All of this is only tested:
- The notes, their values, the menus and the options are read correctly, and each row gets its file.
- The report prints what was found, each interpretation once, with the right counts and exit code.
- "Next" gives the right suggestion, and the right file to start from.
- The largest inputs get the right answers. Python packs their files, so it's a second reference for the
  encodings. Those that nothing fits, and the small file with wide menus, have to take under 20 seconds.
  The others' time is only printed.

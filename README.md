# fieldfind

Works out where and how settings are stored in an undocumented file, from saved examples whose
values you know. It prints the fields that are settled, every alternative for those that aren't, and
a setting to try next.

## Running it

Put the saved files in a folder, with a notes.csv that says what the screen showed for each. This is
example/notes.csv:

    file,frequency,temperature,volume,timeout,station
    monday.bin,146.52,21.5,12,300,42
    tuesday.bin,433.125,-4.5,12,45,107
    friday.bin,145.8,18,30,1200,9

Values are plain numbers, with no units. Write on and off as 1 and 0, and leave a cell blank if you
didn't note it.

    stet build -o tmp/fieldfind
    tmp/fieldfind example

prints

    Layout: 2 of 5 settings settled
      offset         size  byte order     scale     encoding           setting
      0x0006         2     big-endian     0.1       signed             temperature
      0x000b         3     -              1         zero-padded text   station

    frequency: not settled, 2 interpretations fit
      offset         size  byte order     scale     encoding
      0x0002         3     big-endian     0.001     BCD
      0x0002         4     big-endian     0.00001   BCD
      To tell them apart, try 145.8001.

    volume: not settled, 2 interpretations fit
      offset         size  byte order     scale     encoding
      0x0008         1     -              1         unsigned, signed
      To tell them apart, try 128, or else -1.

    timeout: not settled, 3 interpretations fit
      offset         size  byte order     scale     encoding
      0x0009         1     -              5         unsigned
      0x0009         2     little-endian  5         unsigned, signed
      To tell them apart, try 1280, or else -5.

    Next: start from friday.bin, change only volume, to 128, and save a new example.
    If the device takes that value and no other byte changes, at most 1 of the 2 interpretations will be left.

Save that example, add its row to the notes, and run it again. If the device refuses the value, try
the next one in that setting's list.

| Option | What it does |
|-|-|
| `--notes FILE` | Reads the notes from another file. The names in it are still inside the folder. |
| `--scale N` | Also tries this scale, such as `12.5` or `1/256`. It can be repeated. |
| `--removed` | Also lists what was removed for overlapping another setting. |

The exit code is 1 if nothing fits some setting, or there's a clash: all that fits a setting
overlaps fields that would be settled. It's 2 for unusable input, 3 if output was lost, and 141 if
a pipe was closed. Otherwise it's 0, whether or not all is settled.

## What it tries

At every offset, the value on the screen has to be exactly the stored integer times a scale.

| Encoding | Bytes | Example |
|-|-|-|
| unsigned, or signed in two's complement | 1 to 4, or 8, in either order | -45 is `ff d3` |
| BCD, with two digits in each byte | 1 to 5, in either order | 1465 is `14 65` |
| zero-padded text | 1 to 10 | -7 is `"-007"` |
| space-padded text | 2 to 10 | -7 is `"  -7"` |

The scales are 1, 2, 4, 5, 10, 60, 100, 1000, 0.5, 0.25, 0.2, 0.125, 0.05, and the powers of ten
from 0.1 to 0.000001. In the report, the scale `any` means each of them, and a range of offsets
means that the field may start at each.

An interpretation is removed if it overlaps a settled field.
**Settled means that just one of these interpretations is left.** If the device uses something else,
such as a float, single bits, text with a decimal point or an added constant, you'll see "nothing
fits", or with few examples a fit by chance.

On four cores, 50 files of a megabyte with 200 settings take half a second if the values' bytes are
rare in them. With 200 on/off settings, in files full of small numbers, it's about a minute, or 3
seconds for files of 64 KB. Those take 30 seconds if none of the settings has a fit.

## What's proved, and what's tested

Proved, for any files and noted values:
- **What's proposed is exactly what fits.** An interpretation is proposed just when its bytes, read
  as the table above says and times its scale, give the noted value in every example, unless it
  overlaps another setting's settled field. So one that an example contradicted never comes back.
- A setting is settled only if one interpretation is left, and the field is that one. Unless there's
  a clash, it's settled whenever its count is down to one. Nothing that's proposed overlaps a settled
  field, and after a clash nothing is settled or removed.
- A setting is left with no interpretation only if none fits, and counts as not noted just when
  all its cells are blank.
- If the settings can all be placed without overlapping, no field of such a layout is removed, and
  no clash is reported.
- For a setting with up to 622 interpretations, a suggested value leaves no more of them than it
  says, and fewer than there were, whichever is the true one. That's if the device takes the value,
  starting from the last example, and changes nothing else in the file.

The first four are the claims on `analyze`, in src/analysis.stet. They start once the notes and the
files have been read, and stop before the report is worded. What bytes mean is defined by
`Encoding.stores`, apart from the code that encodes them. The last is claimed of `suggest`, in
src/trials.stet, and stops where that returns. None says that a run ends, or that it can't panic.

The compiler checks that the program only reads files, and the runtime keeps it to those under the
paths on its command line.

Only tested, mostly by running the command on made-up devices, and comparing its report with a slow
model that decodes every offset:
- Reading the notes, their values and the options, and giving each row its file.
- That the encodings and scales that are tried are those listed above.
- That the report prints what was found, each interpretation once, with the right counts and exit
  code.
- What `--removed` lists, which settings a clash names, and which example left a setting with no fit.
- That there's a suggestion whenever several interpretations are left, which one comes next, the
  file that it starts from, and its promise for a setting with more than 622 interpretations.
- That each interpretation can store one of the suggestions, if it has any value that's sure to rule
  something out. Whether the device will take the value is a guess.
- The largest input, on files that Python packs, which is a second reference for the encodings. Its
  time is printed, and not checked.

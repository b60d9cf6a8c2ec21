# fieldfind

Works out where and how settings are stored in an undocumented file, from saved examples whose
values you know. It prints the fields that are settled, every alternative for those that aren't, and
a setting to try next.

## Running it

Put the saved files in a folder, with a notes.csv that says what the screen showed for each. This is
example/notes.csv:

    file,frequency,temperature,volume,timeout,station
    monday.bin,146.52,21.5,12,300,42
    tuesday.bin,433.125,-4.5,12,45,107
    friday.bin,145.8,18,30,1200,9

Values are plain numbers, with no units. Write on and off as 1 and 0, and leave a cell blank if you
didn't note it.

    stet build -o tmp/fieldfind
    tmp/fieldfind example

prints

    Layout: 2 of 5 settings settled
      offset         size  byte order     scale     encoding           setting
      0x0006         2     big-endian     0.1       signed             temperature
      0x000b         3     -              1         zero-padded text   station

    frequency: not settled, 2 interpretations fit
      offset         size  byte order     scale     encoding
      0x0002         3     big-endian     0.001     BCD
      0x0002         4     big-endian     0.00001   BCD
      To tell them apart, try 145.8001.

    volume: not settled, 2 interpretations fit
      offset         size  byte order     scale     encoding
      0x0008         1     -              1         unsigned, signed
      To tell them apart, try 128, or else -1.

    timeout: not settled, 3 interpretations fit
      offset         size  byte order     scale     encoding
      0x0009         1     -              5         unsigned
      0x0009         2     little-endian  5         unsigned, signed
      To tell them apart, try 1280, or else -5.

    Next: start from friday.bin, change only volume, to 128, and save a new example.
    If the device takes that value, at most 1 of the 2 interpretations will be left.

Save that example, add its row to the notes, and run it again.

| Option | What it does |
|-|-|
| `--notes FILE` | Reads the notes from another file. The names in it are still inside the folder. |
| `--scale N` | Also tries this scale, such as `12.5` or `1/256`. It can be repeated. |
| `--removed` | Also lists what was removed for overlapping another setting. |

The exit code is 0 if the examples are consistent, whether or not all is settled. It's 1 if nothing
fits some setting or two need the same bytes, 2 for unusable input, and 3 if output was lost.

## What it tries

At every offset, the value on the screen has to be exactly the stored integer times a scale.

| Encoding | Bytes | Example |
|-|-|-|
| unsigned, or signed in two's complement | 1 to 4, or 8, in either order | -45 is `ff d3` |
| BCD, with two digits in each byte | 1 to 5, in either order | 1465 is `14 65` |
| zero-padded text | 1 to 10 | -7 is `"-007"` |
| space-padded text | 2 to 10 | -7 is `"  -7"` |

The scales are 1, 2, 4, 5, 10, 60, 100, 1000, 0.5, 0.25, 0.2, 0.125, 0.05, and the powers of ten
from 0.1 to 0.000001. In the report, the scale `any` means each of them, and a range of offsets
means that the field may start at each.

An interpretation is removed if it overlaps a settled field, or all that another setting has left.
**Settled means that just one of these interpretations is left.** If the device uses something else,
such as a float, single bits or an added constant, you'll see "nothing fits", or with few examples a
fit by chance.

On four cores, 50 files of a megabyte with 200 settings take half a second.

## What's proved, and what's tested

Proved, for all inputs:
- For one encoding and scale, the search finds exactly the offsets at which every example has the
  bytes for its value. So with more examples, it never finds an offset that it didn't with fewer.
- Scaling is exact: a value gives a stored integer just when that integer times the scale equals it.
- A setting's one remaining field is picked out only if there's no other to count.
- Each step that removes overlaps takes just the offsets that overlap all of the other setting's
  interpretations.

The compiler checks that the program only reads files, and the runtime keeps it to those under the
paths on its command line.

Only tested, mostly against a slow model that decodes every offset of made-up devices:
- That the bytes for an integer are right in each encoding. Python's packing is a second reference.
- That every encoding and scale is tried, that removal goes on until nothing more can go and keeps
  the true layout, and that the printed report lists just what's left and settles nothing else.
- That a suggested value leaves no more interpretations than it says, if nothing else in the file
  changes. Whether the device will take the value is a guess.
- Reading the notes, and the speed.

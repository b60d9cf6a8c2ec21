# Reviews

## 2027-01-08, at 4bddfbf

One bug, of speed. I found no wrong answer, panic or half-written table.

### Bug: wide menus take minutes on a 400-byte file
The input is one example of a device with 200 16-bit settings, each with the menu `0 to 65535`. In an
empty folder, run this Python, and then `fieldfind . --menus menus.csv`:

    values = [i % 4 for i in range(200)]
    names = [f"s{i}" for i in range(200)]
    open("a", "wb").write(b"".join(v.to_bytes(2, "little") for v in values))
    open("notes.csv", "w").write(f"file,{','.join(names)}\na,{','.join(map(str, values))}\n")
    open("menus.csv", "w").write("setting,menu\n" + "".join(f"{n},0 to 65535\n" for n in names))

It should take seconds. The input is within the limits, it takes 0.1 s without menus, and a throwaway
build printed the same 6 MB report, byte for byte, in 6 s. The program took **125 s**, using one core.
With five more examples, each changing one setting as "Next" asks, it still took over two minutes.
README.md gives 2 seconds for one menu with many interpretations, but doesn't say that these add up.

### For the owner to decide
I saw each of these. They look deliberate, but could hurt.
- **`--layout` replaces a settings file that the notes don't name yet.** With a newly saved d/new.bin,
  `fieldfind d --layout d/new.bin` overwrites it and exits with 0. The ticket says to replace FILE
  without asking, but rule 6 says that settings files are never changed. d/notes.csv is lost in the
  same way if `--notes` names another file. Should only an earlier table be replaced?
- **The table can call a setting usable when its byte may be another's.** Take the files `7e 01 2c 7e`
  and `7e 01 40 7e`, with limit (`300 to 400`) at 300 and 320, and beep (`off|on`) on in both. Each gets
  a usable row at 0x0001, and writing beep as off turns limit into 44 or 64. The only hint is beep's
  "never changed". If two settings change together and one has no menu, the table has no hint at all.
- **A first run can need gigabytes.** One 64 KB example of random bytes from 0 to 3, with 200 settings
  whose menu is `0|1`, took 47 s and 6.7 GB of memory, and printed 4.5 GB. One of a megabyte, with 10
  on/off settings and no menus, took 1 GB. The spec does ask for all to be listed. Would a count do?
- **A setting named `=1+1` is saved as it is,** so a spreadsheet may take it for a formula.

### What I tried
- About 17,000 made-up devices against a separate model in Python: every listed interpretation, the
  exit code, menu advice, that each suggestion rules something out, the table byte for byte, and that
  `--layout` leaves the report alone. All agreed.
- FILE as an input by other names, a link, a dangling or looping link, a folder, a pipe, standard output,
  a full device, a file over the size limit, and names that are long, odd or not UTF-8.
- 300 rounds of four runs saving to one FILE, with kills in half. It was always the old or the new text.
- Notes with a byte-order mark, CR LF, repeated columns, short rows, odd names and malformed numbers.
  Notes from a pipe, examples through links, and the report and the table fed back in.
- 50 files of a megabyte with 200 menus of 100,000 choices, 2,000 settings, and some 1,300 small files
  with one wide menu.

## 2027-01-08, second review, at 22764d1

Two more bugs: one of speed, and a small one in the advice. I found no wrong interpretation, panic or
lost data. The code is as it was at the first review, so that one's bug is still open.

### Bug: on/off settings that are stored as bits take ten minutes to get "nothing fits"
The input is 50 files of a megabyte, with 200 on/off settings packed into the first 25 bytes, and no
menus. In an empty folder, run this Python, and then `fieldfind .`:

    import random
    rng = random.Random(1)
    record = bytearray(rng.choices(range(4), k=1 << 20))
    with open("notes.csv", "w") as notes:
        print("file", *(f"s{j}" for j in range(200)), sep=",", file=notes)
        for name in range(50):
            record[:25] = rng.randbytes(25)
            open(str(name), "wb").write(record)
            print(name, *(record[j // 8] >> j % 8 & 1 for j in range(200)), sep=",", file=notes)

It should take seconds. Bits are a usual way to store such settings, the report is only 14 KB, and a
Python script that looks just at the bytes that differ printed it, byte for byte, in 2.4 s. The program
took **571 s**, mostly on one core. With 20 files, and a megabyte of a real executable as the rest of
the record, it took 109 s. README.md gives about a minute for files of this size, and a time with no
fits only for 64 KB (I measured 25 s, or 40 s with menus).

### Bug, minor: the suggestion isn't the nearest value, for text of four or more characters
File a is the text `1948`, file b is `2156`, and the notes give those two values. Zero-padded and
space-padded text both fit, and no value between the two tells them apart. NOTES.md says that "the
nearest outside them" comes next. That's 999, which is saved as `0999` or ` 999`, and settles it.
The program said `try 256, or else -1`, and "Next" asked for 256. That would settle it too, but a device
whose menu starts at 500 refuses both, and takes 999.

### For the owner to decide
I saw each of these, with exit code 0. README.md or NOTES.md allows them, but they could hurt.
- **A file that was cut short can settle the wrong field.** With `7e c8 00` at 200 and `7e fa 00` at 250,
  three interpretations fit. If the second file loses its last byte, the setting is settled as one byte,
  with no warning in the report or the table. Should the report say when the files differ in size?
- **A fit by chance can settle another setting wrongly, and that one gets no warning.** Take
  `9c ff 7e 00 00 7f 43` and `c8 ff 7e 00 00 7f 43`, where trim (-100, -56) has the first two bytes, and
  max (255 in both) is a float. max is settled on trim's high byte, and marked "never changed". trim is
  then settled as one byte, unmarked, so writing 5 by the table would make it -251.
- **Text with a point can be settled on just part of the number.** `~0.25~` and `~0.05~`, at those
  values, are settled as the last two digits at scale 0.01, with no warning.
- **One setting that's stored twice can hold "Next" for good.** With `7e c8 7e c8 7e 07 7e` (200, 7) and
  `7e fa 7e fa 7e 0c 7e` (250, 12), I followed "Next" 30 times. It asked for 200 and 250 in turn, and never
  for the other setting, which one example would settle. Nothing in the report hints at a second copy.

### What I tried
- About 3,400 open settings with no menu, against a separate search in Python for better suggestions.
  Each had a suggestion that was sure, no value between those noted was passed over, and no interpretation
  lacked a value that it could store. In 114, a nearer value outside was missed, as in the bug above.
- 5,000 crowded devices against a separate model, for what the first review left out: `--removed` and its
  count, that the settings named in a clash do clash by themselves, the example blamed for no fit, and
  the promise in "Next". All agreed.
- Odd names of examples, one example noted twice, notes with bare CRs, stray quotes, semicolons, a second
  header or Latin-1, repeated options, a closed or full standard output, and FILE's permissions.
- 5,000 examples (0.2 s), 1,000 with 200 menus of 65,536 choices (18 s), four files of 32 MB (7 s), and
  about 200 extra scales on 200 settings that are always 0 (6 s).

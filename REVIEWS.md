# Reviews

## 2027-01-08, at 4bddfbf

One bug, of speed. I found no wrong answer, panic or half-written table.

### Bug: wide menus take minutes on a 400-byte file
The input is one example of a device with 200 16-bit settings, each with the menu `0 to 65535`. In an
empty folder, run this Python, and then `fieldfind . --menus menus.csv`:

    values = [i % 4 for i in range(200)]
    names = [f"s{i}" for i in range(200)]
    open("a", "wb").write(b"".join(v.to_bytes(2, "little") for v in values))
    open("notes.csv", "w").write(f"file,{','.join(names)}\na,{','.join(map(str, values))}\n")
    open("menus.csv", "w").write("setting,menu\n" + "".join(f"{n},0 to 65535\n" for n in names))

It should take seconds. The input is within the limits, it takes 0.1 s without menus, and a throwaway
build printed the same 6 MB report, byte for byte, in 6 s. The program took **125 s**, using one core.
With five more examples, each changing one setting as "Next" asks, it still took over two minutes.
README.md gives 2 seconds for one menu with many interpretations, but doesn't say that these add up.

### For the owner to decide
I saw each of these. They look deliberate, but could hurt.
- **`--layout` replaces a settings file that the notes don't name yet.** With a newly saved d/new.bin,
  `fieldfind d --layout d/new.bin` overwrites it and exits with 0. The ticket says to replace FILE
  without asking, but rule 6 says that settings files are never changed. d/notes.csv is lost in the
  same way if `--notes` names another file. Should only an earlier table be replaced?
- **The table can call a setting usable when its byte may be another's.** Take the files `7e 01 2c 7e`
  and `7e 01 40 7e`, with limit (`300 to 400`) at 300 and 320, and beep (`off|on`) on in both. Each gets
  a usable row at 0x0001, and writing beep as off turns limit into 44 or 64. The only hint is beep's
  "never changed". If two settings change together and one has no menu, the table has no hint at all.
- **A first run can need gigabytes.** One 64 KB example of random bytes from 0 to 3, with 200 settings
  whose menu is `0|1`, took 47 s and 6.7 GB of memory, and printed 4.5 GB. One of a megabyte, with 10
  on/off settings and no menus, took 1 GB. The spec does ask for all to be listed. Would a count do?
- **A setting named `=1+1` is saved as it is,** so a spreadsheet may take it for a formula.

### What I tried
- About 17,000 made-up devices against a separate model in Python: every listed interpretation, the
  exit code, menu advice, that each suggestion rules something out, the table byte for byte, and that
  `--layout` leaves the report alone. All agreed.
- FILE as an input by other names, a link, a dangling or looping link, a folder, a pipe, standard output,
  a full device, a file over the size limit, and names that are long, odd or not UTF-8.
- 300 rounds of four runs saving to one FILE, with kills in half. It was always the old or the new text.
- Notes with a byte-order mark, CR LF, repeated columns, short rows, odd names and malformed numbers.
  Notes from a pipe, examples through links, and the report and the table fed back in.
- 50 files of a megabyte with 200 menus of 100,000 choices, 2,000 settings, and some 1,300 small files
  with one wide menu.

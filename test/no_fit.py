#!/usr/bin/env python3
# Runs the built program, $PROGRAM, on 50 files of a megabyte with 200 settings that nothing fits.
# The files are full of small numbers, so a great deal fits the first few. It has 20 seconds.
import hashlib
import os
import random
import subprocess
import time

SIZE, FILES, SETTINGS = 1 << 20, 50, 200
rng = random.Random(1)


def run(title, examples, menu=None):
    """Takes each file's bytes and cells, and returns the report."""
    with open("menus.csv", "w") as menus:
        print("setting,menu", *(f"s{at},{menu}" for at in range(SETTINGS) if menu), sep="\n", file=menus)
    with open("notes.csv", "w") as notes:
        print("file", *(f"s{at}" for at in range(SETTINGS)), sep=",", file=notes)
        for name, (contents, cells) in enumerate(examples):
            print(name, *cells, sep=",", file=notes)
            with open(str(name), "wb") as file:
                file.write(contents)
    start = time.monotonic()
    command = [os.environ["PROGRAM"], ".", "--menus", "menus.csv"]
    result = subprocess.run(command, capture_output=True, text=True, timeout=20)
    print(f"{title} took {time.monotonic() - start:.2f} s")
    assert result.returncode == 1, result.stderr
    return result.stdout


def packed_as_bits():
    record = bytearray(rng.choices(range(4), k=SIZE))
    for _ in range(FILES):
        record[:25] = rng.randbytes(25)
        yield record, [record[at // 8] >> at % 8 & 1 for at in range(SETTINGS)]


# This is the digest of the report that a search of every offset gives.
report = run("bits", packed_as_bits())
assert hashlib.sha256(report.encode()).hexdigest().startswith("682096e44e5fe232"), report


def small_numbers(count):
    return rng.randbytes(count).translate(bytes(byte % 4 for byte in range(256)))


def any_files(stride):
    """Each file is the one before it, with one byte in every `stride` drawn again."""
    record = bytearray(small_numbers(SIZE))
    for _ in range(FILES):
        record[rng.randrange(stride) :: stride] = small_numbers(SIZE // stride)
        yield bytes(record)


def offsets_of(wanted, contents):
    """Returns a number that has a bit set for each offset of this byte."""
    return int(contents.translate(bytes(b"01"[byte == wanted] for byte in range(256))), 2)


def examples_fitted(stored, places):
    """Returns for how many files, from the first on, one offset has these bytes."""
    left = -1
    for count, byte in enumerate(stored):
        left &= places[count][byte]
        if not left:
            return count


# These settings aren't in the files at all. It mustn't matter how much of the files changes, how
# long a setting keeps its first value, or whether it has a menu.
for stride in [SIZE, 4096, 64, 1]:
    files = list(any_files(stride))
    places = [[offsets_of(byte, contents) for byte in range(3)] for contents in files]

    # A wider field only fits if one of its bytes does, in one of these spellings of 0 and 1.
    for menu, spellings in [(None, [(0, 1), (0, 2)]), ("0|1", [(0, 1), (0, 2), (1, 2)])]:
        columns, expected = [], f"Layout: 0 of {SETTINGS} settings settled\n"
        for at in range(SETTINGS):
            column = [rng.randrange(2)] * rng.randrange(20) + rng.choices([0, 1], k=FILES)
            earlier = max(examples_fitted([pair[n] for n in column], places) for pair in spellings)
            noun = "example" if earlier == 1 else "examples"
            expected += f"\ns{at}: nothing fits\n"
            expected += f"  {earlier} rules out all that fit the {earlier} {noun} before it.\n"
            columns.append(column[:FILES])
        title = f"changes every {stride} bytes, with menu {menu},"
        assert run(title, zip(files, zip(*columns)), menu) == expected, title

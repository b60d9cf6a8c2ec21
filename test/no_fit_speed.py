#!/usr/bin/env python3
# Runs the built program, $PROGRAM, on 50 files of a megabyte with 200 settings that nothing fits.
# The files are full of small numbers, so a great deal fits the first few. It has 20 seconds.
import random

from harness import run, save_device

SIZE, FILES, SETTINGS = 1 << 20, 50, 200
rng = random.Random(1)


def packed_as_bits():
    record = bytearray(rng.choices(range(4), k=SIZE))
    for _ in range(FILES):
        record[:25] = rng.randbytes(25)
        yield bytes(record), [record[at // 8] >> at % 8 & 1 for at in range(SETTINGS)]


def small_numbers(count):
    return rng.randbytes(count).translate(bytes(byte % 4 for byte in range(256)))


def any_files(stride):
    """Each file is the one before it, with one byte in every `stride` drawn again."""
    record = bytearray(small_numbers(SIZE))
    for _ in range(FILES):
        record[rng.randrange(stride) :: stride] = small_numbers(SIZE // stride)
        yield bytes(record)


def offsets_of(wanted, contents):
    """Returns a number that has a bit set for each offset of this byte."""
    return int(contents.translate(bytes(b"01"[byte == wanted] for byte in range(256))), 2)


def examples_fitted(stored, places):
    """Returns for how many files, from the first on, one offset has these bytes."""
    left = -1
    for count, byte in enumerate(stored):
        left &= places[count][byte]
        if not left:
            return count


def places_in(files):
    return [[offsets_of(byte, contents) for byte in range(3)] for contents in files]


def check_report(title, files, places, columns, menu=None):
    """Works out the whole report by looking at every offset, and compares the program's with it."""
    # A wider field only fits if one of its bytes does, in one of these spellings of 0 and 1.
    spellings = [(0, 1), (0, 2), (1, 2)] if menu else [(0, 1), (0, 2)]
    expected = f"Layout: 0 of {SETTINGS} settings settled\n"
    for at, column in enumerate(columns):
        earlier = max(examples_fitted([pair[n] for n in column], places) for pair in spellings)
        noun = "example" if earlier == 1 else "examples"
        expected += f"\ns{at}: nothing fits\n"
        expected += f"  {earlier} rules out all that fit the {earlier} {noun} before it.\n"
    device = save_device(zip(files, zip(*columns)), [menu] * SETTINGS if menu else ())
    assert run(title, device, exit_code=1, time_limit=20) == expected, title


files, rows = zip(*packed_as_bits())
check_report("bits", files, places_in(files), list(zip(*rows)))

# These settings aren't in the files at all. It mustn't matter how much of the files changes, how
# long a setting keeps its first value, or whether it has a menu.
for stride in [SIZE, 4096, 64, 1]:
    files = list(any_files(stride))
    places = places_in(files)
    for menu in [None, "0|1"]:
        columns = [
            ([rng.randrange(2)] * rng.randrange(20) + rng.choices([0, 1], k=FILES))[:FILES]
            for _ in range(SETTINGS)
        ]
        check_report(f"changes every {stride} bytes, with menu {menu},", files, places, columns, menu)

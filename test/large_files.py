#!/usr/bin/env python3
# Runs the built program, $PROGRAM, on 50 files of a megabyte with 200 settings. The files are packed
# by Python, so this also checks the encodings against another implementation.
import random
from decimal import Decimal

from harness import plain_lines, run, save_device

SIZE, FILES, SETTINGS = 1 << 20, 50, 200
rng = random.Random(1)


def any_setting(offset):
    """Returns its row in the layout, a function that picks an integer, and one that packs it."""
    kind = rng.choice(["unsigned", "signed", "BCD", "zero-padded text", "space-padded text"])
    size, order = rng.choice([2, 3, 4]), rng.choice(["little", "big"])
    scale = rng.choice(["1", "5", "60", "0.1", "0.125", "0.00001"])
    if kind == "BCD":
        low, high = 0, 100**size
        pack = lambda n: int(str(n), 16).to_bytes(size, order)
    elif kind.endswith("text"):
        low, high = 1 - 10 ** (size - 1), 10 ** (size - 1)
        pack = lambda n: format(n, f"0{size}" if kind.startswith("zero") else f"{size}").encode()
    else:
        low = -(256**size) // 2 if kind == "signed" else 0
        high = low + 256**size
        pack = lambda n: n.to_bytes(size, order, signed=kind == "signed")
    order_title = "-" if kind.endswith("text") else f"{order}-endian"
    row = f"0x{offset:04x} {size} {order_title} {scale} {kind}"
    return offset, row, Decimal(scale), lambda: rng.randrange(low, high), pack


# Half of the record is noise, and the rest is blank in the two usual ways.
record = bytearray(rng.randbytes(SIZE // 2) + b"\x00" * (SIZE // 4) + b"\xff" * (SIZE // 4))
settings = [any_setting(offset) for offset in sorted(rng.sample(range(0, SIZE // 2, 8), SETTINGS))]
for offset, *_ in settings:
    record[offset : offset + 8] = b"\xaa" * 8


def examples():
    """Yields each file's bytes and cells. The last cell is for one more setting, which is always 0."""
    for _ in range(FILES):
        shown = []
        for offset, _, scale, pick, pack in settings:
            number = pick()
            packed = pack(number)
            record[offset : offset + len(packed)] = packed
            shown.append(f"{number * scale:f}")
        yield record, [*shown, 0]


device = save_device(examples())
report = run("large files", device)
lines = plain_lines(report)
assert lines[0] == f"Layout: {SETTINGS} of {SETTINGS + 1} settings settled", lines[0]
assert lines[2 : 2 + SETTINGS] == [f"{row} s{at}" for at, (_, row, *_) in enumerate(settings)]
assert "0x80000-0xbffff 1 - any unsigned, signed, BCD" in lines
assert lines[-2] == f"Next: start from {FILES - 1}, change only s{SETTINGS}, to 1, and save a new example."

assert run("with --layout", device + ["--layout", "layout.csv"]) == report
with open("layout.csv") as table:
    saved = table.read().replace(",", " ").splitlines()
assert saved[1:] == [f"s{at} settled {row}" for at, (_, row, *_) in enumerate(settings)]

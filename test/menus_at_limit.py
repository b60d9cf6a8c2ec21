#!/usr/bin/env python3
# Runs the built program, $PROGRAM, on menus of 100,000 choices, the most that are allowed, with few
# interpretations and with many.
import random
import re

from harness import plain_lines, run, save_device

rng = random.Random(1)


def report_on(title, menus, examples):
    return plain_lines(run(title, save_device(examples, menus) + ["--layout", "layout.csv"]))


def promise(lines):
    """Returns how many interpretations the last line says will be left, and of how many."""
    return [int(n) for n in re.findall(r"\d+", lines[-1].replace(",", ""))]


# Each position takes three bytes, and only its sign is in doubt.
menus = ["|".join(f"w{at}" for at in range(100_000))] + ["0 to 99999"] * 199
noise = rng.randbytes(1 << 20)
examples = []
for _ in range(50):
    picks = [rng.randrange(100_000) for _ in menus]
    packed = b"".join(b"\xaa" + n.to_bytes(3, "little") for n in picks) + b"\xaa"
    examples.append((packed + noise, [f"w{picks[0]}", *picks[1:]]))
lines = report_on("200 menus", menus, examples)
assert lines[0] == "Layout: 0 of 200 settings settled, 200 more usable", lines[0]
assert "0x0001 3 little-endian from 0 unsigned, signed" in lines
with open("layout.csv") as table:
    saved = table.read().splitlines()
assert saved[1] == "s0,usable,0x0001,3,little-endian,from 0,unsigned"
assert saved[2:] == [f"s{at},usable,0x{4 * at + 1:04x},3,little-endian,1,unsigned" for at in range(1, 200)]

# These have nearly as many interpretations as are judged on every choice.
left, count = promise(report_on("crowded fits", ["0 to 99999"], [(bytes(11), [0])]))
assert 1000 < count <= 1244 and left < 20, (left, count)
left, count = promise(report_on("scattered fits", ["0 to 99999"], [(b"\xaa\xab\xcd\x00" * 622, [0xCDAB])]))
assert (left, count) == (2, 1244), (left, count)

lines = report_on("blank files", ["0 to 99999"], [(bytes(1 << 20), [0])] * 50)
assert lines[-2] == "Next: start from 49, change only s0, to 1, and save a new example."
assert not any(" any " in line for line in lines)

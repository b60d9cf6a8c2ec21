#!/usr/bin/env python3
# Runs the built program, $PROGRAM, on one small file with 200 settings that have wide menus, so that
# each has hundreds of interpretations to judge on every choice. It has 20 seconds.
import hashlib
import os
import random
import subprocess
import time

SETTINGS = 200


def run(title, menu, cells, contents):
    """Gives every setting this menu, and returns the report."""
    names = [f"s{at}" for at in range(SETTINGS)]
    with open("menus.csv", "w") as menus:
        print("setting,menu", *(f"{name},{menu}" for name in names), sep="\n", file=menus)
    with open("notes.csv", "w") as notes:
        print("file", *names, sep=",", file=notes)
        print("a", *cells, sep=",", file=notes)
    with open("a", "wb") as file:
        file.write(contents)
    start = time.monotonic()
    command = [os.environ["PROGRAM"], ".", "--menus", "menus.csv"]
    result = subprocess.run(command, capture_output=True, text=True, check=True, timeout=20)
    print(f"{title} took {time.monotonic() - start:.2f} s")
    return result.stdout


# This is the digest of the report that judging every interpretation on every choice gives.
values = [at % 4 for at in range(SETTINGS)]
report = run("0 to 3 in turn", "0 to 65535", values, b"".join(n.to_bytes(2, "little") for n in values))
assert hashlib.sha256(report.encode()).hexdigest().startswith("5e9a6fd6d3c05719")

# It mustn't matter how the numbers are stored, or where the noted and the best choices are in the menu.
rng = random.Random(1)
for title, menu, noted, pack in [
    ("signed", "-32768 to 32767", [-2, -1, 0, 1], lambda n: n.to_bytes(2, "big", signed=True)),
    ("BCD", "0 to 59999", range(10), lambda n: bytes.fromhex(f"{n:06}")),
    ("text", "0 to 59999", [0, 7, 10, 59999], lambda n: f"{n:5}".encode()),
    ("scaled", "0 to 655350 by 10", [10, 2570, 655350], lambda n: (n // 10).to_bytes(2, "little")),
]:
    values = rng.choices(noted, k=SETTINGS)
    report = run(title, menu, values, b"".join(map(pack, values)))
    assert report.count("To tell them apart") == SETTINGS, title

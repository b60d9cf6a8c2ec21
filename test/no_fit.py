#!/usr/bin/env python3
# Runs the built program, $PROGRAM, on 50 files of a megabyte with 200 settings that nothing fits.
# The files are full of small numbers, so a great deal fits the first few. It has 20 seconds.
import hashlib
import os
import random
import subprocess
import time

SIZE, FILES, SETTINGS = 1 << 20, 50, 200
rng = random.Random(1)


def run(title, examples):
    """Takes each file's bytes and cells, and returns the report."""
    with open("notes.csv", "w") as notes:
        print("file", *(f"s{at}" for at in range(SETTINGS)), sep=",", file=notes)
        for name, (contents, cells) in enumerate(examples):
            print(name, *cells, sep=",", file=notes)
            with open(str(name), "wb") as file:
                file.write(contents)
    start = time.monotonic()
    command = [os.environ["PROGRAM"], "."]
    result = subprocess.run(command, capture_output=True, text=True, timeout=20)
    print(f"{title} took {time.monotonic() - start:.2f} s")
    assert result.returncode == 1, result.stderr
    return result.stdout


def packed_as_bits():
    record = bytearray(rng.choices(range(4), k=SIZE))
    for _ in range(FILES):
        record[:25] = rng.randbytes(25)
        yield record, [record[at // 8] >> at % 8 & 1 for at in range(SETTINGS)]


# This is the digest of the report that a search of every offset gives.
report = run("bits", packed_as_bits())
assert hashlib.sha256(report.encode()).hexdigest().startswith("682096e44e5fe232"), report

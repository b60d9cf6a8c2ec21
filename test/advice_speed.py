#!/usr/bin/env python3
# Runs the built program, $PROGRAM, on one small file with 200 settings that have wide menus, so that
# each has hundreds of interpretations to judge on every choice. It has 20 seconds.
import hashlib
import random

from harness import run, save_device

SETTINGS = 200


def report_on(title, menu, values, pack):
    """Gives every setting this menu, packs their values into one file, and returns the report."""
    device = save_device([(b"".join(map(pack, values)), values)], [menu] * SETTINGS)
    return run(title, device, time_limit=20)


# This is the digest of the report that judging every interpretation on every choice gave. That report
# is too large to keep, at 6 MB. If its wording changes, don't just copy the new digest:
# 1. Build the last commit at which this passed, and run this script in an empty folder with PROGRAM
#    set to that build. It leaves the trusted report there, as report.txt.
# 2. Do the same with your build, in another folder, and diff the two reports.
# 3. If only the wording differs, and no row, choice or count, take the digest from `sha256sum`.
DIGEST = "b00df80cc04ed0c1"

values = [at % 4 for at in range(SETTINGS)]
report = report_on("0 to 3 in turn", "0 to 65535", values, lambda n: n.to_bytes(2, "little"))
with open("report.txt", "w") as file:
    file.write(report)
assert hashlib.sha256(report.encode()).hexdigest().startswith(DIGEST), "see the comment at DIGEST"

# It mustn't matter how the numbers are stored, or where the noted and the best choices are in the menu.
rng = random.Random(1)
for title, menu, noted, pack in [
    ("signed", "-32768 to 32767", [-2, -1, 0, 1], lambda n: n.to_bytes(2, "big", signed=True)),
    ("BCD", "0 to 59999", range(10), lambda n: bytes.fromhex(f"{n:06}")),
    ("text", "0 to 59999", [0, 7, 10, 59999], lambda n: f"{n:5}".encode()),
    ("scaled", "0 to 655350 by 10", [10, 2570, 655350], lambda n: (n // 10).to_bytes(2, "little")),
]:
    values = rng.choices(noted, k=SETTINGS)
    report = report_on(title, menu, values, pack)
    assert report.count("To tell them apart") == SETTINGS, title

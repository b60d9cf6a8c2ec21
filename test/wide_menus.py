#!/usr/bin/env python3
# Runs the built program, $PROGRAM, on one small file with 200 settings that have wide menus, so that
# each has hundreds of interpretations to judge on every choice. It has 20 seconds.
import hashlib
import os
import subprocess
import time

SETTINGS = 200


def run(title, menu, cells, contents):
    """Gives every setting this menu, and returns the report."""
    names = [f"s{at}" for at in range(SETTINGS)]
    with open("menus.csv", "w") as menus:
        print("setting,menu", *(f"{name},{menu}" for name in names), sep="\n", file=menus)
    with open("notes.csv", "w") as notes:
        print("file", *names, sep=",", file=notes)
        print("a", *cells, sep=",", file=notes)
    with open("a", "wb") as file:
        file.write(contents)
    start = time.monotonic()
    command = [os.environ["PROGRAM"], ".", "--menus", "menus.csv"]
    result = subprocess.run(command, capture_output=True, text=True, check=True, timeout=20)
    print(f"{title} took {time.monotonic() - start:.2f} s")
    return result.stdout


# This is the digest of the report that judging every interpretation on every choice gives.
values = [at % 4 for at in range(SETTINGS)]
report = run("0 to 3 in turn", "0 to 65535", values, b"".join(n.to_bytes(2, "little") for n in values))
assert hashlib.sha256(report.encode()).hexdigest().startswith("5e9a6fd6d3c05719")

"""What the scripts share: saving a device's files, and running the built program, $PROGRAM, on them."""
import os
import subprocess
import time


def save_device(examples, menus=()):
    """Takes each file's bytes and cells, and each setting's menu if they have them. The files are
    named 0, 1 and so on, and the settings s0, s1. Returns the arguments that read them."""
    rows = []
    for name, (contents, cells) in enumerate(examples):
        rows.append([name, *cells])
        with open(str(name), "wb") as file:
            file.write(contents)
    names = [f"s{at}" for at in range(len(rows[0]) - 1)]
    save_table("notes.csv", [["file", *names], *rows])
    if not menus:
        return ["."]
    save_table("menus.csv", [["setting", "menu"], *zip(names, menus)])
    return [".", "--menus", "menus.csv"]


def save_table(name, rows):
    with open(name, "w") as table:
        for row in rows:
            print(*row, sep=",", file=table)


def run(title, arguments, exit_code=0, time_limit=None):
    """Runs the program, prints how long it took, and returns its report."""
    start = time.monotonic()
    result = subprocess.run(
        [os.environ["PROGRAM"], *arguments], capture_output=True, text=True, timeout=time_limit
    )
    print(f"{title} took {time.monotonic() - start:.2f} s")
    assert result.returncode == exit_code, (title, result.returncode, result.stderr)
    return result.stdout


def plain_lines(report):
    """Returns the report's lines, without the spaces that line up its columns."""
    return [" ".join(line.split()) for line in report.splitlines()]

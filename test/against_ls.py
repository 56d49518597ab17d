#!/usr/bin/env python3
"""Gives the built program what GNU ls prints for oddly named files in the script's own empty folder."""
import os
import stat
import subprocess

from support import PROGRAM, read_report, skip_without

skip_without("GNU ls")

FOLDERS = ["a", "total 2024", "total 2024/q1", "644 b"]
NAMES = ["c", " d", "e:", "total 5", "9:30 meeting", "12:30 lunch", "2024 tax", "5 May 6 2024 notes"]
STYLES = ["locale", "iso", "long-iso", "full-iso", "+%F %T", "+%b %e %T %Y"]
UNKNOWN_STYLE = "+%d.%m.%Y"

for folder in FOLDERS:
    os.mkdir(folder)
    for at, name in enumerate(NAMES):
        path = f"{folder}/{name}"
        with open(path, "w") as file:
            file.write("x" * 1500 * at)
        os.chmod(path, 0o600 + 9 * at)
        if len(folder) > 5:  # ls writes old dates another way.
            os.utime(path, (1_500_000_000, 1_500_000_000))

TOPS = [folder for folder in FOLDERS if "/" not in folder]
wanted = sorted((stat.filemode(os.stat(f"{folder}/{name}").st_mode), f"{folder}/{name}")
                for folder in FOLDERS for name in os.listdir(folder))


def explain(options, style):
    listing = subprocess.run(["ls", *options.split(), f"--time-style={style}", *TOPS], check=True,
                             capture_output=True, env={"PATH": os.environ["PATH"], "LC_ALL": "C"})
    return subprocess.run([PROGRAM, "explain", "a+", "--listing", "-"], input=listing.stdout,
                          capture_output=True)


for style in STYLES:
    for options in ["-lR", "-lRh", "-lRn", "-lRo", "-lRgo", "-lR --si", "-lRn --author --si"]:
        report = read_report(explain(options, style).stdout.decode())
        shown = sorted((row.letters_before, row.name) for row in report.rows)
        assert shown == wanted, f"ls {options} with {style}: {set(shown) ^ set(wanted)}"

for style in STYLES + [UNKNOWN_STYLE]:
    for options in ["-lRs", "-lRi", "-lRis"]:
        result = explain(options, style)
        assert (result.returncode, result.stdout) == (2, b""), f"ls {options} with {style} was taken"

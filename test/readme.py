#!/usr/bin/env python3
"""Runs the examples in README.md, in order, and expects the output that it shows."""
import os
import re
import subprocess
from pathlib import Path

from support import PROGRAM

readme = (Path(__file__).resolve().parent.parent / "README.md").read_text(encoding="utf-8")
sessions = "".join(re.findall(r"^```console\n(.*?)^```", readme, re.MULTILINE | re.DOTALL))
examples = re.split(r"^\$ ", sessions, flags=re.MULTILINE)[1:]
assert len(examples) > 5, examples

os.mkdir("bin")
os.symlink(PROGRAM, "bin/filemode")
environment = {**os.environ, "PATH": os.path.abspath("bin") + os.pathsep + os.environ["PATH"]}

for example in examples:
    # A here-document is a part of its command, which prints nothing.
    command, shown = (example, "") if "<<'END'" in example else example.split("\n", 1)
    run = subprocess.run(["sh", "-c", command], env=environment, capture_output=True, text=True)
    assert (run.stdout, run.stderr) == (shown, ""), f"{command} printed:\n{run.stdout}{run.stderr}"

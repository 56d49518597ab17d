#!/usr/bin/env python3
"""Draws scripts with commands of several lines. A preview has to refuse each, or show what bash leaves."""
import os
import random
import subprocess

from support import PROGRAM, read_report, skip_without

rng = random.Random(600)

skip_without("bash")

# A script has 3 commands, with at most 4 simple ones in each. So every `cd s` finds its folder.
KEYS = ["s/" * depth + "key" for depth in range(13)]
SIMPLE = ["chmod +x key", "chmod go= key", "chmod +w key", "cd s", "umask 077", "echo one"]
ODD = ["pushd s", "popd", 'echo "$(echo one)"', "case a in\na) echo one ;;\nesac", "# (one"]
LEADS = ["true ||", "false &&", "true |", "echo run \\"]
BRACKETS = [("(", ")"), ("out=$(", ")"), ("true && (echo one", "echo two)"), ("{", "}")]


def random_command(depth):
    kind = rng.random()
    if kind < 0.1:
        return rng.choice(LEADS) + rng.choice(["\n", " \n", "\n\n# one\n"]) + rng.choice(SIMPLE)
    if kind < 0.35 and depth > 0:
        start, end = rng.choice(BRACKETS)
        return "\n".join([start, random_command(depth - 1), random_command(depth - 1), end])
    return rng.choice(SIMPLE)


os.makedirs(os.path.dirname(KEYS[-1]))
with open("files", "w") as files:
    for key in KEYS:
        open(key, "w").close()
        files.write(f"644 {key}\n")

followed = refused = 0
for _ in range(400):
    # The odd commands stay outside parentheses, since README.md gives a case's ) there as a limit.
    script = "\n".join(rng.choice(ODD) if rng.random() < 0.15 else random_command(2) for _ in range(3))
    run = subprocess.run([PROGRAM, "preview", "-", "--listing", "files"], input=script, text=True,
                         capture_output=True)
    if run.returncode == 2:
        assert run.stdout == "" and " of the script: " in run.stderr, script
        refused += 1
        continue

    for key in KEYS:
        os.chmod(key, 0o644)
    subprocess.run(["bash", "-c", script], umask=0o022, capture_output=True)
    assert run.returncode == 0, script
    shown = [int(row.octal_after, 8) for row in read_report(run.stdout).rows]
    assert shown == [os.stat(key).st_mode & 0o7777 for key in KEYS], f"bash differs on {script!r}"
    followed += 1

assert followed > 100 and refused > 100, (followed, refused)

#!/usr/bin/env python3
"""Has GNU find list a real tree with and without kinds, and expects the same report for both."""
import os
import random
import subprocess

from support import PROGRAM, skip_without

rng = random.Random(2775)

skip_without("GNU find")

# Several begin alike, and the last two aren't UTF-8 and are shown alike.
NAMES = [b"a", b"a b", b"a-b", b"a.d", b"a0", b"ab", b"caf\xe8", b"caf\xe9"]


def make_tree(folder, depth):
    """No folder is left empty, since a listing without kinds can't show what that is."""
    os.mkdir(folder)
    for name in rng.sample(NAMES, rng.randint(1, len(NAMES))):
        path = folder + b"/" + name
        if depth > 0 and rng.random() < 0.5:
            make_tree(path, depth - 1)
        else:
            open(path, "w").close()
            os.chmod(path, rng.randrange(4096))
    os.chmod(folder, rng.randrange(4096) | 0o700)


def listing(mode_format):
    return subprocess.run(["find", "site", "-printf", f"{mode_format} %p\n"], check=True,
                          capture_output=True).stdout.splitlines(keepends=True)


def report(change, lines):
    return subprocess.run([PROGRAM, "explain", change, "--listing", "-"], input=b"".join(lines),
                          check=True, capture_output=True).stdout.decode().splitlines()


make_tree(b"site", 6)
lines = list(zip(listing("%m"), listing("%M"), strict=True))
assert len(lines) > 100

for order in [lines, lines[::-1], rng.sample(lines, len(lines))]:
    without_kinds, with_kinds = zip(*order)
    for change in ["a-x+X", "755"]:
        for shown, wanted in zip(report(change, without_kinds), report(change, with_kinds), strict=True):
            assert shown == wanted, f"under {change}, {shown!r} should be {wanted!r}"

#!/usr/bin/env python3
"""Compares the built program with GNU chmod, on real files in the script's own empty folder."""
import os
import random
import stat
import subprocess

from support import PROGRAM, Row, read_report, skip_without

rng = random.Random(2755)

skip_without("GNU chmod")


def output(*command, **options):
    return subprocess.run(command, check=True, capture_output=True, text=True, **options).stdout


def some_of(letters, most):
    return "".join(rng.choices(letters, k=rng.randint(0, most)))


def random_clause():
    if rng.random() < 0.08:
        return rng.choice("+-=") + format(rng.randrange(4096), "o")
    clause = some_of("ugoa", 2)
    for _ in range(rng.choice([1, 1, 1, 2, 3])):
        clause += rng.choice("++--=")
        clause += rng.choice("ugo") if rng.random() < 0.25 else some_of("rwxXXst", 3)
    return clause


def random_change():
    if rng.random() < 0.12:
        return format(rng.randrange(4096), rng.choice(["o", "04o", "05o"]))
    return ",".join(random_clause() for _ in range(rng.randint(1, 3)))


def make(modes):
    """Gives each name its mode. Names that end with a slash are directories."""
    for name, mode in modes.items():
        if name.endswith("/"):
            os.makedirs(name, exist_ok=True)
        elif not os.path.exists(name):
            open(name, "w").close()
        os.chmod(name, mode)


def modes_now(names):
    return {name: os.stat(name).st_mode & 0o7777 for name in names}


def after_chmod(before, changes, mask):
    make(before)
    for change in changes:
        output("chmod", "--", change, *before, umask=mask)
    return modes_now(before)


def predicted(listing, changes, mask):
    report = read_report(output(PROGRAM, "explain", "--umask", f"{mask:o}", "--listing", "-", "--",
                                *changes, input=listing))
    return {row.name: row for row in report.rows}, report.summary


def both_forms(name, mode):
    return [f"{mode:04o}", stat.filemode(mode | (stat.S_IFDIR if name.endswith("/") else stat.S_IFREG))]


def table_of(before, after):
    """The rows by name, and the summary, that `predicted` should give."""
    rows = {name: Row(*both_forms(name, mode), "==" if after[name] == mode else "->",
                      *both_forms(name, after[name]), name) for name, mode in before.items()}
    changed = sum(after[name] != mode for name, mode in before.items())
    return rows, f"{changed:,} of {len(before):,} modes would change."


def check_chain(before, changes):
    mask = rng.choice([0o022, 0o077, rng.randrange(512)])
    case = f"{changes} under {mask:03o}"
    make(before)
    shown = predicted(output("ls", "-ld", *before, env={**os.environ, "LC_ALL": "C"}), changes, mask)
    assert modes_now(before) == before, f"{case}: a real file was touched"

    wanted = after_chmod(before, changes, mask)
    assert shown == table_of(before, wanted), f"{case}: the modes shown aren't chmod's"
    for options in [[], ["--umask", f"{mask:o}"]]:
        expression = output(PROGRAM, "collapse", *options, "--", *changes).strip()
        assert after_chmod(before, [expression], mask) == wanted, f"{case}: {expression} differs"


# A clause that matters to any mode matters to one of these. src/effects.stet says why.
SAMPLES = {name: mode for mode in [0o0000, 0o7777, 0o4700, 0o2070, 0o1007, 0o6770, 0o5707, 0o3077]
           for name in [f"f{mode}", f"d{mode}/"]}


def check_every_clause_is_needed(changes):
    mask = rng.randrange(512)
    expression = output(PROGRAM, "collapse", "--umask", f"{mask:o}", "--", *changes).strip()
    if expression == "a+":
        return
    wanted = after_chmod(SAMPLES, changes, mask)
    clauses = expression.split(",")
    for at, clause in enumerate(clauses):
        rest = ",".join(clauses[:at] + clauses[at + 1:]) or "a+"
        assert after_chmod(SAMPLES, [rest], mask) != wanted, \
            f"{changes} under {mask:03o}: chmod doesn't need the {clause} in {expression}"


# Every mode on a file and on a directory, and then many chains on a few modes.
every_mode = {name: mode for mode in range(4096) for name in [f"f{mode}", f"d{mode}/"]}
check_chain(every_mode, ["u+rwX,go-w", "o=g-x", "+X"])
for _ in range(400):
    few = {name: rng.randrange(4096) & rng.choice([0o7777, 0o7666])
           for n in range(12) for name in [f"f{n}", f"d{n}/"]}
    check_chain(few, [random_change() for _ in range(rng.randint(1, 5))])

# The two agree on which changes are valid.
for _ in range(600):
    change = some_of("ugoa++--==,rwxXst0078", 5)
    ours = subprocess.run([PROGRAM, "collapse", "--", change], capture_output=True).returncode
    theirs = subprocess.run(["chmod", "--", change, "f0"], capture_output=True).returncode
    assert (ours, theirs) in [(0, 0), (2, 1)], f"{change!r}: we exit with {ours}, chmod with {theirs}"

for _ in range(200):
    check_every_clause_is_needed([random_change() for _ in range(rng.randint(1, 5))])

# Let whoever cleans up enter the directories.
make({name: 0o700 for name in every_mode})

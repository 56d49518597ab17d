#!/usr/bin/env python3
"""Previews drawn scripts, has dash run them on real trees, and expects the same modes.

It also has chmod apply each row's combined expression, and expects those modes again.
"""
import os
import random
import re
import shutil
import subprocess

from support import PROGRAM, read_report, skip_without

rng = random.Random(4755)

skip_without("dash", "GNU chmod", "GNU find")

# A script has at most 6 lines, and a path climbs at most 3 levels. So none can leave these folders.
LINES, STEPS = 6, 3
TOP = os.path.abspath("/".join(["nest"] * (LINES * STEPS + 2)))

NAMES = ["a", "ab", "a.sh", "b", "a b", ".a", "a*", "a#1", "it's", "é", "$x"]
CHANGES = ["o=g,g=u", "go+X", "g+s", "755", "0700", "02750", "+t", "+rw", "go-rwx", "g=o,o=u,o-x", "+u"]

# Only root can go on after taking away its own access.
IS_ROOT = os.geteuid() == 0
if IS_ROOT:
    CHANGES += ["-w", "a-x+X", "u=g,g=o", "=r", "640", "-111"]


def make_tree(folder, depth):
    os.makedirs(folder)
    for name in rng.sample(NAMES, rng.randint(1, 5)):
        path, kind = f"{folder}/{name}", rng.random()
        if kind < 0.45 and depth > 0:
            make_tree(path, depth - 1)
        elif kind < 0.95:
            os.mkfifo(path) if kind > 0.9 else open(path, "w").close()
            os.chmod(path, rng.randrange(4096) & rng.choice([0o7777, 0o7666]))
        else:
            os.symlink(rng.choice([".", "a", "b"]), path)
    os.chmod(folder, rng.randrange(4096) | (0 if IS_ROOT else 0o700))


def quoted(text):
    if re.fullmatch(r"[\w.][\w.#]*|", text) and rng.random() < 0.8:
        return text
    return f'"{text}"' if "'" in text or "$" not in text and rng.random() < 0.5 else f"'{text}'"


def random_path(folder, is_for_cd):
    """Returns the parts of a path that exists, as sh should read them, and where it leads."""
    parts = []
    for _ in range(rng.randint(1, STEPS)):
        # A relative listing can't show what the folder that the script starts in is called.
        names = ["other"] if folder == TOP else sorted(os.listdir(folder)) * 2 + [".", ".."]
        name = rng.choice([n for n in names if not is_for_cd or os.path.isdir(f"{folder}/{n}")])
        folder = os.path.normpath(f"{folder}/{name}")
        if is_for_cd or rng.random() < 0.6:
            parts.append(quoted(name))
        else:
            start = rng.randint(name.startswith("."), len(name))
            parts.append(quoted(name[:start]) + "*" + quoted(name[rng.randint(start, len(name)):]))
        if os.path.islink(folder) or not os.path.isdir(folder):
            break
    return parts, folder


def has_link(folder, parts):
    """Whether the path, or any start of it, matches a link."""
    starts = " ".join("/".join(parts[:size + 1]) for size in range(len(parts)))
    probe = f'for path in {starts}; do test -h "$path" && exit 1; done; exit 0'
    return subprocess.run(["dash", "-c", probe], cwd=folder).returncode == 1


def random_line(folder):
    """Returns a line, whether it should be refused, and the folder that the next starts in."""
    kind = rng.random()
    if kind < 0.1:
        return f"umask {rng.randrange(512):03o}", False, folder
    if kind < 0.25:
        parts, entered = random_path(folder, True)
        return "cd " + "/".join(parts), has_link(folder, parts), entered

    paths = [random_path(folder, False)[0] for _ in range(rng.randint(1, 3))]
    targets = [rng.choice(["/", "/", "//"]).join(parts) + rng.choice(["", "", "", "/"]) for parts in paths]
    words = [rng.choice(CHANGES), *targets]
    if kind < 0.45:
        end = rng.choice(["{} +", r"{} \;", "'{}' ';'"])
        words = ["find", *targets, "-type", rng.choice("fd"), "-exec chmod", words[0], end]
    else:
        if kind < 0.7:
            words.insert(rng.randint(0, len(words)), "-R")
        elif kind < 0.8:
            words.insert(0, "--")
        words.insert(0, "chmod")
    line = rng.choice([" ", " \t"]).join(words) + rng.choice(["", " # it's $5"])
    return line, any(has_link(folder, parts) for parts in paths), folder


def listing(command, start):
    return subprocess.run(command, cwd=start, env={**os.environ, "LC_ALL": "C"}, check=True,
                          capture_output=True).stdout


def modes_in(text):
    return re.findall(r"^[-dlp][-rwxsStT]{9}", text.decode(), re.MULTILINE)


def preview(lines, before, *options):
    with open("script", "w", encoding="utf-8") as script:
        script.write("\n".join(lines))
    return subprocess.run([PROGRAM, "preview", "script", "--listing", "-", *options], input=before,
                          capture_output=True)


def check_combined(lines, before, plain):
    """Returns how many rows had an expression. `plain` is the run without --combined."""
    run = preview(lines, before, "--combined")
    report = read_report(run.stdout.decode(), is_combined=True)
    bare_rows = [row._replace(expression=None) for row in report.rows]
    assert run.returncode == plain.returncode, lines
    assert report._replace(rows=bare_rows) == read_report(plain.stdout.decode()), lines

    os.mkdir("rows")
    paths, wanted = {}, {}
    for number, row in enumerate(report.rows):
        if row.expression:
            path = f"rows/{number}"
            os.mkdir(path) if row.letters_before.startswith("d") else open(path, "w").close()
            os.chmod(path, int(row.octal_before, 8))
            paths.setdefault(row.expression, []).append(path)
            wanted[path] = int(row.octal_after, 8)
        else:
            assert row.arrow == "==" or re.search(r"umask.*\+u", "\n".join(lines), re.DOTALL), (lines, row)

    for expression, group in paths.items():
        subprocess.run(["chmod", "--", expression, *group], umask=0o022, check=True)
    assert {path: os.stat(path).st_mode & 0o7777 for path in wanted} == wanted, (lines, report.rows)
    shutil.rmtree("rows")
    return len(wanted)


followed = refused = combined = 0
for _ in range(300):
    make_tree(TOP + "/0", 2)
    make_tree(TOP + "/other", 1)
    folder = start = TOP + "/0"
    command, lines = rng.choice([
        (["find", ".", "../other", "-printf", "%M %p\n"], []),
        (["ls", "-laRU", ".", "../other"], []),
        (["find", TOP, "-printf", "%M %p\n"], [f"cd '{start}'"]),
    ])

    before = listing(command, start)
    for _ in range(LINES):
        line, should_refuse, entered = random_line(folder)
        if should_refuse:
            run = preview(lines + [line], before)
            assert (run.returncode, run.stdout) == (2, b""), f"{lines + [line]} meets a link"
            assert f"line {len(lines) + 1} of the script: can't follow the link" in run.stderr.decode()
            refused += 1
        else:
            lines.append(line)
            folder = entered

    run = preview(lines, before)
    assert run.returncode == (b"nothing listed" in run.stdout), f"{lines}: {run.stderr}"
    assert listing(command, start) == before, f"{lines}: a real file was touched"

    subprocess.run(["dash", os.path.abspath("script")], cwd=start, umask=0o022, capture_output=True)
    shown = [row.letters_after for row in read_report(run.stdout.decode()).rows]
    assert shown == modes_in(listing(command, start)), f"{lines} on\n{before.decode()}"
    combined += check_combined(lines, before, run)
    followed += len(lines)
    shutil.rmtree("nest")

assert followed > 1000 and refused > 50 and combined > 1000, (followed, refused, combined)

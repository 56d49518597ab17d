"""What the scripts in this folder share. It has no #! line, so it isn't run as a test."""
import os
import re
import shutil
import subprocess
import sys
from typing import NamedTuple, Optional

PROGRAM = os.environ["PROGRAM"]


def skip_without(*tools):
    """Ends the script as skipped unless each tool, such as "dash" or "GNU chmod", is installed."""
    missing = [tool for tool in tools if not is_installed(tool)]
    if missing:
        with open(os.environ["SKIP_FILE"], "w") as reason:
            reason.write("this needs " + " and ".join(missing))
        sys.exit(0)


def is_installed(tool):
    name = tool.removeprefix("GNU ")
    if not shutil.which(name):
        return False
    return name == tool or b"GNU" in subprocess.run([name, "--version"], capture_output=True).stdout


class Row(NamedTuple):
    """A row of the table. The octal modes are like "0644", and the letters like "-rw-r--r--"."""
    octal_before: str
    letters_before: str
    arrow: str
    octal_after: str
    letters_after: str
    name: str  # This ends with the remark that a link has.
    expression: Optional[str] = None


class Report(NamedTuple):
    notes: str  # All that's above the table.
    rows: list[Row]
    summary: str


HEADING = "Before               After            Name\n"
ROW = r"([0-7]{4}) (\S{10})  (==|->)  ([0-7]{4}) (\S{10})  (.*?)"
EXPRESSION = r"(?:  \[(\S+)\])?"


def read_report(text, is_combined=False):
    """Takes apart what explain or preview printed. It fails on a table that has any other layout."""
    notes, table = text.split(HEADING)
    *lines, blank, summary, end = table.split("\n")
    assert blank == end == "", table

    rows = []
    for line in lines:
        found = re.fullmatch(ROW + EXPRESSION if is_combined else ROW, line)
        assert found, f"{line!r} isn't a row"
        rows.append(Row(*found.groups()))
    return Report(notes, rows, summary)

"""Compares the CPU time of following changing names with that of following as many edits."""
import datetime
import json
import os
import subprocess
import tempfile
from pathlib import Path

from kernel import cpu_seconds

# Trying each new path against each old one takes several times this much.
MAX_SLOWDOWN = 5


def survey(days, tables, name_of, text_of, is_marked):
    """Returns the CPU time that a survey takes, and the number of datasets that it finds."""
    with tempfile.TemporaryDirectory(dir=".") as archive:
        for day in range(days):
            today = Path(archive, str(datetime.date(2026, 1, 1) + datetime.timedelta(day)))
            today.mkdir()
            if is_marked or day == 0:
                (today / ".complete").touch()
            for table in range(tables):
                file = today / name_of(day, table)
                file.parent.mkdir(exist_ok=True)
                file.write_text(text_of(day, table))

        at_start = cpu_seconds()
        output = subprocess.check_output([os.environ["PROGRAM"], "timeline", archive, "--json"])
        return cpu_seconds() - at_start, len(json.loads(output)["datasets"])


def dated(day, table):
    return f"{day}-{table}.csv"


def check(days, tables, text_of, datasets, is_marked=True, name_of=dated):
    """Compares an archive whose names change every day with one whose names don't."""
    usual, _ = survey(days, tables, lambda day, table: f"{table}.csv", text_of, is_marked)
    taken, found = survey(days, tables, name_of, text_of, is_marked)
    assert found == datasets, f"{text_of.__name__}: {found} datasets"
    assert taken < MAX_SLOWDOWN * usual, f"{text_of.__name__}: {taken:.1f} s against {usual:.1f} s"


def rewritten(day, table):
    return f"ward\n{table:06},{day:04}\n"


def unchanged(day, table):
    return rewritten(0, table)

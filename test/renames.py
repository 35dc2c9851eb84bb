#!/usr/bin/env python3
"""Checks that following many renames takes about as much CPU time as following as many edits."""
import datetime
import json
import os
import subprocess
import tempfile
from pathlib import Path

from kernel import cpu_seconds

# Trying each new path against each old one takes several times this much.
MAX_SLOWDOWN = 5


def survey(days, tables, name_of, text_of, is_marked):
    """Returns the CPU time that a survey takes, and the number of datasets that it finds."""
    with tempfile.TemporaryDirectory(dir=".") as archive:
        for day in range(days):
            today = Path(archive, str(datetime.date(2026, 1, 1) + datetime.timedelta(day)))
            today.mkdir()
            if is_marked or day == 0:
                (today / ".complete").touch()
            for table in range(tables):
                file = today / name_of(day, table)
                file.parent.mkdir(exist_ok=True)
                file.write_text(text_of(day, table))

        at_start = cpu_seconds()
        output = subprocess.check_output([os.environ["PROGRAM"], "timeline", archive, "--json"])
        return cpu_seconds() - at_start, len(json.loads(output)["datasets"])


def dated(day, table):
    return f"{day}-{table}.csv"


def check(days, tables, text_of, datasets, is_marked=True, name_of=dated):
    """Compares an archive whose names change every day with one whose names don't."""
    usual, _ = survey(days, tables, lambda day, table: f"{table}.csv", text_of, is_marked)
    taken, found = survey(days, tables, name_of, text_of, is_marked)
    assert found == datasets, f"{text_of.__name__}: {found} datasets"
    assert taken < MAX_SLOWDOWN * usual, f"{text_of.__name__}: {taken:.1f} s against {usual:.1f} s"


def grown(day, table):
    return f"ward\n{table:06}\n" + "row\n" * day


def of_every_size(day, table):
    return f"ward\n{table:06}{'x' * table}\n" + "row\n" * day


def identical(day, table):
    return "ward\nnorth\n" + "row\n" * day


def rewritten(day, table):
    return f"ward\n{table:06},{day:04}\n"


def drafted(day, table):
    return rewritten((day + 1) // 2, table)


def dated_every_other_day(day, table):
    return dated(day, table) if day % 2 else f"{table}.csv"


def unchanged(day, table):
    return rewritten(0, table)


def in_turn(prefixes):
    """A table is away on the days when its name starts with a dot."""
    return lambda day, table: f"{prefixes[(day + table) % len(prefixes)]}{table}.csv"


def in_dated_folders(day, table):
    return f"{day}/{day % 2}-{table}.csv"


check(2, 20_000, grown, datasets=20_000)
check(2, 10_000, of_every_size, datasets=10_000)
check(2, 10_000, identical, datasets=10_000)
check(2_000, 10, grown, datasets=10)
check(2_000, 10, rewritten, datasets=20_000)

# With no markers nothing is removed, so every old path stays a candidate.
check(2_000, 10, rewritten, datasets=20_000, is_marked=False)

# Each table is removed, and comes back with the rows of a draft that leaves that day.
check(3, 10_000, drafted, datasets=20_000, name_of=dated_every_other_day)
check(2_000, 10, drafted, datasets=10_010, name_of=dated_every_other_day)

# Each table is away every other day, and comes back to its last name or to the one before.
check(2_000, 2, unchanged, datasets=2, name_of=in_turn("a."))
check(2_000, 2, unchanged, datasets=2, name_of=in_turn("a.b."))
check(6, 2_000, unchanged, datasets=2_000, name_of=in_turn("a.b."))

# Each file's name is that of two days before, so every rename skips a path.
check(2_000, 2, unchanged, datasets=2, is_marked=False, name_of=in_dated_folders)

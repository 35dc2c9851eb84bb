#!/usr/bin/env python3
"""Compares tables of a million rows, and has the kernel count the bytes that the program reads."""
import json
import os
import random
import subprocess
from pathlib import Path

from kernel import bytes_read, cpu_seconds

ROWS = 1_000_000
LINKED_DAYS = 9
MAX_CPU_SECONDS = 20


def build_archive(versions):
    """Each version is written once, and then hard linked for some days."""
    day = 0
    for rows in versions:
        for repeat in range(1 + LINKED_DAYS):
            day += 1
            today = Path(f"archive/2027-01-{day:02}")
            today.mkdir(parents=True)
            (today / ".complete").touch()
            if repeat == 0:
                written = today / "census.csv"
                written.write_text("".join(rows))
            else:
                os.link(written, today / "census.csv")
    return written.stat().st_size


def report(*options):
    return subprocess.check_output([os.environ["PROGRAM"], "rows", "archive", *options], text=True)


first = [f"{key},ward {key % 977},1\n" for key in range(ROWS)]
shuffled = random.Random(1).sample(first, ROWS)
size = build_archive([first, shuffled, [row.replace(",1\n", ",2\n") for row in first]])

at_start = bytes_read()
lines = report().splitlines()
read = bytes_read() - at_start
taken = cpu_seconds()

assert lines[3] == (
    "  2027-01-21  lost rows   census.csv  1,000,000 changed, 0 gone, 0 new; "
    "compared with 2027-01-20/census.csv"
), lines[3]
assert lines[24:27] == ["    and 999,990 more", "", "Changes that lost no row: 1"], lines[24:27]
assert taken < MAX_CPU_SECONDS, f"took {taken:.1f} s"

# The scan reads three versions, and each of the two changes reads a pair of them.
assert 7 * size <= read < 7.1 * size, f"read {read / size:.2f} copies"

[change] = json.loads(report("--json"))["lost_rows"]
assert [item["was"]["text"] + "\n" for item in change["rows"]] == shuffled
for item in change["rows"]:
    assert first[item["now"]["line"] - 1] == item["was"]["text"] + "\n", item

#!/usr/bin/env python3
"""Compares tables of a million rows, and has the kernel count the bytes that the program reads."""
import json
import os
import random
import resource
import subprocess
from pathlib import Path

ROWS = 1_000_000
LINKED_DAYS = 9
MAX_CPU_SECONDS = 20


def build_archive(versions):
    """Each version is written once, and then hard linked for some days."""
    day = 0
    for rows in versions:
        for repeat in range(1 + LINKED_DAYS):
            day += 1
            today = Path(f"archive/2027-01-{day:02}")
            today.mkdir(parents=True)
            (today / ".complete").touch()
            if repeat == 0:
                written = today / "census.csv"
                written.write_text("".join(rows))
            else:
                os.link(written, today / "census.csv")
    return written.stat().st_size


def bytes_read():
    """The count includes the children that this process has waited for."""
    return int(Path("/proc/self/io").read_text().split()[1])


def report(*options):
    return subprocess.check_output([os.environ["PROGRAM"], "rows", "archive", *options], text=True)


first = [f"{key},ward {key % 977},1\n" for key in range(ROWS)]
shuffled = random.Random(1).sample(first, ROWS)
size = build_archive([first, shuffled, [row.replace(",1\n", ",2\n") for row in first]])

at_start = bytes_read()
lines = report().splitlines()
read = bytes_read() - at_start
usage = resource.getrusage(resource.RUSAGE_CHILDREN)

assert lines[3] == (
    "  2027-01-21  lost rows   census.csv  1,000,000 changed, 0 gone, 0 new; "
    "compared with 2027-01-20/census.csv"
), lines[3]
assert lines[24:27] == ["    and 999,990 more", "", "Changes that lost no row: 1"], lines[24:27]
assert usage.ru_utime + usage.ru_stime < MAX_CPU_SECONDS, usage

# The scan reads three versions, and each of the two changes reads a pair of them.
assert 7 * size <= read < 7.1 * size, f"read {read / size:.2f} copies"

[change] = json.loads(report("--json"))["lost_rows"]
assert [item["was"]["text"] + "\n" for item in change["rows"]] == shuffled
for item in change["rows"]:
    assert first[item["now"]["line"] - 1] == item["was"]["text"] + "\n", item

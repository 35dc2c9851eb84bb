#!/usr/bin/env python3
"""Surveys a year of snapshots, and has the kernel count the bytes that the program reads."""
import collections
import datetime
import json
import os
import subprocess
from pathlib import Path

from kernel import bytes_read

DAYS = 365
TABLES = 200
CENSUS_BYTES = 256 << 20


def build_archive():
    """Each day adds a row to one table, and hard links everything else to the day before."""
    yesterday = None
    for day in range(DAYS):
        today = Path("archive", str(datetime.date(2026, 1, 1) + datetime.timedelta(day)))
        today.mkdir(parents=True)
        if yesterday is None:
            (today / ".complete").touch()
            with open(today / "census.csv", "wb") as census:
                census.truncate(CENSUS_BYTES)
            os.link(today / "census.csv", today / "census-latest.csv")
            for table in range(TABLES):
                (today / f"{table}.csv").write_text(f"table {table}\n")
        else:
            for name in os.listdir(yesterday):
                if name == f"{day % TABLES}.csv":
                    (today / name).write_text((yesterday / name).read_text() + f"{day}\n")
                else:
                    os.link(yesterday / name, today / name)
        yesterday = today


build_archive()
at_start = bytes_read()
output = subprocess.check_output([os.environ["PROGRAM"], "timeline", "archive", "--json"])
read = bytes_read() - at_start

datasets = json.loads(output)["datasets"]
counts = collections.Counter(event["event"] for dataset in datasets for event in dataset["events"])
assert counts == {"first_seen": TABLES + 2, "added": DAYS - 1}, counts
assert CENSUS_BYTES <= read < 1.1 * CENSUS_BYTES, f"read {read} bytes, and not the census just once"

#!/usr/bin/env python3
"""Checks that following many renames takes about as much CPU time as following as many edits."""
from timing import check, rewritten, unchanged


def grown(day, table):
    return f"ward\n{table:06}\n" + "row\n" * day


def of_every_size(day, table):
    return f"ward\n{table:06}{'x' * table}\n" + "row\n" * day


def identical(day, table):
    return "ward\nnorth\n" + "row\n" * day


def in_dated_folders(day, table):
    return f"{day}/{day % 2}-{table}.csv"


check(2, 20_000, grown, datasets=20_000)
check(2, 10_000, of_every_size, datasets=10_000)
check(2, 10_000, identical, datasets=10_000)
check(2_000, 10, grown, datasets=10)
check(2_000, 10, rewritten, datasets=20_000)

# With no markers nothing is removed, so every old path stays a candidate.
check(2_000, 10, rewritten, datasets=20_000, is_marked=False)

# Each file's name is that of two days before, so every rename skips a path.
check(2_000, 2, unchanged, datasets=2, is_marked=False, name_of=in_dated_folders)

#!/usr/bin/env python3
"""Checks that following many paths that come back takes about as much CPU time as following edits."""
from timing import check, dated, rewritten, unchanged


def drafted(day, table):
    return rewritten((day + 1) // 2, table)


def dated_every_other_day(day, table):
    return dated(day, table) if day % 2 else f"{table}.csv"


def in_turn(prefixes):
    """A table is away on the days when its name starts with a dot."""
    return lambda day, table: f"{prefixes[(day + table) % len(prefixes)]}{table}.csv"


# Each table is removed, and comes back with the rows of a draft that leaves that day.
check(3, 10_000, drafted, datasets=20_000, name_of=dated_every_other_day)
check(2_000, 10, drafted, datasets=10_010, name_of=dated_every_other_day)

# Each table is away every other day, and comes back to its last name or to the one before.
check(2_000, 2, unchanged, datasets=2, name_of=in_turn("a."))
check(2_000, 2, unchanged, datasets=2, name_of=in_turn("a.b."))
check(6, 2_000, unchanged, datasets=2_000, name_of=in_turn("a.b."))

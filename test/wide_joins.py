#!/usr/bin/env python3
"""Checks that the columns which a join doesn't use cost it no more than reading them."""
from measure import make_table, query

ROWS = 3000
READING = "13.916666666666666"


def make_logger(name, kind, cells):
    columns = {"t": "NUMBER"} | {f"c{i}": kind for i in range(len(cells))}
    make_table(name, columns, ([i / 100, *cells] for i in range(ROWS)))


def expect_as_quick(sql, table, *flags):
    """The query's cost on a table is what's left after that of reading it for each alias."""
    def measure(name):
        reading = query(f"SELECT 1 FROM {name} LIMIT 0").seconds * sql.count("LOG")
        run = query(sql.replace("LOG", name), *flags)
        return run.stdout, run.seconds, reading

    (expected, narrow, _), (answer, wide, reading) = measure("narrow"), measure(table)
    assert answer == expected, sql
    assert wide < 2 * narrow + 3 * reading + 0.5, f"{wide:.1f} s on {table}, not {narrow:.1f} s: {sql}"


make_logger("narrow", "TEXT", [READING])
make_logger("wide", "TEXT", [READING] * 100)
expect_as_quick("SELECT COUNT(*) FROM LOG a JOIN LOG b ON ABS(a.t - b.t) < 0.02", "wide")

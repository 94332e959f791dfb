#!/usr/bin/env python3
"""Takes the first rows of joins of a million rows. Trying every pair would take hours."""
from measure import expect_rows, make_table

JOINS = [
    ("abs(a.t - b.t) < 0.02 limit 5", ["1,1", "1,2", "2,1", "2,2", "2,3"]),
    ("cast(b.radar as number) = 89 limit 2", ["1,89", "1,179"]),
    # It doesn't look for one more row than it needs.
    ("a.id + b.id = 3 limit 2", ["1,2", "2,1"]),
    # A join by key stays quick, whether its rows come late or never reach the limit.
    ("b.id = a.id where a.id + b.id > 1999990 limit 2", ["999996,999996", "999997,999997"]),
    ("b.id = a.id where a.id + b.id > 1999998 limit 5", ["1000000,1000000"]),
    # So does one that keeps few of the joined table's rows.
    ("b.id < 3 where a.id + b.id > 1000000 limit 2", ["999999,2", "1000000,1"]),
]

# The last reading is bad.
make_table("samples", {"id": "NUMBER", "t": "NUMBER", "radar": "TEXT"},
           ([i, f"{i // 100}.{i % 100:02}", i % 90 if i < 1_000_000 else "n/a"] for i in range(1, 1_000_001)))
for join, rows in JOINS:
    for flags in [[], ["--as-written"]]:
        expect_rows(f"select a.id, b.id from samples a join samples b on {join}", rows, *flags)

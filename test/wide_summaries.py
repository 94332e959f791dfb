#!/usr/bin/env python3
"""Checks that a query with thousands of summaries is planned in a few seconds at most."""
from measure import make_table, query

CHANNELS = [f"c{i}" for i in range(600)]

make_table("t", {"run": "NUMBER"} | {c: "TEXT" for c in CHANNELS},
           ([1] + [cell] * len(CHANNELS) for cell in ["1.5", "n/a", "2.25"]))
values = ", ".join(f"ROUND({f}(CASE WHEN {c} IS NUMBER THEN CAST({c} AS NUMBER) END), 2)"
                   for c in CHANNELS for f in ["MIN", "MAX", "AVG", "STDDEV"])
run = query(f"SELECT {values} FROM t GROUP BY run")
assert run.stdout.splitlines()[1] == ",".join(["1.5,2.25,1.88,0.53"] * len(CHANNELS))
assert run.seconds < 5, run.seconds

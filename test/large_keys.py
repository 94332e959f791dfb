#!/usr/bin/env python3
"""Joins 50,000 samples on a quotient whose guard is on one side only. Every pair would take minutes."""
from measure import make_table, query

make_table("s", {"n": "NUMBER", "hz": "NUMBER"}, ([i, 1000 if i else 0] for i in range(50_000)))
for guard in ["a.hz > 0", "b.hz > 0"]:
    run = query(f"SELECT COUNT(*) FROM s a JOIN s b ON {guard} AND a.hz = b.hz AND a.n / a.hz = b.n / b.hz")
    assert run.stdout.split() == ["COUNT(*)", "49999"] and "MAY" not in run.stderr, run
    assert run.seconds < 3, run

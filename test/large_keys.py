#!/usr/bin/env python3
"""Joins 50,000 samples on a quotient whose guard is on one side only. Every pair would take minutes."""
from measure import make_table, query

make_table("s", {"n": "NUMBER", "hz": "NUMBER"}, ([i, 1000 if i else 0] for i in range(50_000)))
for guard in ["a.hz > 0", "b.hz > 0"]:
    run = query(f"SELECT COUNT(*) FROM s a JOIN s b ON {guard} AND a.hz = b.hz AND a.n / a.hz = b.n / b.hz")
    assert run.stdout.split() == ["COUNT(*)", "49999"] and "MAY" not in run.stderr, run
    assert run.seconds < 3, run

# Here a thousand rows come before each of a's.
make_table("d", {"n": "NUMBER"}, ([i] for i in range(10)))
make_table("few", {"n": "NUMBER", "hz": "NUMBER"}, ([i, 1000 if i else 0] for i in range(600)))
for guard in ["a.hz > 0", "b.hz <> 0"]:
    run = query(f"""SELECT COUNT(*) AS pairs, MIN(a.n) AS first FROM d x, d y, d z, few a
        JOIN few b ON {guard} AND a.hz = b.hz AND a.n / a.hz = (b.n + 597) / b.hz""")
    assert run.stdout.split() == ["pairs,first", "2000,598"] and run.seconds < 3, run

#!/usr/bin/env python3
"""Checks that a query with thousands of summaries is planned in a few seconds at most."""
from measure import make_table, query

CHANNELS = [f"c{i}" for i in range(600)]
READING = "CASE WHEN # IS NUMBER THEN CAST(# AS NUMBER) END"


def for_each(template, separator, channels=CHANNELS):
    """# stands for a channel, and @ for its reading."""
    return separator.join(template.replace("@", READING).replace("#", c) for c in channels)


def four_of(template):
    return for_each(", ".join(template.replace("F(", f"{f}(") for f in ["MIN", "MAX", "AVG", "STDDEV"]), ", ")


ROUNDED = four_of("ROUND(F(@), 2)")
QUERIES = [
    f"SELECT {ROUNDED} FROM t GROUP BY run",
    f"SELECT {four_of('F(@) * 3.6')} FROM t",
    f"SELECT {for_each('ROUND(SQRT(AVG(@)) / (MAX(@) + 1), 2)', ', ')} FROM t GROUP BY run",
    f"SELECT run FROM t GROUP BY run ORDER BY {ROUNDED}",
    f"SELECT {for_each('AVG(@)', ' + ', CHANNELS[:300])} FROM t",
    f"SELECT {for_each('ROUND(@, 2)', ', ')} FROM t GROUP BY {for_each('@', ', ')}",
    # The steps need guards, from WHERE, HAVING or a branch.
    f"SELECT {four_of('ROUND(F(@) / run, 2)')} FROM t WHERE run > 0 GROUP BY run",
    f"SELECT {four_of('CASE WHEN COUNT(@) > 0 THEN F(@) / COUNT(@) END')} FROM t",
    f"SELECT {ROUNDED} FROM t WHERE {for_each('# IS NUMBER', ' AND ', CHANNELS[:300])}",
    f"SELECT {ROUNDED} FROM t HAVING {for_each('COUNT(@) * 2 > 1', ' AND ', CHANNELS[:300])}",
    f"""SELECT {for_each('1 / MIN(@)', ', ', CHANNELS[:300])} FROM t GROUP BY run
        HAVING {for_each('MIN(@) > 0', ' AND ', CHANNELS[:300])}""",
]

make_table("t", {"run": "NUMBER"} | {c: "TEXT" for c in CHANNELS},
           ([run] + [cell] * len(CHANNELS) for run, cell in [(1, "1.5"), (1, "n/a"), (1, "2.25"), (0, "0")]))
assert query(QUERIES[0]).stdout.splitlines()[1] == ",".join(["1.5,2.25,1.88,0.53"] * len(CHANNELS))
for sql in QUERIES:
    for flags in [[], ["--as-written"]]:
        run = query(sql, *flags)
        assert run.seconds < 5, f"{run.seconds:.1f} s: {sql[:120]}"
        assert "MAY" not in run.stderr, sql[:120]

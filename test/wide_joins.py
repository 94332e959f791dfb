#!/usr/bin/env python3
"""Checks that the columns which a join doesn't use cost it no more than reading them."""
import re

from measure import make_table, skid

ROWS = 2000
READING = "13.916666666666666"
LOGGERS = {
    "narrow": ("TEXT", [READING]),
    "texts": ("TEXT", [READING] * 100),
    "numbers": ("NUMBER", ["13.9"] * 200),
    "notes": ("TEXT", ["x" * 20_000]),
}

# LOG stands for the table, and what's in brackets is repeated for each of its channels.
NEARBY = "LOG a JOIN LOG b ON ABS(a.t - b.t) < 0.02"
FEW = "LOG a JOIN LOG b ON a.t + b.t < 0.03"
QUERIES = [
    (f"SELECT COUNT(*) FROM {NEARBY}", [], 0),
    (f"SELECT COUNT(*) FROM {NEARBY}", ["--as-written"], 0),
    (f"SELECT * FROM {FEW}", [], 0),
    (f"SELECT a.t[, COALESCE(b.#, b.#)] FROM {FEW}", [], 0),
    (f"SELECT a.t[, MIN(b.#)] FROM {FEW} GROUP BY a.t", [], 0),
    (f"SELECT b.t FROM {FEW} WHERE 1 = 1[ AND b.# IS NOT NULL] LIMIT 9", [], 0),
    # Each pair goes on to another join, shares a key, or is kept for its group.
    ("SELECT * FROM LOG a, LOG b JOIN narrow c ON c.t = a.t + b.t + 19.97", [], 0),
    ("SELECT * FROM LOG a JOIN LOG b ON a.run = b.run AND a.t + b.t < 0.03", [], 0),
    ("SELECT SUM(b.t) FROM LOG a JOIN LOG b ON ABS(a.t - b.t) < 0.5 GROUP BY a.run", [], 0),
    # The last pairs fail.
    ("SELECT a.t FROM LOG a JOIN LOG b ON 1 / (a.t + b.t - 39.98) > 0", [], 1),
    ("SELECT SUM(1 / (b.t - 19.99)) FROM LOG a JOIN LOG b ON ABS(a.t - b.t) < 0.5", [], 1),
]


def run_on(table, sql, flags):
    channels = [f"c{i}" for i in range(len(LOGGERS[table][1]))]
    text = re.sub(r"\[(.*?)\]", lambda part: "".join(part[1].replace("#", c) for c in channels), sql)
    return skid("sql", "db", "--csv", *flags, script=text.replace("LOG", table))


def first_column(run):
    return [line.split(",")[0] for line in run.stdout.splitlines()]


for name, (kind, cells) in LOGGERS.items():
    columns = {"t": "NUMBER", "run": "NUMBER"} | {f"c{i}": kind for i in range(len(cells))}
    make_table(name, columns, ([i / 100, i % 2, *cells] for i in range(ROWS)))

reading = {table: run_on(table, "SELECT 1 FROM LOG a, LOG b LIMIT 0", []).seconds for table in LOGGERS}
for sql, flags, exit_code in QUERIES:
    narrow = run_on("narrow", sql, flags)
    for table in list(LOGGERS)[1:]:
        wide = run_on(table, sql, flags)
        context = f"{wide.seconds:.1f} s on {table}, against {narrow.seconds:.1f} s: {sql}"
        assert wide.seconds < 2 * narrow.seconds + 4 * reading[table] + 0.3, context
        assert wide.exit_code == narrow.exit_code == exit_code, context
        assert first_column(wide) == first_column(narrow), context
        if exit_code == 1:
            assert wide.stderr.count(LOGGERS[table][1][0]) == 2 * len(LOGGERS[table][1]), context

#!/usr/bin/env python3
"""Checks that printing an answer doesn't hold the spaces that line up its columns."""
from measure import make_table, skid


def size_of(stream):
    return sum(len(chunk) for chunk in iter(lambda: stream.read(1 << 20), b""))


make_table("n", {"id": "NUMBER", "note": "TEXT", "t": "NUMBER", "v": "NUMBER", "w": "NUMBER"},
           ([i, "ok" if i else "x" * 5000, i / 1000, i % 977, i % 7] for i in range(1_000_000)))
run = skid("sql", "db", "SELECT * FROM n", read=size_of)
assert run.exit_code == 0 and run.stdout == 5_026_005_091, run
assert run.megabytes < 600, run

# Wherever the width comes from, aligned columns take about as much memory as CSV does.
LONG = "x" * 2000
make_table("m", {"id": "NUMBER", "note": "TEXT", "wide": "TEXT"},
           ([i, "ok" if i < 49_999 else LONG, "é" if i else "速" * 1000] for i in range(50_000)))
for script in [
    "SELECT note, id FROM m",
    "SELECT wide, id FROM m",
    f'SELECT id AS "{LONG}" FROM m',
    f"SELECT CASE WHEN id = 7 THEN '{LONG}' END AS mark, COUNT(*) FROM m GROUP BY id ORDER BY id DESC",
    "SELECT a.note, b.id FROM m a JOIN m b ON b.id = a.id - 1; INSERT INTO m VALUES (-9, '', '')",
    "SELECT note, id FROM m WHERE id > 45000;" * 20,
    "SELECT id, id, id FROM m;" * 40,
]:
    aligned, csv = (skid("sql", "db", *flags, script=script, read=size_of) for flags in [[], ["--csv"]])
    assert aligned.exit_code == csv.exit_code == 0, script[:80]
    assert aligned.megabytes < 1.5 * csv.megabytes + 20, f"{aligned} against {csv.megabytes}: {script[:80]}"

failed = skid("sql", "db", "SELECT * FROM m; SELECT 1 / id FROM m", read=size_of)
assert failed.exit_code == 1 and failed.stdout == 0, failed

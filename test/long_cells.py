#!/usr/bin/env python3
"""Checks that printing an answer doesn't hold the spaces that line up its columns."""
from measure import make_table, skid


def size_of(stream):
    return sum(len(chunk) for chunk in iter(lambda: stream.read(1 << 20), b""))


make_table("n", {"id": "NUMBER", "note": "TEXT", "t": "NUMBER", "v": "NUMBER", "w": "NUMBER"},
           ([i, "ok" if i else "x" * 5000, i / 1000, i % 977, i % 7] for i in range(1_000_000)))
run = skid("sql", "db", "SELECT * FROM n", read=size_of)
assert run.exit_code == 0 and run.stdout == 5_026_005_091, run
assert run.megabytes < 600, run

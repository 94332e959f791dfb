#!/usr/bin/env python3
"""Summarizes two million rows into ten groups and into a million, and plans the deepest formulas."""
from measure import expect_rows, make_table

make_table("samples", {name: "NUMBER" for name in ["id", "run", "pair", "dist", "dt"]},
           ([i, i % 10, i % 1_000_000, f"{i % 977}.5", f"0.{i % 97:02}"] for i in range(2_000_000)))

SUMMARIES = "count(*), sum(dist), avg(dist / dt), stddev(dist), min(dt), max(dt)"
plan = expect_rows(f"select run, {SUMMARIES} from samples where dt > 0 group by run order by 1 desc limit 1",
                   ["9,197938,96698729,2619.649263343855,282.049662633238,0.01,0.96"])
assert "MAY" not in plan, plan

expect_rows(f"select pair, {SUMMARIES} from samples where dt > 0 group by pair order by 1 desc limit 1",
            ["999999,2,609,1092.289550072569,316.783837971573,0.26,0.53"])

plan = expect_rows("""select pair, sum(dist) / sum(dt), stddev(dt) / sqrt(count(dt)) from samples group by pair
    having sum(dt) > 0 and count(dt) > 1 order by 1 desc limit 1""", ["999999,770.886075949367,0.135"])
assert "MAY" not in plan, plan

branches = " ".join(f"when min(id) = {n} then sum(dist + {n}) / count(*)" for n in range(1, 491))
expect_rows(f"select case {branches} end from samples where id = 489 group by run", ["978.5"])
expect_rows(f"select sum(0{' + dist / dt' * 245}){' + count(*)' * 245} from samples where id = 1", ["36995"])

#!/usr/bin/env python3
"""Runs each command on a million rows, plans the deepest formulas, and reads vast exponents."""
from measure import expect_rows, make_table, query

IDS = range(1, 1_000_001)

make_table("samples", {"id": "NUMBER", "dist": "NUMBER", "dt": "NUMBER", "radar": "TEXT"},
           ([i, f"{i}.5", f"0.{i % 100:02}", i % 90 if i % 7 else "n/a"] for i in IDS))

plan = expect_rows("select id, dist / dt from samples where dt > 0 and dist / dt > 1 order by 2 desc limit 1",
                   ["999901,99990150"])
assert "Guard: dt > 0" in plan, plan

# Trying every pair would take hours.
expect_rows("""select b.id, (b.dist - a.dist) / (b.dt - a.dt) from samples a join samples b on b.id = a.id + 1
    where b.dt <> a.dt and b.radar is number and cast(b.radar as number) = 10 order by 1 desc limit 1""",
            ["1000000,-1.010101010101"])

assert query("select * from samples").stdout.count("\n") == 1_000_001
changes = query("update samples set dt = null where dt = 0; delete from samples where radar = 'n/a'")
assert changes.stderr == "updated 10,000 rows\ndeleted 142,857 rows\n", changes
plan = expect_rows("select 1 / dt from samples where id = 2", ["50"])
assert "MAY" not in plan, plan

branches = " ".join(f"when id = {n} then dist / (id - {n} + 2)" for n in range(1, 491))
expect_rows(f"select case {branches} end from samples where id = 489", ["244.75"])
expect_rows(f"select 0{' + dist / dt' * 490} from samples where id = 1", ["73500"])

# Working out any of these powers of ten would take forever.
texts = [f"{i % 2}e{'-' if i % 3 else ''}999999999999999{i}" for i in IDS]
texts += ["1e-" + "9" * 1_000_000, "13.916666666666666"]
make_table("exponents", {"v": "TEXT"}, ([text] for text in texts))
expect_rows("select cast(v as number) from exponents where v is number and cast(v as number) <> 0",
            ["13.916666666667"])
changes = query("delete from exponents where v is not number")
assert changes.stderr == "deleted 166,667 rows\n", changes

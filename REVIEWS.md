# Reviews

## 2027-01-09, of commit 085fdb0
I found no wrong answer, panic or lost row. There are two bugs, and both take minutes on a job that
needs a second.

### Bugs
**1. Rounding the summaries of a wide table takes minutes, even with three rows.** This is a logger
with 600 channels, stored as TEXT as README.md advises, and four summaries of each.
```sh
python3 - <<'END'
channels = [f"c{i}" for i in range(600)]
rows = ", ".join("(1" + f", '{v}'" * 600 + ")" for v in ["1.5", "n/a", "2.25"])
columns = ", ".join(f"{c} TEXT" for c in channels)
print(f"CREATE TABLE t (run NUMBER, {columns}); INSERT INTO t VALUES {rows}", file=open("make.sql", "w"))
values = ", ".join(f"ROUND({f}(CASE WHEN {c} IS NUMBER THEN CAST({c} AS NUMBER) END), 2)"
                   for c in channels for f in ["MIN", "MAX", "AVG", "STDDEV"])
print(f"SELECT {values} FROM t GROUP BY run", file=open("query.sql", "w"))
END
skid init wide; skid sql wide < make.sql; time skid sql wide < query.sql > /dev/null
```
- **Right:** a second or so. The same query without `ROUND` takes 0.14 s, and README.md gives no limit
  on columns or summaries.
- **Seen:** the right row, after 153 s. It takes 0.7 s for 100 channels, 7 s for 200 and 43 s for 400.
  At 200, `EXPLAIN` and `--as-written` are just as slow.

**2. A join on two equalities that can't fail tries every pair of rows.** This matches samples by
their rate and their time, where one row has a rate of 0.
```sh
awk 'BEGIN { print "n,hz"; for (i = 0; i < 50000; i++) print i "," (i ? 1000 : 0) }' > s.csv
skid init rates; skid sql rates "CREATE TABLE s (n NUMBER, hz NUMBER)"; skid load rates s s.csv
time skid sql rates "SELECT COUNT(*) FROM s a JOIN s b
  ON a.hz > 0 AND a.hz = b.hz AND a.n / a.hz = b.n / b.hz"
```
- **Right:** 49999, in well under a second. README.md says that a join is quick if it has an `=` whose
  sides can't fail, and the plan itself says that neither division can. With a redundant
  `AND b.hz > 0` at the end, it takes 0.06 s.
- **Seen:** 49999, after 149 s. The plan looks up `a.hz = b.hz` alone.

### For the owner to decide
- **A NULL gets past a guard inside `NOT`.** On a row with `ok` NULL and `dt` 0,
  `WHERE ok > 0 AND dist / dt > 9` succeeds, but `WHERE NOT (ok > 0 AND dist / dt > 9)` fails with a
  division by zero. NOTES.md says so, but it's an exception to its rule 2.
- **A key with few values doesn't make a join quick,** though README.md's limits read as if any `=`
  does. `ON a.run = b.run AND ABS(a.t - b.t) < 0.02` took 23 s on 30,000 rows in three runs.
- **Counting a join can use up the memory.** `SELECT COUNT(*) FROM s a, s b` took 3.8 GB for 3,000
  rows of five columns, so 10,000 rows would need over 40 GB. README.md says that the rows are held.
- **A write deletes any file in the database's folder with a name like `2024.rows`,** without a word,
  taking it for one of its own. Neither README.md nor NOTES.md warns of that.
- **Exit code 3 can follow a saved change.** An `INSERT` whose output goes to a full disk is saved,
  and says so, but a script that retries on failure would add the rows twice. NOTES.md warns of it.

### What I tried
- 15,500 random queries against SQLite, with and without `--as-written`, between random inserts,
  updates and deletes. They had up to three tables, groups, sorting, limits, `BETWEEN`, and operators
  without parentheses, but no division. All agreed, and 46,500 garbled copies caused no panic.
- test/model.py on 250 new seeds. `LIMIT` by hand: 0, vast, on either side of a bad row, and on joins
  of 200,000 rows.
- Formulas at the depth limit, a `CASE` with 450 branches, a join of 600 tables, and a script of
  200,000 inserts.
- CSV with odd line ends, quotes, blank lines, a byte-order mark and a repeated header, and skid piped
  into itself.
- Six writers and a reader at once, 40 loads with a kill timed around their commit, each file cut
  short, emptied, removed or made a link, a folder reached by a link, a database inside another, and
  the old database in test/. I didn't try copying files over a database that's in use.

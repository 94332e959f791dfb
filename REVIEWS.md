# Reviews

## 2027-01-09, of commit 085fdb0
I found no wrong answer, panic or lost row. There are two bugs, and both take minutes on a job that
needs a second.

### Bugs
**1. Rounding the summaries of a wide table takes minutes, even with three rows.** This is a logger
with 600 channels, stored as TEXT as README.md advises, and four summaries of each.
```sh
python3 - <<'END'
channels = [f"c{i}" for i in range(600)]
rows = ", ".join("(1" + f", '{v}'" * 600 + ")" for v in ["1.5", "n/a", "2.25"])
columns = ", ".join(f"{c} TEXT" for c in channels)
print(f"CREATE TABLE t (run NUMBER, {columns}); INSERT INTO t VALUES {rows}", file=open("make.sql", "w"))
values = ", ".join(f"ROUND({f}(CASE WHEN {c} IS NUMBER THEN CAST({c} AS NUMBER) END), 2)"
                   for c in channels for f in ["MIN", "MAX", "AVG", "STDDEV"])
print(f"SELECT {values} FROM t GROUP BY run", file=open("query.sql", "w"))
END
skid init wide; skid sql wide < make.sql; time skid sql wide < query.sql > /dev/null
```
- **Right:** a second or so. The same query without `ROUND` takes 0.14 s, and README.md gives no limit
  on columns or summaries.
- **Seen:** the right row, after 153 s. It takes 0.7 s for 100 channels, 7 s for 200 and 43 s for 400.
  At 200, `EXPLAIN` and `--as-written` are just as slow.

**2. A join on two equalities that can't fail tries every pair of rows.** This matches samples by
their rate and their time, where one row has a rate of 0.
```sh
awk 'BEGIN { print "n,hz"; for (i = 0; i < 50000; i++) print i "," (i ? 1000 : 0) }' > s.csv
skid init rates; skid sql rates "CREATE TABLE s (n NUMBER, hz NUMBER)"; skid load rates s s.csv
time skid sql rates "SELECT COUNT(*) FROM s a JOIN s b
  ON a.hz > 0 AND a.hz = b.hz AND a.n / a.hz = b.n / b.hz"
```
- **Right:** 49999, in well under a second. README.md says that a join is quick if it has an `=` whose
  sides can't fail, and the plan itself says that neither division can. With a redundant
  `AND b.hz > 0` at the end, it takes 0.06 s.
- **Seen:** 49999, after 149 s. The plan looks up `a.hz = b.hz` alone.

### For the owner to decide
- **A NULL gets past a guard inside `NOT`.** On a row with `ok` NULL and `dt` 0,
  `WHERE ok > 0 AND dist / dt > 9` succeeds, but `WHERE NOT (ok > 0 AND dist / dt > 9)` fails with a
  division by zero. NOTES.md says so, but it's an exception to its rule 2.
- **A key with few values doesn't make a join quick,** though README.md's limits read as if any `=`
  does. `ON a.run = b.run AND ABS(a.t - b.t) < 0.02` took 23 s on 30,000 rows in three runs.
- **Counting a join can use up the memory.** `SELECT COUNT(*) FROM s a, s b` took 3.8 GB for 3,000
  rows of five columns, so 10,000 rows would need over 40 GB. README.md says that the rows are held.
- **A write deletes any file in the database's folder with a name like `2024.rows`,** without a word,
  taking it for one of its own. Neither README.md nor NOTES.md warns of that.
- **Exit code 3 can follow a saved change.** An `INSERT` whose output goes to a full disk is saved,
  and says so, but a script that retries on failure would add the rows twice. NOTES.md warns of it.

### What I tried
- 15,500 random queries against SQLite, with and without `--as-written`, between random inserts,
  updates and deletes. They had up to three tables, groups, sorting, limits, `BETWEEN`, and operators
  without parentheses, but no division. All agreed, and 46,500 garbled copies caused no panic.
- test/model.py on 250 new seeds. `LIMIT` by hand: 0, vast, on either side of a bad row, and on joins
  of 200,000 rows.
- Formulas at the depth limit, a `CASE` with 450 branches, a join of 600 tables, and a script of
  200,000 inserts.
- CSV with odd line ends, quotes, blank lines, a byte-order mark and a repeated header, and skid piped
  into itself.
- Six writers and a reader at once, 40 loads with a kill timed around their commit, each file cut
  short, emptied, removed or made a link, a folder reached by a link, a database inside another, and
  the old database in test/. I didn't try copying files over a database that's in use.

## 2027-01-09, a second look, of commit 755c05e
I found no wrong answer, panic or lost row either. There are two more bugs, one of time and one of
memory. The code is the same as in the review above, so its bugs still stand.

### Bugs
**1. Columns that a query never uses turn a join of seconds into one of minutes.** This is the
ticket's match by time, on a logger with 100 channels, stored as TEXT as README.md advises.
```sh
python3 - > make.sql <<'END'
for name, count in [("narrow", 1), ("wide", 100)]:
    channels = [f"c{i}" for i in range(count)]
    print(f"CREATE TABLE {name} (t NUMBER, {', '.join(c + ' TEXT' for c in channels)});")
    with open(f"{name}.csv", "w") as out:
        print("t", *channels, sep=",", file=out)
        for i in range(15000): print(i / 100, *["13.916666666666666"] * count, sep=",", file=out)
END
skid init logs; skid sql logs < make.sql
for t in narrow wide; do
  skid load logs $t $t.csv
  time skid sql logs "SELECT COUNT(*) FROM $t a JOIN $t b ON ABS(a.t - b.t) < 0.02"
done
```
- **Right:** 44998, in about 9 s for either table. Both have the same times, and the query uses
  nothing else. README.md's "over half a minute for 30,000 on each side" comes to the same, and says
  nothing of a table's width.
- **Seen:** 44998, after 9 s for `narrow` and 226 s for `wide`. At 5,000 rows it takes 0.9 s with one
  channel, 28 s with 100, 11 s if those are NUMBER, and 21 s with one text of 20,000 bytes in each row.

**2. One long note makes printing a 24 MB table take 10 GB of memory.** Take care in running this.
```sh
python3 - > notes.csv <<'END'
print("id,note,t,v,w")
for i in range(1000000): print(i, "x" * 5000 if i == 0 else "ok", i / 1000, i % 977, i % 7, sep=",")
END
skid init notes; skid sql notes "CREATE TABLE n (id NUMBER, note TEXT, t NUMBER, v NUMBER, w NUMBER)"
skid load notes n notes.csv
skid sql notes "SELECT * FROM n" | wc -c
```
- **Right:** at most about 600 MB, which is what README.md gives for printing a million rows of five
  columns. The same query takes 403 MB with `--csv`, and 472 MB without that one row.
- **Seen:** 9,790 MB of memory at its peak, and 5 GB of output. A note of 2,000 bytes takes 4,075 MB.

### For the owner to decide
- **Readers can keep a write out for as long as they keep coming.** With two loops that each repeated
  a quick `GROUP BY` on a million rows, a one-row `INSERT` into another table waited 128 s, until the
  loops ended. NOTES.md says that a write waits for all others, but not that later ones count too.
- **Sorting a join holds every joined row, even with `LIMIT 5`.** The five closest pairs among 4,000
  rows took 1 GB, so 20,000 rows would need over 25 GB. README.md's limits say that only of groups.
- **In `GROUP BY`, a heading wins over a column of the same name.** On 1.1 and 1.2,
  `SELECT ROUND(t) AS t, COUNT(*) … GROUP BY t` gives one group, where SQLite gives two. NOTES.md says
  so, but a query that's brought from elsewhere changes its meaning without a word.
- **Headings lose their capitals,** even in double quotes, so `AS "Power MW"` prints `power mw`.
- **Copying a backup's files over a database in use can fail without a word.** In 60 tries during an
  `UPDATE`, the restore was undone 44 times, and twice the table was left damaged. README.md warns
  against doing it.

### What I tried
- 23,000 runs of random sorted queries against test/model.py's formulas, with division, and with sort
  keys that fail or aren't selected. For 4,000 failures, I checked that the row that's named is stored,
  and that the formula that's named fails on it in that way.
- 4,800 random updates and deletes against the same model, of which 670 had to fail and change nothing.
- 600 tables of odd text through `--csv` and back through `load`, and through Python's CSV reader.
- 200 databases written by the build of commit 1f57973, from before exponents, against fresh ones, with
  2,400 scripts that mixed reads and writes. Answers, bounds and plans were all the same.
- Planning 19 kinds of query with 300 channels, guards or branches. None took over 3 s.
- A table of 16,000 columns, a file of rows of 2.2 GB, a load that hits a limit on file size, closed
  standard streams, and 300 backups by `cp -r` during writes, which all read back.

# skid

skid is a small database for messy tables of measurements. It's for people who have to stand behind
the numbers that they work out, such as an accident reconstruction expert with a logger's readings.

Such tables have bad rows, so you guard each formula, as `dt > 0` guards `dist / dt`. An ordinary
optimizer might move the formula ahead of its guard, and then fail on a row that you had excluded.
skid only reorders and shares calculations where that can't cause a division by zero, an overflow or
a failed conversion. Its numbers are decimals, and each answer comes with a plan that names the
guard behind each risky step.

## From a CSV file to a summary of each run
Build skid with `stet build -o tmp/skid`, put it on your PATH, and go to an empty folder.

This file has samples from two test runs. The second sample is a bad reading, in which no time has
passed and the radar gave no number. So `radar` is stored as TEXT.
```sh
cat > samples.csv <<'END'
run,dist,dt,radar
1,30,1.5,20.1
1,12,0,n/a
1,19,1,18.9
2,45.5,3.25,14
2,26,2,n/a
END
skid init case7
skid sql case7 "CREATE TABLE samples (run NUMBER, dist NUMBER, dt NUMBER, radar TEXT)"
skid load case7 samples samples.csv
```
```text
created samples
inserted 5 rows
```
If you ask for the speeds with no guard, skid stops and names the bad row.
```sh
skid sql case7 "SELECT run, dist / dt AS speed FROM samples"
```
```text
skid: line 1, column 1: division by zero in dist / dt, on the row with run = 1, dist = 12, dt = 0, radar = 'n/a'
```
With `dt > 0` as its guard, the formula is safe. This query gives the speeds that are above 13.
```sh
skid sql case7 "SELECT run, dist / dt AS speed FROM samples WHERE dt > 0 AND dist / dt > 13"
```
```text
run  speed
  1     20
  1     19
  2     14
(3 rows)
plan:
  1. read samples
  2. keep dt > 0
  3. compute #1 = dist / dt
       dist / dt can't divide by zero, as dt is 0.01 to 3.25 in steps of 0.01. Guard: dt > 0
       dist / dt can't overflow, as it's within 3.692307692308 to 4550
  4. keep #1 > 13
  5. output run, #1
```
This one summarizes each run. The last sample has a good speed but no radar reading, so a `CASE`
guards just the conversion.
```sh
skid sql case7 "SELECT run, COUNT(*) AS samples, AVG(dist / dt) AS speed,
  MAX(CASE WHEN radar IS NUMBER THEN CAST(radar AS NUMBER) END) AS peak
  FROM samples WHERE dt > 0 GROUP BY run"
```
```text
run  samples  speed  peak
  1        2   19.5  20.1
  2        2   13.5    14
(2 rows)
plan:
  1. read samples
  2. keep dt > 0
  3. group by run
  4. output run, COUNT(*), AVG(dist / dt), MAX(CASE WHEN radar IS NUMBER THEN CAST(radar AS NUMBER) END)
       dist / dt can't divide by zero, as dt is 0.01 to 3.25 in steps of 0.01. Guard: dt > 0
       dist / dt can't overflow, as it's within 3.692307692308 to 4550
       CAST(radar AS NUMBER) can't fail to convert, as radar is text that reads as 14 to 20.1 in steps of 0.1. Guard: radar IS NUMBER
```

### How to read a plan
- The numbered lines are the steps, in the order that they run. `keep` drops the rows that don't
  pass. `compute #1` works out a formula once, and later steps use it as `#1`.
- Under a step, there's a line for each way that it could fail. `can't` means that it's safe, and
  the reason follows. That comes from your guards and from the *stored bounds*, which are the range
  and form that skid keeps for each column.
- `Guard:` names the conditions that the step relies on. A line with no `Guard:` holds by the stored
  bounds alone.
- `MAY` marks a step that can't be shown to be safe. With `dt >= 0` as the guard, the plan would say
  `dist / dt MAY divide by zero. It stays behind dt >= 0`. Such a step is never shared, and stays
  behind every join and condition that's written before it.
- The plan may run a guard earlier than you wrote it, so a query that fails as written may succeed.
  In a join, it may also add a guard that yours imply, such as `b.hz > 0` for
  `a.hz > 0 AND a.hz = b.hz`.

Put `EXPLAIN` before a query to see its plan without running it.

## What you can rely on
skid is written in Stet, whose compiler proves claims about the code. In short, it has proved these:
- If your query succeeds as you wrote it, it succeeds when optimized, with the same rows and digits.
- A row that your `ON` or `WHERE` excludes can't cause an error in what's written after that guard.
  Nor can a group that your `HAVING` excludes.
- When the planner finds that a step can't fail behind its guards, it can't.
- Each step of arithmetic, and each summary, is exact or is rounded once to the nearest number.
- A table's bounds are widened to cover each new row, and are saved in the same commit.

Other things are only tested. The main ones are reading your SQL and CSV, sorting, printing, and
that a commit survives a crash or another command. [Proofs and tests](#proofs-and-tests) says just
where each proof stops.

## Commands
| Command | What it does |
|-|-|
| `skid init FOLDER` | Makes an empty database |
| `skid sql FOLDER [SCRIPT]` | Runs statements with `;` between them, from SCRIPT or standard input. `--as-written` turns the optimizer off. `--csv` prints rows as CSV, and all else on standard error |
| `skid load FOLDER TABLE FILE` | Adds a CSV file's rows. Its header names the table's columns, in any order |

Each command is one transaction. It exits with 1 for a mistake or a formula that fails, and then has
changed nothing. It exits with 2 for a wrong command line, and with 3 for trouble with files.

## The language
```
CREATE TABLE t (name NUMBER | TEXT, …)        DROP TABLE t
INSERT INTO t VALUES (value, …), …            DESCRIBE [t]     -- shows the stored bounds
UPDATE t SET name = value, … [WHERE cond]     DELETE FROM t [WHERE cond]
[EXPLAIN] SELECT * | value [AS name], …
  [FROM t [alias] {JOIN u [alias] ON cond | CROSS JOIN u [alias] | , u [alias]}]
  [WHERE cond] [GROUP BY value, …] [HAVING cond]
  [ORDER BY value [ASC | DESC], …] [LIMIT n]
```
- **Values:** numbers, `'text'`, `NULL`, columns, `+ - * /`, `ABS(x)`, `SQRT(x)`,
  `ROUND(x[, places])`, `CAST(x AS NUMBER)`, `NULLIF(x, y)`, `COALESCE(x, …)` and
  `CASE WHEN … THEN … [ELSE …] END`.
- **Conditions:** `= <> < <= > >=`, `[NOT] BETWEEN`, `IS [NOT] NULL`, `IS [NOT] NUMBER`, `AND`, `OR`
  and `NOT`. `radar IS NUMBER` is the guard for `CAST(radar AS NUMBER)`.
- **Summaries:** `COUNT(*)`, `COUNT(x)`, `MIN(x)`, `MAX(x)`, `SUM(x)`, `AVG(x)` and `STDDEV(x)`, in
  the selected values, `HAVING` or `ORDER BY`. All but the first skip NULLs. `STDDEV` is the sample
  standard deviation. Without `GROUP BY` there's one group, even of no rows. With it, groups come in
  the order of their first rows. A summary is only worked out when it's reached, and then once for
  each group. So `HAVING MIN(dt) > 0` guards a selected `AVG(dist / dt)`.
- **Keys** of `GROUP BY` and `ORDER BY` are headings, positions or formulas. In a query with groups,
  a column has to be inside a summary or a whole key.
- **`LIMIT n`** stops a query once it has n rows, unless it has `ORDER BY`, `GROUP BY`, `HAVING` or
  a summary. A formula that would only fail after that isn't an error, and the plan ends with
  `stop after 5 rows`. A query with sorting or groups needs every row, and its plan says
  `limit to 5 rows`.
- **Numbers** are decimals with up to 14 digits before the point and 12 after it. A product, a
  quotient, a root or a `CAST` that needs more places is rounded, with halves going away from zero.
  The planner never regroups arithmetic. A number may have an exponent, as in `1.5e-3`. One that you
  type, or load into a NUMBER column, is kept exactly or refused. So load readings such as
  `13.916666666666666` as TEXT, and `CAST` them.
- **Names** take double quotes or none. `ORDER BY 'speed'` is refused, since that's a text.

## Limits
- **Don't copy files over a database while a command is running.** That isn't supported, and can
  leave the database damaged. Replacing the whole folder is safe.
- **You can keep your own files in a database's folder, unless they pass for skid's.** A file passes
  if it has one of skid's names, and skid could have left it there:
  - under a name like `7.rows`, a file that begins as skid's files of rows do, such as a copy of one;
  - in place of a file that the database is using, any file, since skid's may be damaged;
  - under a hidden name like `.7.rows.….saving~` or `.catalog.….saving~`, any file, since a crash
    may leave anything there.

  A write removes such a file once no table needs it, and leaves all others. So if a crash leaves an
  old file of rows whose first three bytes are damaged too, that stays.
- A query holds its tables and its answer in memory. A million rows of five columns take about 200
  MB to read, and up to 600 MB to load, update or print.
- A query with groups also holds the keys and the summarized columns of every joined row that passes
  `WHERE`. Two million rows take about 600 MB, and a second or two whether in ten groups or a
  million. If a formula inside a summary fails, the query is run once more to find its whole row.
- Sorting holds every joined row that passes `WHERE`, even with a `LIMIT`.
- `HAVING` always runs in the order that it's written. The plan doesn't work out what it says about
  single rows, so `AVG(dist / dt)` behind `HAVING MIN(dt) > 0` is marked `MAY`, though it's guarded.
  A `SUM` is judged as if one group had every pairing of the tables' rows.
- A join is quick if it has an `=` between the new table and the earlier ones, whose sides can't
  fail. Any other join tries every pair of rows, which takes about 15 s for 30,000 on each side,
  however wide they are, unless it stops at a `LIMIT` first. A guard on one table only helps the
  other's side if an `=` between two NUMBER columns carries it there, so otherwise guard both.
- A filter that moves ahead of a join runs on every row of its table, which is slower when few rows
  match. With `SQRT(v / a.hz) > 1` behind `a.hz = b.hz`, a million rows of which 2,000 match take
  0.5 s, against 0.1 s in an earlier version that left the filter behind the join.
- A key with few values doesn't make a join quick, since every pair of rows that share it is tried.
- A query that stops at its `LIMIT` still reads its tables whole. A join by key goes through all of
  the new table to find the first row's matches, unless those are already enough.
- Readers that overlap can keep a write waiting for as long as they keep coming.
- Only `--csv` tells NULL from the text `'NULL'`.
- If a table was saved before skid read exponents, and has text that wasn't a number then, each
  command that uses it reads it once more to work out its bounds. That takes about 0.3 s for a
  million rows, and stops once a command has written to the table.
- Once this version has written to a database, earlier ones refuse it, and call its catalog damaged.

## Proofs and tests
### What's proved
All the proofs take Stet's libraries at their word, and the program's word for what each comparison
and function means. Unless one says so, it doesn't rule out a panic, running out of memory or a long
wait.

**The proofs about queries** start once names have been looked up, and stop before groups and
sorting.
- A query that succeeds as written gives the same rows, order and digits when it's optimized and
  run. One that only succeeds when optimized gives just the rows that pass every condition.
- A query that stops at `LIMIT n` gives the first n of those rows. It succeeds if it would with no
  `LIMIT`, or if working from left to right finds n rows before any failure.
- A row that a guard excludes is dropped without an error, whatever is written after the guard. Here
  a guard is an `ON`, a `WHERE`, or one of the parts that `AND` joins at the top of either.
- `--as-written` fails just if working from left to right reaches a formula that fails, before it
  has stopped at any `LIMIT`.
- `NOT` keeps the rows that it would in SQL. But a guard inside it is weaker, since `NOT (a AND b)`
  still works out `b` if `a` meets a NULL.
- The optimizer never refuses a query or panics, given enough stack and memory.

**The proofs about groups** start from the rows that pass `WHERE`, and stop before sorting.
- Each row is in exactly one group, the one with its keys, and the groups are in order.
- A summary is the exact answer for its group, rounded at most once, in whatever order the rows
  came. Only `SUM` and `STDDEV` overflow, and just when their result is too large.
- The answer has a line for just the groups that pass `HAVING`. It fails just if working from left
  to right reaches a formula or a summary that fails.

**The proofs about the plan** cover what it finds, but not its wording.
- A step that it calls safe can't fail in that way on any row that's within the stored bounds and
  passes the guards that it names, or on any group of such rows that passes them. For those, the
  range that it gives as the reason is right too.
- If a query fails on a row or a group, that passes the guards of some step that's marked `MAY`, and
  the step can't be worked out on it.

**The proofs about numbers** cover arithmetic, reading and writing.
- Sums and differences are exact, and products, quotients, roots and `ROUND` give the nearest
  number. An overflow is reported just when the result is too large.
- A text passes `IS NUMBER` just when it converts, and it converts to the nearest number. It fails
  just when it isn't a number, or is too large.
- A number that you type or load is read exactly, and is refused just when it isn't a number or a
  digit would be lost. A number is written with every digit.

**The proofs about files** suppose that a file of rows reads back as it was written. They leave out
what a crash or another command does meanwhile.
- Adding a row widens its table's bounds to cover it and all that they covered before. A table from
  before skid read exponents gets bounds that cover its rows too.
- A commit saves each table's rows, in order, together with its bounds, by saving one catalog.
- A commit only removes a file of rows after saving a catalog that doesn't name it. Apart from the
  catalog, it only writes over or removes a file that it has found to be skid's.
- An `UPDATE` or a `DELETE` that succeeds changes just the rows that pass its condition, and an
  update's formulas read the row as it was.
- A command commits at most once, and not if a statement has failed. No statement runs after the
  commit, and a command that changes a table doesn't succeed without one.

### What's checked as skid runs
Every row is checked against the stored bounds when it's read, and every file against a checksum.
The square root in `STDDEV` comes from a library, and is checked on every call. Each commit checks
that it will write over none of the files that its tables now name.

### What's only tested
- **Your input.** Tests cover reading SQL and CSV, finding the numbers in them, names and types,
  putting a statement's clauses together, and the refusals in a query with groups.
- **Answers.** They cover what comparisons and functions mean, what operators do with NULL, matching
  formulas to keys and summaries, handing a group the columns that it uses, sorting and printing.
  They also cover which queries can stop at their `LIMIT`, `LIMIT` after sorting or groups, and
  which of several failures is named, on which row.
- **Planning.** They show that the planner comes to an end, finds the usual guards and those that an
  `=` implies, and doesn't mark a plainly safe step `MAY`. They cover the plan's wording, that each
  risky step gets a line, and the most rows that a group can have, which its findings rely on.
- **Changes.** They show that a script runs every statement, that `INSERT` and `load` add every row,
  and that a formula which fails stops an `UPDATE` or a `DELETE`.
- **Commits.** That a commit is whole and lasts is tested with a kill, a power cut and a failing
  disk at each file operation, with commands that run at once, and with a folder that's swapped for
  another. Tests also cover telling skid's files from yours, and not writing over the old files of a
  table that the same command has updated, deleted from or dropped.
- **Old databases.** They show that one has the answers, bounds and plans of a fresh one, and that
  the texts which were already numbers still read the same.
- **Time and memory.** They try large tables, wide joins, deep formulas, vast exponents and long
  cells. They show that no time is spent on the rows after a `LIMIT`, and that running and printing
  a plan don't panic.

test/model.py compares random queries' answers with those of a model that shares no code with the
program. src/explain.tests reads random plans back, and tries each guard and range on the rows. A
plan's lines about groups are only tested on examples.

## Where things are
In src/, a `SELECT` goes through these modules:
- `selection` checks it, and turns it into a `query`.
- `facts` tracks ranges and forms, `draft` says which steps are safe, and `optimize` picks among
  them, with the guards that `implied` finds.
- `answer` has `execute` run the plan, which `stages` splits at the joins, on rows that a `frame`
  borrows. `grouping` and `sorting` come next. `group` works out formulas on one group, and
  `summary` and `statistics` give its summaries.
- `failures` words a failure, and `origin` finds the row that it names.
- `risks`, `group_risks` and `summary_effect` judge each risky step, and `explain` prints the plan.

`store` has the files, and its part `own_files` tells skid's from yours. `query`, `plan` and
`outcome` state what agreeing means, and `execute.run_query` has the main claim. Longer lemmas are
in src/proofs/.

A module's tests are beside it. Tests of whole commands are in src/end_to_end/, with a file for each
subject, and the scripts in test/ run the built program. To check a change, run
`stet prove --thorough`, and then `stet test --thorough --scripts`.

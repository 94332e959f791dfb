# skid

A small database for messy measurement tables. Its planner reorders and shares calculations only
where that can't cause a division by zero, an overflow or a failed conversion, and each answer comes
with a plan that names the guard behind each risky step.

Build it with `stet build -o tmp/skid`, and put that on your PATH.

```sh
skid init case7
skid sql case7 "CREATE TABLE runs (id NUMBER, dist NUMBER, dt NUMBER, radar TEXT)"
printf 'id,dist,dt,radar\n1,30,1.5,20.1\n2,12,0,n/a\n3,45.5,3.25,14\n' > runs.csv
skid load case7 runs runs.csv
skid sql case7 "SELECT id, dist / dt AS speed FROM runs WHERE dt > 0 AND dist / dt > 15"
```
The last command prints:
```
id  speed
 1     20
(1 row)
plan:
  1. read runs
  2. keep dt > 0
  3. compute #1 = dist / dt
       dist / dt can't divide by zero, as dt is 0.01 to 3.25 in steps of 0.01. Guard: dt > 0
       dist / dt can't overflow, as it's within 3.692307692308 to 4550
  4. keep #1 > 15
  5. output id, #1
```
A line with no `Guard:` holds by the stored bounds alone. A step that can't be shown to be safe is
marked `MAY`. It's never shared, and stays behind every join and condition written before it. In a
join, the plan may add a guard that yours imply, such as `b.hz > 0` for `a.hz > 0 AND a.hz = b.hz`.

## Commands
| Command | What it does |
|-|-|
| `skid init FOLDER` | Makes an empty database |
| `skid sql FOLDER [SCRIPT]` | Runs statements with `;` between them, from SCRIPT or standard input. `--as-written` turns the optimizer off. `--csv` prints rows as CSV, and all else on standard error |
| `skid load FOLDER TABLE FILE` | Adds a CSV file's rows. Its header names the table's columns, in any order |

Each command is one transaction. It exits with 1 for a mistake or a formula that fails, and then has
changed nothing. It exits with 2 for a wrong command line, and with 3 for trouble with files.

## The language
```
CREATE TABLE t (name NUMBER | TEXT, …)        DROP TABLE t
INSERT INTO t VALUES (value, …), …            DESCRIBE [t]     -- shows the stored bounds
UPDATE t SET name = value, … [WHERE cond]     DELETE FROM t [WHERE cond]
[EXPLAIN] SELECT * | value [AS name], …
  [FROM t [alias] {JOIN u [alias] ON cond | CROSS JOIN u [alias] | , u [alias]}]
  [WHERE cond] [GROUP BY value, …] [HAVING cond]
  [ORDER BY value [ASC | DESC], …] [LIMIT n]
```
- **Values:** numbers, `'text'`, `NULL`, columns, `+ - * /`, `ABS(x)`, `SQRT(x)`, `ROUND(x[, places])`,
  `CAST(x AS NUMBER)`, `NULLIF(x, y)`, `COALESCE(x, …)` and `CASE WHEN … THEN … [ELSE …] END`.
- **Conditions:** `= <> < <= > >=`, `[NOT] BETWEEN`, `IS [NOT] NULL`, `IS [NOT] NUMBER`, `AND`, `OR`
  and `NOT`. `radar IS NUMBER` is the guard for `CAST(radar AS NUMBER)`.
- **Summaries:** `COUNT(*)`, `COUNT(x)`, `MIN(x)`, `MAX(x)`, `SUM(x)`, `AVG(x)` and `STDDEV(x)`, in
  the selected values, `HAVING` or `ORDER BY`. All but the first skip NULLs. `STDDEV` is the sample
  standard deviation. A summary is only worked out when it's reached, and then once for each group.
  So `HAVING MIN(dt) > 0` guards a selected `AVG(dist / dt)`.
- **Keys** of `GROUP BY` and `ORDER BY` are headings, positions or formulas. In a query with groups,
  a column has to be inside a summary or a whole key.
- **`LIMIT n`** stops a query once it has n rows, unless it has `ORDER BY`, `GROUP BY`, `HAVING` or a
  summary. A formula that would only fail after that isn't an error, and the plan ends with `stop
  after 5 rows`. A query with sorting or groups needs every row, and its plan says `limit to 5 rows`.
- **Numbers** are decimals with up to 14 digits before the point and 12 after it. A product, a
  quotient, a root or a `CAST` that needs more places is rounded, with halves going away from zero.
  A number may have an exponent, as in `1.5e-3`. One that you type, or load into a NUMBER column, is
  kept exactly or refused. So load readings such as `13.916666666666666` as TEXT, and `CAST` them.
- **Names** take double quotes or none. `ORDER BY 'speed'` is refused, since that's a text.

## Limits
- **Don't copy files over a database while a command is running.** That isn't supported, and can
  leave the database damaged. Replacing the whole folder is safe.
- **You can keep your own files in a database's folder, unless they pass for skid's.** A file passes
  if it has one of skid's names, and skid could have left it there:
  - under a name like `7.rows`, a file that begins as skid's files of rows do, such as a copy of one;
  - in place of a file that the database is using, any file, since skid's may be damaged;
  - under a hidden name like `.7.rows.….saving~` or `.catalog.….saving~`, any file, since a crash
    may leave anything there.

  A write removes such a file once no table needs it, and leaves all others. So if a crash leaves an
  old file of rows whose first three bytes are damaged too, that stays.
- A query holds its tables and its answer in memory. A million rows of five columns take about 200
  MB to read, and up to 600 MB to load, update or print.
- A query with groups also holds the keys and the summarized columns of every joined row that passes
  `WHERE`. Two million rows take about 600 MB, and a second or two whether in ten groups or a
  million. If a formula inside a summary fails, the query is run once more to find its whole row.
- Sorting holds every joined row that passes `WHERE`, even with a `LIMIT`.
- `HAVING` always runs in the order that it's written. The plan doesn't work out what it says about
  single rows, so `AVG(dist / dt)` behind `HAVING MIN(dt) > 0` is marked `MAY`, though it's guarded.
  A `SUM` is judged as if one group had every pairing of the tables' rows.
- A join is quick if it has an `=` between the new table and the earlier ones, whose sides can't
  fail. Any other join tries every pair of rows, which takes about 15 s for 30,000 on each side,
  however wide they are, unless it stops at a `LIMIT` first. A guard on one table only helps the
  other's side if an `=` between two NUMBER columns carries it there, so otherwise guard both.
- A key with few values doesn't make a join quick, since every pair of rows that share it is tried.
- A query that stops at its `LIMIT` still reads its tables whole. A join by key goes through all of
  the new table to find the first row's matches, unless those are already enough.
- Readers that overlap can keep a write waiting for as long as they keep coming.
- Only `--csv` tells NULL from the text `'NULL'`.
- If a table was saved before skid read exponents, and has text that wasn't a number then, each
  command that uses it reads it once more to work out its bounds. That takes about 0.3 s for a
  million rows, and stops once a command has written to the table.
- Once this version has written to a database, earlier ones refuse it, and call its catalog damaged.

## What's proved
All the proofs take Stet's libraries at their word, and the program's word for what each comparison
and function means. Unless one says so, it doesn't rule out a panic, running out of memory or a long
wait.

**Queries.** These proofs start once a query has been parsed and its names have been looked up, and
stop before grouping, `ORDER BY` and printing. Choosing which queries can stop at their `LIMIT` is
only tested. So is finding the guards that an `=` implies, but the proofs cover any that are added.
- **A query that succeeds as written succeeds when optimized,** with the same rows in the same order
  and the same digits. That's proved of the code that runs, with its joins and its lookups by key. If
  a query only succeeds when optimized, it gives just the rows that pass every condition. With a
  `LIMIT`, all that holds of the first n rows.
- **A query that stops at `LIMIT n` gives the first n rows** that it would with no `LIMIT`, or all of
  them if there are fewer. It succeeds whenever it would with no `LIMIT`, and also if working from
  left to right finds n rows before any failure. That it spends no time on the later rows is only
  tested.
- **A row that a guard excludes is dropped without an error,** whatever is written after the guard.
  Here a guard is an `ON`, a `WHERE`, or one of the parts that `AND` joins at the top of either.
- **`--as-written` hides no failure.** It fails just if working from left to right reaches a formula
  that fails, before it has stopped at any `LIMIT`.
- **`NOT` keeps the rows that it would in SQL,** NULLs included. But a guard inside it is weaker:
  `NOT (a AND b)` still works out `b`, which may fail, if `a` meets a NULL.
- **The optimizer never refuses a query or panics,** given enough stack and memory. That it comes to
  an end is only tested.

**Groups.** These proofs start from the rows that pass `WHERE`, each with its keys, and stop before
`ORDER BY` and `LIMIT`. They hold with and without the optimizer. That a row is handed over with the
columns that its summaries use is only tested.
- **Each row is in exactly one group,** the one with its keys, and groups come in the order of their
  first rows. Without `GROUP BY` there's one group, even of no rows.
- **A summary is the exact answer for its group's values, rounded at most once,** in whatever order
  the rows came. Only `SUM` and `STDDEV` overflow, and just when their result is too large. The
  square root in `STDDEV` comes from a library, and is checked on every call.
- **The answer has a line for just the groups that pass `HAVING`.** It fails just if working from
  left to right reaches a formula or a summary that fails. So a group that a guard excludes is
  dropped without an error, whatever is written after the guard.

**The printed plan.** These proofs cover what the plan finds, but not its wording. That each risky
step gets a line, and that a plainly safe one isn't marked `MAY`, are only tested. So is working out
the most rows that a group can have, which the findings about summaries rely on.
- **When the plan says that a step can't fail in some way, it can't,** on any row that's within the
  stored bounds and passes the guards that it names, or on any group of such rows that passes them.
  For those, the range that it gives as the reason is right too.
- **A query only fails on a row or a group that its plan warned of.** That is, it passes the
  guards of some step that's marked `MAY`, and that step can't be worked out on it.

**Numbers.**
- **Sums and differences are exact,** and products, quotients, roots and `ROUND` give the nearest
  number. An overflow is reported just when the result is too large.
- **A text passes `IS NUMBER` just when it converts,** and it converts to the number that's nearest
  to its exact value, whatever its exponent. It fails just when it isn't a number, or is too large.
- **A number that you type or load is read exactly,** and is refused just when it isn't a number or a
  digit would be lost. Finding it in a script or a CSV file is only tested. A number is written with
  every digit.

**Files.** These proofs suppose that a file of rows reads back as what was written to it. They cover
what's written and in what order, but not what a crash or another command does meanwhile. That a
script runs every statement, and that `INSERT` and `load` add every row, are only tested.
- **Adding a row widens its table's bounds** to cover it and all that they covered before.
- **A table from before skid read exponents gets bounds that cover its rows,** even where a text such
  as `1e3` has since become a number. That the texts that were already numbers still read the same is
  only tested.
- **A commit saves each table's rows, in order, together with its bounds.** It does so by saving one
  catalog, which names the files of rows, and reads back as it was saved.
- **A commit spares the files that are in use.** It removes a file of rows only after saving a catalog
  that doesn't name it, and it checks each time that it will write over none of its tables' files.
  That check leaves out the old files of a table that the same command has updated, deleted from or
  dropped, so sparing those is only tested.
- **A commit only writes over or removes a file that it has found to be skid's,** apart from the
  catalog. Telling skid's files from yours is only tested.
- **An `UPDATE` or a `DELETE` that succeeds changes just the rows that pass its condition.** An
  update's formulas read the row as it was. That a formula which fails stops it is only tested.
- **A command commits at most once,** and not if one of its statements has failed. No statement runs
  after the commit, and a command that changes a table doesn't succeed without one.

## What's only tested or checked as it runs
- Every row is checked against the stored bounds when it's read, and every file against a checksum.
- Parsing, names and types, putting a statement's clauses together, CSV, sorting, `LIMIT` after
  sorting or groups, which of several failures is named and on which row, what the comparisons and
  functions mean, and what the operators do with NULL are tested.
  So are the refusals in a query with groups, and matching its formulas to its keys and summaries.
  test/model.py compares random queries' answers, with and without groups or a `LIMIT`, with those
  of a model that shares no code with the program.
- That an old database has the answers, bounds and plans of a fresh one is tested on the files in
  test/old_database. That an exponent's size doesn't slow its reading is tested too.
- The plan's wording is tested by reading it back, and trying each guard and range on the rows. Its
  lines about groups are tested on examples.
- That a commit is whole and lasts is tested with a kill, a power cut and a failing disk at each file
  operation, with commands that run at the same time, and with a folder that's swapped for another.
- That the optimizer finds the usual guards, that running and printing a plan don't panic, and that
  the deepest formulas fit in the stack, are tested.
- Scripts in test/ measure the time of joins on wide tables, of joins with a guard on one side and of
  plans with thousands of summaries, and the memory that printing long cells takes.

## Where things are
In src/, `facts` tracks ranges and forms, `draft` says which steps are safe, and `optimize` picks
among them, with the guards that `implied` finds. `stages` splits them at the joins, and `execute`
runs them on rows that a `frame` borrows. `risks` judges each risky step, and `explain` prints that.
`query`, `plan` and `outcome` state what agreeing means, and `execute.run_query` has the main claim.
`grouping` splits that answer into groups, `group` works out formulas on one, `summary` and
`statistics` give the summaries, and `summary_effect` and `group_risks` judge them. `origin` finds
the row that a failure names, and `store` has the files. Longer lemmas are in src/proofs/.

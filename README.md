# skid

A small database for messy measurement tables. Its planner reorders and shares calculations only
where that can't cause a division by zero, an overflow or a failed conversion, and each answer comes
with a plan that names the guard behind each risky step.

Build it with `stet build -o tmp/skid`, and put that on your PATH.

```sh
skid init case7
skid sql case7 "CREATE TABLE runs (id NUMBER, dist NUMBER, dt NUMBER, radar TEXT)"
printf 'id,dist,dt,radar\n1,30,1.5,20.1\n2,12,0,n/a\n3,45.5,3.25,14\n' > runs.csv
skid load case7 runs runs.csv
skid sql case7 "SELECT id, dist / dt AS speed FROM runs WHERE dt > 0 AND dist / dt > 15"
```
The last command prints:
```
id  speed
 1     20
(1 row)
plan:
  1. read runs
  2. keep dt > 0
  3. compute #1 = dist / dt
       dist / dt can't divide by zero, as dt is 0.01 to 3.25 in steps of 0.01. Guard: dt > 0
       dist / dt can't overflow, as it's within 3.692307692308 to 4550
  4. keep #1 > 15
  5. output id, #1
```
A line with no `Guard:` holds by the stored bounds alone. A step that can't be shown to be safe is
marked `MAY`. It's never shared, and stays behind every join and condition written before it.

## Commands
| Command | What it does |
|-|-|
| `skid init FOLDER` | Makes an empty database |
| `skid sql FOLDER [SCRIPT]` | Runs statements with `;` between them, from SCRIPT or standard input. `--as-written` turns the optimizer off. `--csv` prints rows as CSV, and all else on standard error |
| `skid load FOLDER TABLE FILE` | Adds a CSV file's rows. Its header names the table's columns, in any order |

Each command is one transaction. It exits with 1 for a mistake or a formula that fails, and then has
changed nothing. It exits with 2 for a wrong command line, and with 3 for trouble with files.

## The language
```
CREATE TABLE t (name NUMBER | TEXT, …)        DROP TABLE t
INSERT INTO t VALUES (value, …), …            DESCRIBE [t]     -- shows the stored bounds
UPDATE t SET name = value, … [WHERE cond]     DELETE FROM t [WHERE cond]
[EXPLAIN] SELECT * | value [AS name], …
  [FROM t [alias] {JOIN u [alias] ON cond | CROSS JOIN u [alias] | , u [alias]}]
  [WHERE cond] [ORDER BY value [ASC | DESC], …] [LIMIT n]
```
- **Values:** numbers, `'text'`, `NULL`, columns, `+ - * /`, `ABS(x)`, `SQRT(x)`, `ROUND(x[, places])`,
  `CAST(x AS NUMBER)`, `NULLIF(x, y)`, `COALESCE(x, …)` and `CASE WHEN … THEN … [ELSE …] END`.
- **Conditions:** `= <> < <= > >=`, `[NOT] BETWEEN`, `IS [NOT] NULL`, `IS [NOT] NUMBER`, `AND`, `OR`
  and `NOT`. `radar IS NUMBER` is the guard for `CAST(radar AS NUMBER)`.
- **Numbers** are decimals with up to 14 digits before the point and 12 after it. A product, a
  quotient or a root that needs more places is rounded, with halves going away from zero.

A query holds its tables and its answer in memory. A million rows of five columns take about 200 MB.

## What's proved
- **The optimized plan agrees with the query on each combination of joined rows** that's within the
  stored bounds. It fails on one only if the query as written does. Otherwise it selects the same
  ones and gives the same values, and a row that a guard excludes is dropped without an error. This
  rests on a test of each step that the optimizer picks, which is proved to be enough and is checked
  on every call.
- **When a risk is ruled out, it can't happen** on any row that's within the stored bounds and gets
  through the guards that were picked to explain it.
- **Sums and differences are exact,** and products, quotients, roots and `ROUND` give the nearest
  number. An overflow is reported just when the result is too large.
- **Adding a row widens its table's bounds** to cover it and all that they covered before. Saving the
  two together is only tested.

## What's only tested or checked as it runs
- Every row is checked against the stored bounds when it's read, and every file against a checksum.
- The loops that pair up rows, the lookups by key, sorting, parsing, reading and writing numbers, what
  the operators do with NULL, and the plan's wording are tested. test/model.py compares random
  queries' answers with those of a model that shares no code with the program.
- That rows and bounds are committed together is tested with a kill, a power cut and a failing disk
  at each file operation, and with commands that run at the same time.
- That the optimizer always finishes a plan, and finds the usual guards, is tested.

## Where things are
In src/, `facts` tracks ranges and forms, `draft` says which steps are safe, `optimize` picks among
them, `execute` runs them and `explain` prints them. `query` and `plan` state what agreeing means.
`store` has the files.

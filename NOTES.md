# Notes

## Open questions about the spec
None.

## Rules that must always hold
1. If my query succeeds as written, it succeeds when optimized, with the same rows in the same order
   and the same digits.
2. A formula that might fail is never worked out on a row that my guard would exclude.
3. When the plan calls a step safe, no stored row that passes the guards it names can make it fail,
   whichever version of skid stored the row.
4. A column's stored bounds cover every one of its rows, since they're widened in the same commit.
5. A command's changes are saved completely or not at all, whatever crashes and whoever else is
   running, and once it has succeeded they stay saved.
6. I never get a wrong number in place of an error: nothing wraps, a number that I type or load into
   a NUMBER column is kept exactly or refused, and a damaged file is reported.
7. A text that passes `IS NUMBER` always converts, to the nearest number that skid can hold, and a
   text that converts always passes.
8. Each row that passes `WHERE` is in exactly one group, and a summary is the exact answer for its
   group's values, rounded at most once, in whatever order the rows were added.
9. Rules 1 to 3 hold for groups too, with `HAVING` as a guard.
10. If a query succeeds without a `LIMIT`, then with `LIMIT n` it gives the first n of those rows, or
    all of them if there are fewer.
11. Unless a query sorts or has groups, I don't wait for the pairs of rows that come after the last
    row I asked for.
12. skid never removes or changes a file of mine, short of the limit that README.md gives, and never
    takes its contents for a table's rows.

## Other rules
- A number has up to 14 digits before its point and 12 after it. Sums and differences are exact. A
  product, a quotient or a square root that needs more places is rounded once, with halves going
  away from zero. A result with more than 14 whole digits is an overflow. The planner never regroups
  arithmetic, so each step is rounded alike with and without it.
- A query that fails as written may succeed when optimized. In `WHERE d / t > 5 AND t > 0`, the
  planner can run `t > 0` first. The answer then has just the rows that pass every condition.
  `--as-written` shows the failure.
- An `=` between two tables' NUMBER columns gives each the other's range, whether that comes from a
  guard or from the stored bounds. If that lets part of an `ON` or a `WHERE` run before the rows are
  paired, the plan has a `keep` step for the range, and names that as the guard. It doesn't move a
  selected value ahead of the join, where it would be worked out for rows that match nothing.
- "As written" means from left to right, stopping early. Each `ON` runs at its join, then `WHERE`,
  and then the selected values. `AND` stops at the first part that isn't true, `OR` at the first
  that is, and `CASE` and `COALESCE` only work out the branch that they take. So a guard that meets
  a NULL excludes that row too. `NOT (a AND b)` is read as `NOT a OR NOT b`, so there a NULL in `a`
  doesn't keep `b` from running.
- Tables are joined in the order that they're written. Without `ORDER BY`, and among ties, rows come
  in the order that they were added, by the first table and then by each later one.
- `ORDER BY` puts NULL last in either direction. A lone name means a heading if there is one, and a
  lone number means a position. A heading that two different values have is refused. Text is
  compared by its bytes.
- A key of `GROUP BY` is read as a sort key is. Either is refused if it's only a text in single
  quotes, in parentheses or not. Any other formula may have a text in it.
- Rows with equal keys form a group, and there NULL equals NULL. Groups come in the order of their
  first rows, and `ORDER BY` and `LIMIT` apply to the groups.
- With a summary or `HAVING` but no `GROUP BY`, there's exactly one group, even if it has no rows.
  With `GROUP BY`, no rows give no groups.
- `COUNT(*)` counts a group's rows, and the other summaries skip NULLs. With no values, a count is 0
  and the rest are NULL. `STDDEV` of one value is NULL too. `MIN` and `MAX` compare as sorting does.
- `SUM` is exact, and `AVG` is the exact total over the count. `STDDEV` is the sample standard
  deviation, with n - 1, from the exact mean. Those two are rounded once, as a quotient is. `SUM`
  and `STDDEV` overflow only if their result is too large, and `AVG` never does.
- As written, the keys run on each row that passes `WHERE`, then `HAVING` on each group, and then
  the selected values and sort keys if the group passes. A summary, with the formula inside it, is
  only worked out for a group when that order reaches it.
- A failure inside a summary or a key names the formula and its row. Any other failure in a group
  names the formula and the group's keys. Each group is finished before the next, so if several
  would fail, the first is named.
- In a query with groups, a column in the selected values, `HAVING` or `ORDER BY` is refused unless
  it's inside a summary or a whole key. `*` means every column. A name in `HAVING` is a column, and
  never a heading.
- A summary is refused inside another, in a key, in `ON` or `WHERE`, and outside a `SELECT`. So are
  `SUM`, `AVG` and `STDDEV` of text. A summary's name is still free for a column.
- The plan judges each risky step inside a summary or on its result, and the overflow of `SUM` and
  `STDDEV`. It supposes that a group may have every joined row.
- A query with `LIMIT n` and no `ORDER BY`, `GROUP BY`, `HAVING` or summary stops when it has the nth
  row's selected values, with or without `--as-written`. Rows that `ON` or `WHERE` drops don't count.
  Its plan ends with `stop after 5 rows`, and its other steps are those of the query with no `LIMIT`.
- Such a query reports the first failure that it meets before then, in the order of its rows. A
  formula that would only fail later isn't an error, even if it only uses a joined table's columns.
  The plan still marks it `MAY`.
- With `LIMIT 0`, such a query gives just the headings, and works out no formula. It still refuses
  mistakes in names and types, and reads its tables whole, so a damaged file is reported.
- With sorting or groups, `LIMIT` applies last, so it doesn't guard a formula, even if it's 0.
- Arithmetic on NULL gives NULL, so `NULL / 0` isn't an error. `NULL IS NUMBER` is false.
- Text reads as a number if it's digits with an optional sign, point and exponent, and any spaces
  around them. An exponent is `e` or `E`, an optional sign and digits, and may be of any size. So
  `1.e2` and `.5e+1` are numbers, and `1,000`, `1e`, `1e1.5`, `NaN` and `inf` aren't.
- `CAST` rounds a text's exact value once, as a product is rounded, so `'4e-13'` gives 0. If the
  result has more than 14 whole digits, the conversion fails. The text itself stays as it was.
- A number that's typed, or loaded into a NUMBER column, may have an exponent too, but is never
  rounded. So `10e-13` is kept, and `4e-13` is refused.
- Numbers and text don't mix without `CAST`, and a condition isn't a value.
- Numbers print without zeros at the end of the fraction.
- Names ignore ASCII case, even in double quotes, which allow any other characters. `--` starts a
  comment, which ends at the next LF or CR.
- A formula may be nested 500 deep, where each operator in a chain and each `WHEN` is a level, and
  the subject of a `BETWEEN` counts double. A deeper one is refused.
- In CSV, an empty cell is NULL, and `""` is an empty text. A blank cell in a NUMBER column is NULL.
  If the table has one column, each blank line after the header is a NULL, even at the end of the
  file. Other blank lines are skipped.
- `UPDATE` and `DELETE` aren't optimized. If they change any row, they rewrite the table, and its
  bounds shrink to fit what's left.
- A table that was saved before skid read exponents gives the same answers, bounds and plans as a
  new one. Reading it changes no file, and `DROP TABLE` and statements on other tables don't read
  it.
- A script prints nothing unless all of it succeeds. After exit code 3, its changes are either all
  saved or all lost, so look before you run it again.
- A command that writes waits for all others on that database. Those that only read run together.
- A command stays with the folder that it opened, even if that's renamed or a link to it is changed.
  The folder may be reached through a link, but the files in it can't be links.

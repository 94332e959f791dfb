# Notes

## Open questions about the spec
None.

## Rules that must always hold
1. If my query succeeds as written, with or without groups, it succeeds when optimized, with the
   same rows in the same order and the same digits.
2. A formula that might fail is never worked out on a row or a group that my guard would exclude.
   `HAVING` is a guard too.
3. When the plan calls a step safe, no stored row or group of them that passes the guards it names
   can make it fail, whichever version of skid stored the rows.
4. A column's stored bounds cover every one of its rows, since they're widened in the same commit.
5. A command's changes are saved completely or not at all, whatever crashes and whoever else is
   running, and once it has succeeded they stay saved.
6. I never get a wrong number in place of an error. Nothing wraps, a number that I type or load into
   a NUMBER column is kept exactly or refused, and a damaged file is reported.
7. A text that passes `IS NUMBER` always converts, to the nearest number that skid can hold, and a
   text that converts always passes.
8. Each row that passes `WHERE` is in exactly one group, and a summary is the exact answer for its
   group's values, rounded at most once, in whatever order the rows were added.
9. If a query succeeds without a `LIMIT`, then with `LIMIT n` it gives the first n of those rows, or
   all of them if there are fewer. Unless it sorts or has groups, I don't wait for the pairs of rows
   that come after those.
10. skid never removes or changes a file of mine, short of the limit that README.md gives, and never
    takes its contents for a table's rows.

## Other rules
### The order of work
- "As written" means from left to right, stopping early. Each `ON` runs at its join, then `WHERE`,
  and then the selected values. `AND` stops at the first part that isn't true, `OR` at the first
  that is, and `CASE` and `COALESCE` only work out the branch that they take. So a guard that meets
  a NULL excludes that row too. `NOT (a AND b)` is read as `NOT a OR NOT b`.
- With groups, the keys run on each row that passes `WHERE`. Then each group is finished before the
  next: first `HAVING`, and then the selected values and sort keys if it passes.
- Tables are joined in the order that they're written. Without `ORDER BY`, and among ties, rows come
  in the order that they were added, by the first table and then by each later one.
- An `=` between two tables' NUMBER columns gives each the other's range, whether that comes from a
  guard or from the stored bounds. The plan only adds a guard for that range if it lets part of an
  `ON` or a `WHERE` run before the rows are paired. That guard moves no selected value ahead of the
  join.
- With `LIMIT 0`, a query that can stop gives just the headings, and works out no formula.
- `UPDATE` and `DELETE` aren't optimized. If they change any row, they rewrite the table, and its
  bounds shrink to fit what's left.

### Failures
- A failure inside a summary or a key names the formula and its row. Any other failure in a group
  names the formula and the group's keys. If several groups would fail, the first is named.
- A query that can stop at its `LIMIT` names the first failure in the order of its rows. Any other
  query may name one from a later row of a joined table, if that formula uses no other table.
- A script prints nothing unless all of it succeeds. After exit code 3, its changes are either all
  saved or all lost, so look before you run it again.

### Sorting and groups
- `ORDER BY` puts NULL last in either direction. Text is compared by its bytes, there and in `MIN`
  and `MAX`.
- In a key of `ORDER BY` or `GROUP BY`, a heading wins over a column of the same name. A heading
  that two different values have is refused, and so is a lone text, even in parentheses. A name in
  `HAVING` is a column, and never a heading.
- In a group's keys, NULL equals NULL. With `GROUP BY`, no rows give no groups. `ORDER BY` and
  `LIMIT` apply to the groups, and `*` still means every column.
- With no values, a count is 0 and the other summaries are NULL. So is `STDDEV` of one value.
- A summary is refused inside another, and so are `SUM`, `AVG` and `STDDEV` of text.

### Values and names
- Arithmetic on NULL gives NULL, so `NULL / 0` isn't an error. `NULL IS NUMBER` is false.
- Text reads as a number if it's digits with an optional sign, point and exponent, and any spaces
  around them. So `1.e2` and `.5E+1` are numbers, and `1,000`, `1e`, `1e1.5`, `NaN` and `inf` aren't.
- Numbers and text don't mix without `CAST`, and a condition isn't a value.
- Numbers print without zeros at the end of the fraction.
- Names ignore ASCII case and print in lower case, even in double quotes, which allow any other
  characters. `--` starts a comment, which ends at the next LF or CR.
- A formula may be nested 500 deep, where each operator in a chain and each `WHEN` is a level, and
  the subject of a `BETWEEN` counts double. A deeper one is refused.

### Files
- In CSV, an empty cell is NULL, and `""` is an empty text. A blank cell in a NUMBER column is NULL.
  If the table has one column, each blank line after the header is a NULL, even at the end of the
  file. Other blank lines are skipped.
- Reading a table from before skid read exponents changes no file, and `DROP TABLE` doesn't read it.
- A command that writes waits for all others on that database. Those that only read run together.
- A command stays with the folder that it opened, even if that's renamed or a link to it is changed.
  The folder may be reached through a link, but the files in it can't be links.

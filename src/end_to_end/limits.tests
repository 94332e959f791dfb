// LIMIT.
import server/scenarios
import ../main { expect_answers, plan_has, printed, sql, with_tables }

// The fourth row is the bad one. Its label doesn't convert, and there 6 / (3 - n) divides by zero.
const digits = """
  create table digits (n number, label text);
  insert into digits values
    (0, '0'), (1, '1'), (2, '2'), (3, 'three'), (4, '4'), (5, '5'), (6, '6'), (7, '7'), (8, '8'),
    (9, '9')
  """

const pairs = "digits a join digits b"

test "a query stops at its LIMIT, and a formula that would only fail later isn't an error"
    with scenarios {
  expect_answers(digits, [
    ("SELECT n, 6 / (3 - n) AS x FROM digits LIMIT 3", "n,x 0,2 1,3 2,6 "),
    ("SELECT n FROM digits WHERE CAST(label AS NUMBER) <> 1 LIMIT 2", "n 0 2 "),
    (
      "SELECT n, 6 / (3 - n) AS x FROM digits WHERE 3 - n <> 0 AND ABS(6 / (3 - n)) > 5 LIMIT 9",
      "n,x 2,6 4,-6 ",
    ),
    ("SELECT a.n, b.n FROM {pairs} ON b.n = a.n + 1 WHERE a.n > 1 LIMIT 1", "a.n,b.n 2,3 "),
    ("select a.n, b.n from {pairs} on b.n < 2 / (3 - a.n) limit 4", "a.n,b.n 0,0 1,0 2,0 2,1 "),
    ("select 7 limit 1", "7 7 "),
  ])
}

test "a joined table's own formulas don't fail past the LIMIT either" with scenarios {
  expect_answers(digits, [
    ("select a.n, b.n from {pairs} on 6 / (3 - b.n) <> 3 limit 2", "a.n,b.n 0,0 0,2 "),
    (
      "select a.n, b.n from digits a, digits b where cast(b.label as number) >= 0 limit 3",
      "a.n,b.n 0,0 0,1 0,2 ",
    ),
    (
      "select a.n, b.n from {pairs} on 6 / (3 - b.n) <> 3 and b.n = a.n + 2 limit 1",
      "a.n,b.n 0,2 ",
    ),
  ])
}

test "the rows that follow the first are looked up in an index of the whole table" with scenarios {
  expect_answers(digits, [
    ("select a.n, b.n from {pairs} on abs(b.n - 5) + 1 = a.n limit 4", "a.n,b.n 1,5 2,4 2,6 3,3 "),
    ("select a.n, b.n from {pairs} on b.n > 7 limit 5", "a.n,b.n 0,8 0,9 1,8 1,9 2,8 "),
    ("select a.n, b.n from {pairs} on b.n = nullif(a.n, 0) + 7 limit 9", "a.n,b.n 1,8 2,9 "),
  ])
}

test "LIMIT 0 gives just the headings, and works out no formula" with scenarios {
  expect_answers(digits, [
    ("SELECT n, 1 / 0 AS never FROM digits LIMIT 0", "n,never "),
    ("select n from digits where 1 / 0 > 0 limit 0", "n "),
    ("select 1 / 0 as never where 1 / 0 > 0 limit 0", "never "),
  ])
}

test "a query doesn't try the trillion rows after its LIMIT" with scenarios {
  expect_answers(digits, [
    (
      """
        SELECT k.n AS x, l.n AS y, m.n AS z
        FROM digits a, digits b, digits c, digits e, digits f, digits g, digits h, digits i,
          digits j, digits k, digits l, digits m
        WHERE a.n + b.n + c.n + e.n + f.n + g.n + h.n + i.n + j.n + k.n + l.n + m.n = 2 LIMIT 4
        """,
      "x,y,z 0,0,2 0,1,1 0,2,0 1,0,1 ",
    ),
  ])
}

// Each query's last word is its limit.
fn expect_limit_hides_nothing(cases: [(Str, Str)]) {
  flags = each("", "--as-written")
  with_tables(digits, () => {
    for (query, reason) in cases {
      refused = sql(query, flags)
      expect refused.exit_code == 1 and refused.stderr.contains(reason)
      expect refused == sql(query.cut_last(' ').0.trim_suffix("LIMIT"), flags)
    }
  })
}

test "a mistake, or a failure before the last row, is reported as with no LIMIT" with scenarios {
  expect_limit_hides_nothing([
    ("SELECT n FROM digits WHERE CAST(label AS NUMBER) <> 1 LIMIT 3", "three"),
    ("SELECT 6 / (3 - n) FROM digits LIMIT 4", "zero"),
    ("SELECT n FROM digits WHERE 6 / (3 - n) > 99 LIMIT 1", "zero"),
    ("SELECT a.n FROM {pairs} ON 6 / (3 - b.n) <> 3 LIMIT 3", "zero"),
    ("SELECT a.n FROM {pairs} ON 6 / (3 - b.n) <> 3 AND b.n + 1 = a.n LIMIT 1", "zero"),
    ("SELECT speed FROM digits LIMIT 0", "speed"),
    ("SELECT label + 1 FROM digits LIMIT 0", "text"),
  ])
}

test "a query with sorting or groups takes its LIMIT from all of its rows" with scenarios {
  expect_answers(digits, [
    ("SELECT n FROM digits ORDER BY ABS(n - 5) DESC LIMIT 3", "n 0 1 9 "),
    ("SELECT COUNT(*) AS count, MAX(n) AS last FROM digits LIMIT 1", "count,last 10,9 "),
    (
      "SELECT ABS(n - 5) AS band, COUNT(*) AS count FROM digits GROUP BY band LIMIT 2",
      "band,count 5,1 4,2 ",
    ),
  ])
}

test "a query with sorting or groups fails on a row after its LIMIT" with scenarios {
  expect_limit_hides_nothing([
    ("SELECT n, 6 / (3 - n) AS x FROM digits ORDER BY n LIMIT 1", "zero"),
    ("SELECT 6 / (3 - n) FROM digits ORDER BY n LIMIT 0", "zero"),
    ("SELECT 6 / (3 - n) FROM digits GROUP BY 1 LIMIT 1", "zero"),
    ("SELECT 1 FROM digits WHERE 6 / (3 - n) > 0 HAVING 1 = 1 LIMIT 1", "zero"),
    ("SELECT MAX(6 / (3 - n)) FROM digits LIMIT 0", "zero"),
  ])
}

test "a plan's last line says whether it stops at the LIMIT" with scenarios {
  with_tables(digits, () => {
    expect sql("""
      EXPLAIN SELECT n FROM digits WHERE n > 0 LIMIT 5;
      EXPLAIN SELECT n FROM digits LIMIT 1;
      EXPLAIN SELECT n FROM digits ORDER BY n LIMIT 5
      """)
      == printed("""
        plan:
          1. read digits
          2. keep n > 0
          3. output n
          4. stop after 5 rows
        plan:
          1. read digits
          2. output n
          3. stop after 1 row
        plan:
          1. read digits
          2. output n
          3. sort by n
          4. limit to 5 rows
        """)
    expect plan_has("select count(*) from digits limit 1", "4. limit to 1 row")
  })
}

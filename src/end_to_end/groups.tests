// Groups and summaries: their answers, what's refused, and then their guards.
import server/scenarios
import ../main {
  csv_of, expect_answers, plan_has, printed, refusal, runs_and_cars, sql, with_tables,
}

// With three more runs, the truck's aren't all together, and the bus's take no time at all.
const runs = """
  {runs_and_cars};
  INSERT INTO runs VALUES
    (6, 'truck', 10, 3, '9.5'), (7, 'bus', 5, 0, NULL), (8, 'bike', 8, 0.5, '1.6e1');
  """

// The friction of some road surfaces.
const tests = """
  CREATE TABLE tests (surface TEXT, f NUMBER);
  INSERT INTO tests VALUES
    ('wet', 0.52), ('dry', 0.71), (NULL, 0.3), ('dry', 0.74), ('ice', NULL), ('wet', 0.47),
    ('dry', NULL), ('dry', 0.78), (NULL, 0.3), ('gravel', 0.6);
  """

// Groups whose summaries are at the edge of what a number can hold.
const edge = """
  CREATE TABLE edge (k NUMBER, x NUMBER);
  INSERT INTO edge VALUES
    (1, 9e13), (1, 9e13), (1, -9e13), (2, 9e13), (2, 8e13), (3, -1e-12), (3, 0),
    (4, 50000000000000.000000000001), (4, 50000000000000.000000000003),
    (4, 50000000000000.000000000005);
  """

const blank = "CREATE TABLE blank (n NUMBER, sum NUMBER, word TEXT);"

test "a summary without GROUP BY has exactly one group" with scenarios {
  expect_answers(runs + tests + edge + blank, [
    (
      "SELECT COUNT(*) AS n, SUM(f) AS total, MAX(surface) AS last FROM tests WHERE f > 1",
      "n,total,last 0,, ",
    ),
    ("SELECT SUM(x) AS total FROM edge WHERE k = 1", "total 90000000000000 "),
    (
      "select count(*), avg(dist / dt) from runs where dt > 0",
      "COUNT(*),AVG(dist / dt) 4,13.333333333333 ",
    ),
    ("select count(sum) + 1 as count, sum(sum) from blank order by count", "count,SUM(sum) 1, "),
    ("select 7 from tests order by min(f)", "7 7 "),
    (
      "select count(*), count(null), min(null), sum(2)",
      "COUNT(*),COUNT(NULL),MIN(NULL),SUM(2) 1,0,,2 ",
    ),
    ("select count(*) from tests limit 0", "COUNT(*) "),
  ])
}

test "each surface's runs are summarized" with scenarios {
  expect_answers(runs + tests + edge + blank, [
    (
      """
        SELECT surface, COUNT(*) AS runs, COUNT(f) AS n, SUM(f) AS total, AVG(f) AS mean,
          STDDEV(f) AS sd, MIN(f) AS min, MAX(f) AS max
        FROM tests GROUP BY surface
        """,
      "surface,runs,n,total,mean,sd,min,max wet,2,2,0.99,0.495,0.035355339059,0.47,0.52 "
        + "dry,4,3,2.23,0.743333333333,0.035118845843,0.71,0.78 ,2,2,0.6,0.3,0,0.3,0.3 "
        + "ice,1,0,,,,, gravel,1,1,0.6,0.6,,0.6,0.6 ",
    ),
    (
      """
        SELECT surface, ROUND(STDDEV(f) / SQRT(COUNT(f)), 4) AS se FROM tests
        GROUP BY 1 HAVING COUNT(f) > 1 ORDER BY AVG(f) DESC LIMIT 2
        """,
      "surface,se dry,0.0203 wet,0.025 ",
    ),
    ("SELECT surface, COUNT(*) AS n FROM tests WHERE f > 1 GROUP BY surface", "surface,n "),
    ("SELECT COUNT(*) AS n FROM tests HAVING MIN(f) > 1", "n "),
    ("select 7 from blank having 1 = 1", "7 7 "),
    (
      """
        SELECT a.car AS car, COUNT(*) AS pairs, MAX(CAST(b.radar AS NUMBER)) AS peak
        FROM runs a JOIN runs b ON b.car = a.car WHERE b.radar IS NUMBER GROUP BY a.car
        """,
      "car,pairs,peak sedan,2,20.1 truck,6,14 van,1,18 bike,1,16 ",
    ),
    (
      "SELECT k, AVG(x) AS mean, STDDEV(x) AS sd FROM edge GROUP BY k HAVING k > 1",
      "k,mean,sd 2,85000000000000,7071067811865.475244008444 3,-0.000000000001,0.000000000001 "
        + "4,50000000000000.000000000003,0.000000000002 ",
    ),
  ])
}

test "each channel's summaries can be rounded" with scenarios {
  values = ["MIN", "MAX", "AVG", "STDDEV"].map(function => {
    "ROUND({function}(CASE WHEN hz IS NUMBER THEN CAST(hz AS NUMBER) END), 2)"
  })

  channel = """
    create table m (n number, hz text);
    insert into m values
      (10, '100'), (10, 'n/a'), (10, '0'), (20, '200'), (10, '100'), (null, '100'), (10, null)
    """

  with_tables(channel, () => {
    expect csv_of("SELECT n, {values.join(", ")} FROM m GROUP BY n").lines()[1..]
      == ["10,0,100,66.67,57.74", "20,200,200,200,", ",100,100,100,"]
  })
}

test "a key is a heading, a position or a formula, and may be used whole" with scenarios {
  expect_answers(runs + tests + edge, [
    (
      """
        SELECT ROUND(f, 1) AS f, COUNT(*) AS n, MIN(surface) AS first FROM tests
        GROUP BY f ORDER BY n DESC, f
        """,
      "f,n,first 0.3,2, 0.5,2,wet 0.7,2,dry ,2,dry 0.6,1,gravel 0.8,1,dry ",
    ),
    ("select round(dt) + 1 from runs s group by round(s.dt)", "\"ROUND(dt, 0) + 1\" 3 1 4  0 2 "),
    ("select (id + 1) * 2 from runs group by id + 1 limit 1", "(id + 1) * 2 4 "),
    ("select * from edge where k = 1 group by 2, k", "k,x 1,90000000000000 1,-90000000000000 "),
    ("select count(*) from edge group by null, coalesce('k')", "COUNT(*) 10 "),
    ("select count(*) from edge where 'k' is number", "COUNT(*) 0 "),
  ])
}

fn expect_refusals(tables: Str, cases: [(Str, Str)]) {
  with_tables(tables, () => {
    for (query, message) in cases {
      expect sql(query) == refusal("line 1, {message}")
      if query.starts_with("select") {
        expect sql("explain\n{query}") == refusal("line 2, {message}")
      }
    }
  })
}

const ungrouped = "has to be inside a summary, or inside a whole key of GROUP BY"
const misplaced = "is a summary, so it can't be in ON, WHERE or a key, or outside a SELECT"

test "a summary is refused where it has no meaning, even on an empty table" with scenarios {
  of_text = "takes numbers, but this is text. To convert it, use CAST(… AS NUMBER)"
  expect_refusals(edge + blank, [
    ("select max(n), 1 + n from blank", "column 16: n {ungrouped}"),
    ("select *, count(*) from blank", "column 1: n {ungrouped}"),
    ("select count(*) from blank order by word", "column 37: word {ungrouped}"),
    ("select *, count(*)", "column 1: SELECT * needs a FROM"),
    ("select max(1 + min(n)) from blank", "column 12: MIN is a summary, so it can't be inside MAX"),
    ("select sum(n) from blank where sum(n) > 0", "column 32: SUM {misplaced}"),
    ("select 1 from blank join edge on count(*) > 0", "column 34: COUNT {misplaced}"),
    ("update blank set n = max(n)", "column 22: MAX {misplaced}"),
    ("delete from blank where n < avg(n)", "column 29: AVG {misplaced}"),
    ("insert into edge values (count(*), 1)", "column 26: COUNT {misplaced}"),
    ("select sum(word) from blank", "column 12: SUM {of_text}"),
    ("select avg('1') from blank", "column 12: AVG {of_text}"),
    ("select stddev(word) from blank", "column 15: STDDEV {of_text}"),
    (
      "select min(word) + 1 from blank",
      "column 8: expected a number, but this is text. To convert it, use CAST(… AS NUMBER)",
    ),
  ])
}

test "a column outside the keys is refused, and so is a key that can't group" with scenarios {
  expect_refusals(runs + blank, [
    ("SELECT car, radar, MAX(dist) AS far FROM runs GROUP BY car", "column 13: radar {ungrouped}"),
    ("select round(n), n from blank group by round(n)", "column 18: n {ungrouped}"),
    ("select * from blank group by n, sum", "column 1: word {ungrouped}"),
    ("select 1 from blank group by n having n > sum", "column 39: sum {ungrouped}"),
    ("select 1 from blank group by n order by word", "column 41: word {ungrouped}"),
    ("select n from blank having 1 = 1", "column 8: n {ungrouped}"),
    ("select count(*) as c from blank having c > 1", "column 40: there's no column c"),
    ("select 1 from blank group by max(n)", "column 30: MAX {misplaced}"),
    ("select 1 + max(n) from blank group by 1", "column 39: MAX(n) {misplaced}"),
    ("select max(n) as n from blank group by n", "column 40: MAX(n) {misplaced}"),
    (
      "select 1 from blank group by 2 order by 1 + 1",
      "column 30: no selected value has this position",
    ),
    (
      "select n, sum as n from blank group by n",
      "column 40: more than one selected value is called n",
    ),
    (
      "select 1 from blank group by n, ('word')",
      "column 34: a text in single quotes groups nothing. A name takes double quotes or none",
    ),
  ])
}

test "HAVING and CASE guard a summary and the formula inside it" with scenarios {
  expect_answers(runs, [
    (
      "SELECT car, AVG(dist / dt) AS speed FROM runs GROUP BY car HAVING MIN(dt) > 0",
      "car,speed truck,8.666666666667 bike,16 ",
    ),
    (
      "SELECT car, CASE WHEN MIN(dt) > 0 THEN MAX(dist / dt) END AS peak FROM runs GROUP BY car",
      "car,peak sedan, truck,14 van, bus, bike,16 ",
    ),
    (
      "SELECT car, SUM(dist) / SUM(dt) AS speed FROM runs GROUP BY car HAVING SUM(dt) > 0",
      "car,speed sedan,28 truck,10.16 bike,16 ",
    ),
    (
      "SELECT car FROM runs GROUP BY car HAVING car <> 'sedan' AND car <> 'bus' AND AVG(dist / dt) > 12",
      "car bike ",
    ),
    (
      "select car from runs group by car having min(dt) > 0 order by -max(1 / dt)",
      "car bike truck ",
    ),
  ])
}

test "the plan shows the grouping, and judges the keys, the summaries and their results"
    with scenarios {
  with_tables(runs, () => {
    // The stored bounds then say that dt >= 0, so the plan has no need to name that guard.
    expect sql("delete from runs where dt < 0 or dt is null") == printed("deleted 2 rows")
    expect sql("""
      explain select round(dist / dt), avg(dist / dt), sum(dist) / sum(dt) from runs
      where dt >= 0 and dt <> 0 and dist / dt > 1 group by 1
      having count(*) < 9 and sum(dist) > 10 order by sum(dt) desc limit 2
      """)
      == printed("""
        plan:
          1. read runs
          2. keep dt >= 0
          3. keep dt <> 0
          4. compute #1 = dist / dt
               dist / dt can't divide by zero, as dt is 0.01 to 3.25 in steps of 0.01. Guard: dt <> 0
               dist / dt can't overflow, as it's within 1.538461538462 to 4550
          5. keep #1 > 1
          6. group by ROUND(#1, 0)
               ROUND(#1, 0) can't overflow, as it's within 2 to 4550
          7. keep groups with COUNT(*) < 9
          8. keep groups with SUM(dist) > 10
               SUM(dist) can't overflow, as it's within 5 to 273
          9. output ROUND(dist / dt, 0), AVG(dist / dt), SUM(dist) / SUM(dt), SUM(dt)
               dist / dt can't divide by zero, as dt is 0.01 to 3.25 in steps of 0.01. Guard: dt <> 0
               dist / dt can't overflow, as it's within 1.538461538462 to 4550
               SUM(dist) can't overflow, as it's within 5 to 273
               SUM(dt) can't overflow, as it's within 0 to 19.5
               SUM(dist) / SUM(dt) can't divide by zero, as SUM(dt) is 0.01 to 19.5 in steps of 0.01, or NULL. Guard: dt <> 0
               SUM(dist) / SUM(dt) can't overflow, as it's within 0.25641025641 to 27300
         10. sort by SUM(dt) DESC
         11. limit to 2 rows
        """)
  })
}

test "the everyday guards on groups leave no MAY, and are named" with scenarios {
  (query, guard) = each(
    ("select avg(dist / dt) from runs where dt > 0 KEYS", "dt > 0"),
    ("select sum(dist) / sum(dt) from runs KEYS having sum(dt) > 0", "SUM(dt) > 0"),
    ("select stddev(dt) / sqrt(count(dt)) from runs KEYS having count(dt) > 1", "COUNT(dt) > 1"),
    ("select case when count(dt) > 0 then 1 / count(dt) end from runs KEYS", "COUNT(dt) > 0"),
    ("select 1 / (max(dt) - min(dt)) from runs KEYS having max(dt) > min(dt)", "MAX(dt) > MIN(dt)"),
    ("select sum(x) from edge where x between 0 and 9 having 1 = 1", "x >= 0 AND x <= 9"),
    ("select 1 / dt from runs where dt > 0 group by dt", "dt > 0"),
    (
      "select 1 / sum(x) from edge where x between 0 and 9 having count(*) > 1 and sum(x) > 1",
      "x >= 0 AND x <= 9",
    ),
  )

  with_tables(runs + edge, () => {
    text = "explain {query.replace("KEYS", each("", "group by car"))}"
    shown = sql(text, each("", "--as-written")).stdout
    expect shown.contains(". Guard: {guard}\n") and not shown.contains("MAY")
  })
}

test "a step on groups that might fail is marked, with just the guards that it's behind"
    with scenarios {
  (query, line) = each(
    ("select sum(x) from edge where k < 3", "SUM(x) MAY overflow. It stays behind k < 3"),
    (
      "select stddev(x) from edge where k < 3 group by k having k > 1",
      "STDDEV(x) MAY overflow. It stays behind k < 3 AND k > 1",
    ),
    (
      "select avg(dist / dt) from runs group by car having sum(dt) > 0",
      "dist / dt MAY divide by zero. It stays behind SUM(dt) > 0",
    ),
    (
      "select 1 / avg(dt - 1) from runs where dt - 1 <> 0 group by car",
      "1 / AVG(dt - 1) MAY divide by zero. It stays behind dt - 1 <> 0",
    ),
    (
      "select 1 / count(*) from edge where k > 9",
      "1 / COUNT(*) MAY divide by zero. Nothing guards it",
    ),
    ("select 1 / 0, count(*) from edge where 0 > 1", "1 / 0 MAY divide by zero. Nothing guards it"),
    // Each table alone has too few rows for this to overflow.
    (
      "select sum(f * 1e13) from tests, runs",
      "SUM(f * 10000000000000) MAY overflow. Nothing guards it",
    ),
  )

  with_tables(runs + tests + edge, () => { expect plan_has(query, line) })
}

test "a SUM is judged by the rows that the table has now, even unsaved ones" with scenarios {
  with_tables(blank, () => {
    add = "insert into blank values (5e13, 0, ''); explain select sum(n) from blank"
    expect not sql(add).stdout.contains("MAY")
    expect sql(add).stdout.contains("SUM(n) MAY overflow")
  })
}

// Statements that change a table, and the bounds that they leave.
import server/scenarios
import ../main { csv_of, plan_has, printed, refusal, sql, with_runs }

test "DESCRIBE shows the stored bounds, which an insert widens" with scenarios {
  with_runs(() => {
    expect sql("describe runs") == printed("""
      runs:  5 rows
        id     NUMBER  1 to 5 in steps of 1
        car    TEXT    text that isn't a number
        dist   NUMBER  8 to 45.5 in steps of 0.1
        dt     NUMBER  -0.5 to 3.25 in steps of 0.01, or NULL
        radar  TEXT    text that reads as 14 to 20.1 in steps of 0.1, or text that isn't a number, or NULL
      """)
    expect sql("insert into cars values (null, 1 / 8); drop table runs")
      == printed("inserted 1 row\ndropped runs")
    expect sql("describe") == printed("""
      cars:  3 rows
        name  TEXT    text that isn't a number, or NULL
        mass  NUMBER  0.125 to 9000 in steps of 0.001
      """)
  })
}

test "UPDATE reads each row as it was, and widens the bounds" with scenarios {
  with_runs(() => {
    expect sql("update runs set dist = dt, dt = dist where id < 3") == printed("updated 2 rows")
    expect csv_of("select dist, dt from runs limit 3") == "dist,dt\n1.5,30\n0,12\n45.5,3.25\n"
    expect plan_has("select 1 / dist from runs", "1 / dist MAY divide by zero. Nothing guards it")
  })
}

test "DELETE keeps the rows that don't pass, and narrows the bounds" with scenarios {
  with_runs(() => {
    expect sql("delete from runs where dt <= 0") == printed("deleted 2 rows")
    expect csv_of("select id from runs") == "id\n1\n3\n4\n"
    expect sql("describe runs").stdout.contains("1.5 to 3.25 in steps of 0.01, or NULL")
    expect csv_of("insert into cars values ('bus', 1); delete from cars; select * from cars")
      == "name,mass\n"
  })
}

test "a comment that ends in a lone CR doesn't hide the WHERE on the next line" with scenarios {
  with_runs(() => {
    expect sql("delete from runs -- a false start\rwhere dt = 0\r") == printed("deleted 1 row")
  })
}

test "a script with a mistake changes nothing" with scenarios {
  (script, message) = each(
    ("insert into cars values ('a', 1 / 0)", "column 31: division by zero"),
    ("insert into cars values ('a')", "column 26: expected 2 values, but found 1"),
    ("insert into cars values (1, 1)", "column 26: expected text, but this is a number"),
    ("create table cars (a text)", "column 14: there's already a table cars"),
    ("create table t (a text, A text)", "column 25: there's already a column a"),
    ("create table t (a date)", "column 19: expected NUMBER or TEXT, but found date"),
    ("select *", "column 1: SELECT * needs a FROM"),
    ("select 1 from cars, cars", "column 21: cars is used twice. Give one an alias"),
    ("select 1 from cars left join runs on 1 = 1", "column 20: expected ;, but found LEFT"),
    ("select 1 from cars join runs on r.id = 1, runs r", "column 33: there's no column r.id"),
    ("select 1 order by 2", "column 19: no selected value has this position"),
    ("update cars set year = 1", "column 17: there's no column year"),
    ("update cars set mass = 1, mass = 2", "column 27: mass is set twice"),
    (
      "update cars set mass = 1 / (mass - 1400)",
      "column 8: division by zero, on the row with name = 'sedan', mass = 1400",
    ),
    ("drop table t", "column 12: there's no table t"),
    ("drop table cars runs", "column 17: expected ;, but found runs"),
  )

  with_runs(() => {
    before = sql("describe")
    expect sql("insert into cars values ('bus', 12000);\n{script}") == refusal("line 2, {message}")
    expect sql("describe") == before
  })
}

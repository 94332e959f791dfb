// Guards on rows, and what the plan says of them. Those on groups are in groups.tests.
import server/scenarios { CommandResult }
import ../main { csv_of, plan_has, printed, sql, with_runs, with_tables }

test "a guarded formula is shared, and the plan names its guard" with scenarios {
  with_runs(() => {
    expect sql("""
      select id, car, dist / dt as speed, mass * (dist / dt)
      from runs r join cars on name = r.car where dt > 0 and mass > 0
      order by speed desc limit 5
      """)
      == printed("""
        id  car    speed  mass * (dist / dt)
         1  sedan     20               28000
         3  truck     14              126000
        (2 rows)
        plan:
          1. read runs AS r
          2. keep dt > 0
          3. compute #1 = dist / dt
               dist / dt can't divide by zero, as dt is 0.01 to 3.25 in steps of 0.01. Guard: dt > 0
               dist / dt can't overflow, as it's within -4550 to 4550
          4. read cars
          5. keep mass > 0
          6. join by looking up car = name
          7. output id, car, #1, mass * #1
               mass * #1 can't overflow, as it's within -40950000 to 40950000
          8. sort by #1 DESC
          9. limit to 5 rows
        """)
    expect csv_of("select * from cars a, cars b where a.mass > b.mass")
      == "a.name,a.mass,b.name,b.mass\ntruck,9000,sedan,1400\n"
    expect sql("select 0.1 as n where 1 < 2", "--csv")
      == CommandResult { stdout: "n\n0.1\n", stderr: "plan:\n  1. keep 1 < 2\n  2. output 0.1\n" }
  })
}

test "the plan finds a guard in a branch, an OR or a join, and says when there's none"
    with scenarios {
  (query, line) = each(
    (
      "select case when dt <= 0 then 0 else 1 / dt end from runs where id > 1",
      "1 / dt can't divide by zero, as dt is 0.01 to 3.25 in steps of 0.01, or NULL. Guard: (dt <= 0) IS NOT TRUE",
    ),
    (
      "select id from runs where dt < 1 or sqrt(dt) > 1",
      "SQRT(dt) can't meet a negative number, as dt is 1 to 3.25 in steps of 0.01, or NULL. Guard: (dt < 1) IS NOT TRUE",
    ),
    (
      "select 1 / b.dt from runs a join runs b on a.id = b.dt",
      "1 / b.dt can't divide by zero, as b.dt is 1 to 3 in steps of 1. Guard: a.id = b.dt",
    ),
    (
      "select 1 / (b.dt - a.dt) from runs a, runs b where b.dt > a.dt",
      "1 / (b.dt - a.dt) can't divide by zero, as b.dt - a.dt is 0.01 to 3.75 in steps of 0.01. Guard: b.dt > a.dt",
    ),
    (
      "select cast(radar as number) from runs where radar is number",
      "CAST(radar AS NUMBER) can't fail to convert, as radar is text that reads as 14 to 20.1 in steps of 0.1. Guard: radar IS NUMBER",
    ),
    (
      "select cast(radar as number) from runs where radar <> 'n/a'",
      "CAST(radar AS NUMBER) MAY fail to convert. It stays behind radar <> 'n/a'",
    ),
    (
      "select coalesce(dt, 1 / coalesce(dt, 0)) from runs",
      "1 / COALESCE(dt, 0) MAY divide by zero. It stays behind dt IS NULL",
    ),
    (
      "select cast(radar as number) from runs join cars on name = car",
      "CAST(radar AS NUMBER) MAY fail to convert. It stays behind name = car",
    ),
    (
      "select 1 / dt from runs where (dt < 0 or dt > 1 or dt = 0.5) and dt >= 0",
      "1 / dt can't divide by zero, as dt is -0.5 to 3.25 in steps of 0.01 but not 0. Guard: (dt < 0 OR dt > 1 OR dt = 0.5)",
    ),
    (
      "select 1 / dt from runs where id > 1 and (id = 3 or id = 5)",
      "1 / dt MAY divide by zero. It stays behind id > 1 AND (id = 3 OR id = 5)",
    ),
    ("select dist / dt from runs", "dist / dt MAY divide by zero. Nothing guards it"),
    (
      "select 1 / dt from runs where id > 9 and dt > 9",
      "1 / dt can't divide by zero, as no row gives it a number. Guard: dt > 9",
    ),
  )

  with_runs(() => { expect plan_has(query, line) })
}

test "a new row that widens the bounds sends a formula back behind its guard" with scenarios {
  with_runs(() => {
    query = "select name from cars where 9000 / mass > 2 and sqrt(mass) > 1"
    expect plan_has(
      query,
      "9000 / mass can't divide by zero, as mass is 1400 to 9000 in steps of 1",
    )
    guarded = "select name from cars where sqrt(mass) > 1 and 9000 / mass > 2"
    expect plan_has(guarded, "2. keep 9000 / mass > 2")
    expect csv_of("insert into cars values ('ghost', 0); {guarded}") == "name\nsedan\n"
    expect plan_has(guarded, "3. keep 9000 / mass > 2") and csv_of(guarded) == "name\nsedan\n"
  })
}

test "a guard that's written too late may still run first" with scenarios {
  with_runs(() => {
    query = "select id from runs where dist / dt > 15 and dt > 0"
    expect csv_of(query) == "id\n1\n"
    expect sql(query, "--as-written").stderr.contains("division by zero in dist / dt > 15")
  })
}

test "a join's key guards a formula on the joined table" with scenarios {
  with_runs(() => {
    expect csv_of("""
      create table a (k number); insert into a values (1);
      create table b (k number, dt number); insert into b values (1, 2), (2, 0);
      select a.k from a join b on a.k = b.k where 1 / b.dt > 0
      """)
      == "a.k\n1\n"
  })
}

test "a guard on one side of an = is given to the other, and the plan names it" with scenarios {
  guard = each("a.hz > 0", "b.hz <> 0", "b.hz between 1 and 2000")
  rates = "create table s (n number, hz number); insert into s values (0, 0), (1, 1000), (2, 1000)"
  with_tables(rates, () => {
    query = "select a.n from s a join s b on {guard} and a.hz = b.hz and a.n / a.hz = b.n / b.hz"
    shown = sql(query).stdout
    other = if guard.starts_with("a") { "b" } else { "a" }
    expect shown.starts_with("a.n\n  1\n  2\n(2 rows)\n") and not shown.contains("MAY")
    expect shown.contains(". join by looking up a.hz = b.hz AND #1 = #2\n")
    expect shown.contains(". keep {other}.hz > 0\n") and shown.contains(". Guard: {other}.hz > 0\n")
  })
}

test "a formula on a text still waits for the = that guards it" with scenarios {
  rates = """
    create table m (id number, n number, hz text);
    insert into m values
      (1, 10, '100'), (2, 10, 'n/a'), (3, 10, '0'), (4, 20, '200'), (5, 10, '100'),
      (6, null, '100'), (7, 10, null)
    """

  with_tables(rates, () => {
    expect csv_of("""
      SELECT a.id AS a, b.id AS b FROM m a JOIN m b
      ON a.hz IS NUMBER AND CAST(a.hz AS NUMBER) <> 0 AND a.hz = b.hz
        AND a.n / CAST(a.hz AS NUMBER) = b.n / CAST(b.hz AS NUMBER)
      """)
      == "a,b\n1,1\n1,5\n4,4\n5,1\n5,5\n"
  })
}

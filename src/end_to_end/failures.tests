// What the message says when a formula fails.
import server/scenarios
import ../main { refusal, runs_and_cars, sql, with_runs, with_tables }

// The first row of runs that can make a formula fail.
const stalled = "id = 2, car = 'sedan', dist = 12, dt = 0, radar = 'n/a'"

test "a failure names the formula and the row" with scenarios {
  with_runs(() => {
    expect sql("select dist / dt from runs")
      == refusal("line 1, column 1: division by zero in dist / dt, on the row with {stalled}")
    expect sql("select id - 2, 1 / (id - 2) from runs")
      == refusal("line 1, column 1: division by zero in 1 / (id - 2), on the row with {stalled}")
    expect sql("select -dt, 1 / -(-dt) from runs")
      == refusal("line 1, column 1: division by zero in 1 / -(-dt), on the row with {stalled}")
    expect sql("select id from runs where cast(radar as number) > 0") == refusal(
      "line 1, column 1: failed conversion in CAST(radar AS NUMBER) > 0, on the row with {stalled}"
    )
  })
}

test "a failure names the formula, and its row or its group's keys" with scenarios {
  edge = """
    create table edge (k number, x number);
    insert into edge values (1, 9e13), (1, 9e13), (1, -9e13), (2, 9e13), (2, 8e13), (3, 0)
    """

  (query, message) = each(
    (
      "SELECT car, AVG(dist / dt) AS speed FROM runs GROUP BY car HAVING SUM(dt) > 0",
      "division by zero in AVG(dist / dt), on the row with {stalled}",
    ),
    (
      "select 1 from runs group by 1 / dt having 1 > 2",
      "division by zero in 1 / dt, on the row with {stalled}",
    ),
    (
      "SELECT k, SUM(x) AS total FROM edge WHERE k < 3 GROUP BY k",
      "overflow in SUM(x), in the group with k = 2",
    ),
    ("select stddev(x) from edge where k = 1 limit 0", "overflow in STDDEV(x)"),
    (
      "select 1 from runs group by -id, radar having -id is null or 1 / sum(dt) > 0",
      "division by zero in -id IS NULL OR 1 / SUM(dt) > 0, in the group with -id = -2, radar = 'n/a'",
    ),
  )

  with_tables("{runs_and_cars}; {edge}", () => {
    expect sql(query, each("", "--as-written")) == refusal("line 1, column 1: {message}")
  })
}

test "a failure in a summary names the whole of its group's first failing row" with scenarios {
  // The new run has the same dt as the stalled one, and the same radar as one that doesn't fail.
  more = """
    insert into runs values (6, 'bus', 5, 0, null);
    create table d (n number); insert into d values (0), (1), (2), (3), (4), (5), (6), (7)
    """

  pairs = "from d join runs on n < 2 * id"
  (query, row) = each(
    ("select sum(1 / dt) {pairs}", "n = 0, {stalled}"),
    (
      "select sum(1 / 0) {pairs} where n > 3",
      "n = 4, id = 3, car = 'truck', dist = 45.5, dt = 3.25, radar = ' 14 '",
    ),
    (
      "select sum(1 / dt) {pairs} group by radar, n + 1 having radar is null and n + 1 > 3",
      "n = 3, id = 6, car = 'bus', dist = 5, dt = 0, radar = NULL",
    ),
  )

  with_tables("{runs_and_cars}; {more}", () => {
    expect sql(query, each("", "--as-written")).stderr.ends_with(", on the row with {row}\n")
  })
}

test "of two failures, a query that can stop reports the one on the earlier row" with scenarios {
  with_runs(() => {
    // The second run's dt is 0, and the last one's is negative.
    query = "select 1 / dt from cars join runs on sqrt(dt) >= 0"
    flags = each("", "--as-written")
    expect sql("{query} limit 9", flags).stderr.contains("division by zero in 1 / dt")
    expect sql(query, flags).stderr.contains("square root of a negative number in SQRT(dt)")
  })
}

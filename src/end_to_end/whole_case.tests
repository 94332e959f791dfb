// One case from start to finish, with the whole of each answer and plan.
import server/scenarios { CommandResult, run_command }
import ../main { printed, sql, with_machine }

test "a case is entered, corrected, joined and summarized" with scenarios {
  with_machine(() => {
    expect run_command("init db") == CommandResult {}
    expect sql("""
      CREATE TABLE runs (id NUMBER, car TEXT, dist NUMBER, dt NUMBER, radar TEXT, note TEXT);
      INSERT INTO runs VALUES
        (1, 'sedan', 30, 1.5, '20.1', 'dry'), (2, 'sedan', 12, 0, 'n/a', 'stalled'),
        (3, 'truck', 45.5, 3.25, '14', 'wet'), (4, NULL, 8, 0, '16', 'towed'),
        (5, 'van', 9, -0.5, '18', 'reversed'), (6, 'truck', 2, 22, '10', 'dry');
      CREATE TABLE cars (name TEXT, mass NUMBER);
      INSERT INTO cars VALUES ('truck', 9000), ('sedan', 1400);
      UPDATE runs SET dist = dt, dt = dist WHERE id = 6;
      DELETE FROM runs WHERE dt < 0;
      DESCRIBE
      """)
      == printed("""
        created runs
        inserted 6 rows
        created cars
        inserted 2 rows
        updated 1 row
        deleted 1 row
        runs:  5 rows
          id     NUMBER  1 to 6 in steps of 1
          car    TEXT    text that isn't a number, or NULL
          dist   NUMBER  8 to 45.5 in steps of 0.1
          dt     NUMBER  0 to 3.25 in steps of 0.01
          radar  TEXT    text that reads as 10 to 20.1 in steps of 0.1, or text that isn't a number
          note   TEXT    text that isn't a number

        cars:  2 rows
          name  TEXT    text that isn't a number
          mass  NUMBER  1400 to 9000 in steps of 1
        """)

    expect sql("""
      SELECT id, mass * (dist / dt) AS momentum, CAST(radar AS NUMBER) - dist / dt AS gap FROM cars
      JOIN runs ON car = name WHERE dist / dt > 10 AND dt > 0
      """)
      == printed("""
        id  momentum  gap
         3    126000    0
         6     99000   -1
         1     28000  0.1
        (3 rows)
        plan:
          1. read cars
          2. read runs
          3. keep dt > 0
          4. compute #1 = dist / dt
               dist / dt can't divide by zero, as dt is 0.01 to 3.25 in steps of 0.01. Guard: dt > 0
               dist / dt can't overflow, as it's within 2.461538461538 to 4550
          5. keep #1 > 10
          6. join by looking up name = car
          7. output id, mass * #1, CAST(radar AS NUMBER) - #1
               mass * #1 can't overflow, as it's within 3446.1538461532 to 40950000
               CAST(radar AS NUMBER) MAY fail to convert. It stays behind dt > 0 AND dist / dt > 10 AND car = name
               CAST(radar AS NUMBER) - #1 can't overflow, as it's within -4540 to 17.638461538462
        """)

    expect sql("""
      SELECT car, ROUND(dist / dt / 10) AS band, SUM(dist) / SUM(dt) AS speed, MAX(CAST(radar AS
      NUMBER)) AS peak FROM runs WHERE dt > 0 AND dist / dt > 10 GROUP BY car, band HAVING COUNT(*)
      < 3 ORDER BY speed LIMIT 5
      """)
      == printed("""
        car    band            speed  peak
        truck     1  12.857142857143    14
        sedan     2               20  20.1
        (2 rows)
        plan:
          1. read runs
          2. keep dt > 0
          3. compute #1 = dist / dt
               dist / dt can't divide by zero, as dt is 0.01 to 3.25 in steps of 0.01. Guard: dt > 0
               dist / dt can't overflow, as it's within 2.461538461538 to 4550
          4. keep #1 > 10
          5. group by car, ROUND(#1 / 10, 0)
               #1 / 10 can't divide by zero, as it's given 10
               #1 / 10 can't overflow, as it's within 0.246153846154 to 455
               ROUND(#1 / 10, 0) can't overflow, as it's within 0 to 455
          6. keep groups with COUNT(*) < 3
          7. output car, ROUND(dist / dt / 10, 0), SUM(dist) / SUM(dt), MAX(CAST(radar AS NUMBER))
               SUM(dist) can't overflow, as it's within 8 to 227.5
               SUM(dt) can't overflow, as it's within 0 to 16.25
               SUM(dist) / SUM(dt) can't divide by zero, as SUM(dt) is 0.01 to 16.25 in steps of 0.01, or NULL. Guard: dt > 0
               SUM(dist) / SUM(dt) can't overflow, as it's within 0.492307692308 to 22750
               CAST(radar AS NUMBER) MAY fail to convert. It stays behind dt > 0 AND dist / dt > 10 AND COUNT(*) < 3
          8. sort by SUM(dist) / SUM(dt)
          9. limit to 5 rows
        """)

    expect sql("""
      SELECT a.id, b.id FROM runs a JOIN runs b ON a.dt > 0 AND a.dt = b.dt AND a.dist / a.dt =
      b.dist / b.dt
      """)
      == printed("""
        a.id  b.id
           1     1
           3     3
           6     6
        (3 rows)
        plan:
          1. read runs AS a
          2. keep a.dt > 0
          3. compute #1 = a.dist / a.dt
               a.dist / a.dt can't divide by zero, as a.dt is 0.01 to 3.25 in steps of 0.01. Guard: a.dt > 0
               a.dist / a.dt can't overflow, as it's within 2.461538461538 to 4550
          4. read runs AS b
          5. keep b.dt > 0
          6. compute #2 = b.dist / b.dt
               b.dist / b.dt can't divide by zero, as b.dt is 0.01 to 3.25 in steps of 0.01. Guard: b.dt > 0
               b.dist / b.dt can't overflow, as it's within 2.461538461538 to 4550
          7. join by looking up a.dt = b.dt AND #1 = #2
          8. output a.id, b.id
        """)

    failing_join = "SELECT 1 / (id - 1) FROM cars JOIN runs ON CAST(radar AS NUMBER) > 0"
    for (query, reason) in [
      ("SELECT car, AVG(dist / dt) FROM runs GROUP BY car HAVING car IS NULL", "towed"),
      (failing_join, "conversion"),
      ("{failing_join} LIMIT 9", "zero"),
    ] {
      refused = sql(query)
      expect refused.exit_code == 1 and refused.stdout == "" and refused.stderr.contains(reason)
    }
  })
}

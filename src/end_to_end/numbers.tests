// Numbers that are typed, loaded or converted from text.
import server/scenarios { run_command, write_file }
import ../main { csv_of, printed, refusal, sql, with_tables }

const readings = """
  CREATE TABLE readings (id NUMBER, v TEXT);
  INSERT INTO readings VALUES
    (1, '13.75'), (2, '13.916666666666666'), (3, 'n/a'), (4, '1e-05'), (5, ' -1.5E+2 '),
    (6, '4e-13'), (7, '-5e-13'), (8, '0.00000000000049999'), (9, '1.e1'), (10, '.5e+1'),
    (11, '0.000000000000000001e18'), (12, '0e99999999999999999999'),
    (13, '7e-99999999999999999999'), (14, '1e14'), (15, '99999999999999.9999999999995'),
    (16, '1e'), (17, 'e5'), (18, '1e1.5'), (19, 'NaN'), (20, 'inf')
  """

test "a logger's readings are numbers, even with an exponent or too many places" with scenarios {
  with_tables(readings, () => {
    numbers = "SELECT id, CAST(v AS NUMBER) AS x FROM readings WHERE v IS NUMBER"
    expect csv_of("{numbers} ORDER BY x DESC LIMIT 1") == "id,x\n2,13.916666666667\n"
    expect csv_of(numbers).lines() == [
      "id,x", "1,13.75", "2,13.916666666667", "4,0.00001", "5,-150", "6,0", "7,-0.000000000001",
      "8,0", "9,10", "10,5", "11,1", "12,0", "13,0",
    ]
    expect csv_of("select v from readings where v = '1e-05' or v = '13.916666666667'")
      == "v\n1e-05\n"
    expect sql("describe readings").stdout
      .contains("text that reads as -150 to 13.916666666667, or text")
    expect sql(
      "SELECT 1 / CAST(v AS NUMBER) AS x FROM readings WHERE id = 6 AND v IS NUMBER",
      "--csv",
    )
      == refusal(
        "line 1, column 1: division by zero in 1 / CAST(v AS NUMBER), on the row with id = 6, v = '4e-13'"
      )
  })
}

test "a number that's typed may have an exponent, but is never rounded" with scenarios {
  with_tables(readings, () => {
    expect csv_of("""
      SELECT id, 1e-3 / CAST(v AS NUMBER) AS x FROM readings
      WHERE v IS NUMBER AND CAST(v AS NUMBER) <> 0 AND id BETWEEN 4 AND 8
      """)
      == "id,x\n4,100\n5,-0.000006666667\n7,-1000000000\n"
    expect sql("select 1.5e-12") == refusal(
      "line 1, column 8: 1.5e-12 isn't a number with at most 14 digits before its point and 12 after"
    )
  })
}

test "a number that's loaded may have an exponent, but is never rounded" with scenarios {
  with_tables("create table laps (id number, speed number)", () => {
    write_file("noisy.csv", "id,speed\n4,2.5e1\n5,1.5e-12\n")
    expect run_command("load db laps noisy.csv")
      == refusal("line 3: speed is a NUMBER column, and can't hold '1.5e-12'")
    write_file("laps.csv", "id,speed\n1,9e0\n2,2.01E+1\n3,1400e-2\n")
    expect run_command("load db laps laps.csv") == printed("inserted 3 rows")
    expect csv_of(`SELECT * FROM laps ORDER BY "speed" DESC`) == "id,speed\n2,20.1\n3,14\n1,9\n"
  })
}

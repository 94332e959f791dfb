// The load command.
import server/scenarios { CommandResult, run_command, write_file }
import ../main { csv_of, printed, refusal, sql, with_runs }

fn load_cars(text: Str) -> CommandResult {
  write_file("cars.csv", text)
  run_command("load db Cars cars.csv")
}

test "a CSV file is loaded by its header, and empty cells are NULL" with scenarios {
  with_runs(() => {
    expect load_cars("\u{feff} Mass ,name\r\n 0.5 ,\"a,b\"\r\n,\"\"\r\n\r\n  ,\r\n")
      == printed("inserted 3 rows")
    expect csv_of("select * from cars")
      == "name,mass\ntruck,9000\nsedan,1400\n\"a,b\",0.5\n\"\",\n,\n"
    expect sql("describe cars").stdout.contains("0.5 to 9000 in steps of 0.1, or NULL")
  })
}

test "a CSV file with a mistake adds nothing" with scenarios {
  (text, message) = each(
    ("name,mass\nbus,1\nvan,n/a\n", "line 3: mass is a NUMBER column, and can't hold 'n/a'"),
    (
      "name,mass\nbus,0.0000000000001\n",
      "line 2: mass is a NUMBER column, and can't hold '0.0000000000001'",
    ),
    ("name,mass\nbus,1\nvan\n", "a row has a different number of cells than the header, on line 3"),
    ("name\nbus\n", "the header has no mass"),
    ("name,mass,year\n", "the table has no column year"),
    ("name,mass,Name\n", "the header has name twice"),
    ("", "the header has no name"),
  )

  with_runs(() => {
    before = sql("describe")
    expect load_cars(text) == refusal(message)
    expect sql("describe") == before
  })
}

test "what's printed as CSV can be loaded again, whatever the columns are called" with scenarios {
  with_runs(() => {
    expect sql(`create table t ("time (s)" number, "left" text)`).exit_code == 0
    text = "time (s),left\n1.5,\"a\nb\"\n"
    write_file("t.csv", text)
    expect run_command("load db t t.csv").exit_code == 0
    expect csv_of("select * from t") == text
  })
}

test "a column that's printed alone keeps its NULLs when it's loaded again" with scenarios {
  with_runs(() => {
    expect sql("create table times (dt number)").exit_code == 0
    write_file("times.csv", csv_of("select dt from runs"))
    expect run_command("load db times times.csv") == printed("inserted 5 rows")
    expect csv_of("select dt from times") == "dt\n1.5\n0\n3.25\n\n-0.5\n"
  })
}

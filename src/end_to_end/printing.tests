// How an answer is printed.
import server/scenarios { CommandResult, start_command }
import ../main { csv_of, printed, refusal, sql, with_runs }

test "CSV tells NULL from an empty text, and has only rows on standard output" with scenarios {
  with_runs(() => {
    expect sql("drop table runs", "--csv") == CommandResult { stderr: "dropped runs\n" }
    expect csv_of(`select null as a, '' as b, 'x,"y' as c`) == "a,b,c\n,\"\",\"x,\"\"y\"\n"
  })
}

test "a long note widens every line, and a script that fails prints none of them" with scenarios {
  (note, blank) = ("x".repeat(120), " ".repeat(116))
  with_runs(() => {
    expect sql("""
      CREATE TABLE notes (id NUMBER, note TEXT, v NUMBER);
      INSERT INTO notes VALUES (1, 'ok', 2.5), (2, '{note}', NULL), (10, NULL, -14);
      SELECT * FROM notes
      """)
      == printed("""
        created notes
        inserted 3 rows
        id  note{blank}     v
         1  ok  {blank}   2.5
         2  {note}  NULL
        10  NULL{blank}   -14
        (3 rows)
        plan:
          1. read notes
          2. output id, note, v
        """)
    expect sql("SELECT * FROM notes; SELECT a.id FROM notes a JOIN notes b ON 1 / (b.id - 2) > a.v")
      == refusal(
        "line 1, column 22: division by zero in 1 / (b.id - 2) > a.v, on the row with "
          + "a.id = 1, a.note = 'ok', a.v = 2.5, b.id = 2, b.note = '{note}', b.v = NULL"
      )
  })
}

test "a reader that goes away ends the tool with 141" with scenarios {
  with_runs(() => {
    process = start_command("sql db describe")
    process.close_output()
    expect process.wait_for_exit(1m) == 141
  })
}

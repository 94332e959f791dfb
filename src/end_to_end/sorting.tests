// ORDER BY.
import server/scenarios
import ../main { csv_of, refusal, sql, with_runs }

test "ORDER BY takes headings, positions and formulas, keeps ties in order and puts NULL last"
    with scenarios {
  with_runs(() => {
    expect csv_of("select id from runs order by dt") == "id\n5\n2\n1\n3\n4\n"
    expect csv_of("select id from runs order by dt desc") == "id\n3\n1\n2\n5\n4\n"
    expect csv_of("select id from runs order by car desc") == "id\n5\n3\n4\n1\n2\n"
    expect csv_of("select -id as id from runs order by id asc limit 2") == "id\n-5\n-4\n"
    expect csv_of("select car, id from runs order by 1, 0 - id limit 2")
      == "car,id\nsedan,2\nsedan,1\n"
    expect csv_of("select id from runs limit 0") == "id\n"
  })
}

test "ORDER BY refuses a heading that two different values have" with scenarios {
  with_runs(() => {
    expect sql("""
      select *, cast(radar as number) as radar from runs where radar is number
      order by radar limit 1
      """)
      == refusal("line 2, column 10: more than one selected value is called radar")
    expect csv_of("select id, id from runs order by id desc limit 1") == "id,id\n5,5\n"
  })
}

test "ORDER BY refuses a key that's only a text in single quotes" with scenarios {
  (query, column) = each(
    ("SELECT * FROM runs ORDER BY 'dist' DESC LIMIT 1", 29),
    ("EXPLAIN SELECT * FROM runs ORDER BY id, (('dist'))", 43),
  )

  with_runs(() => {
    expect sql(query, each("", "--csv", "--as-written")) == refusal(
      "line 1, column {column}: a text in single quotes sorts nothing. A name takes double quotes or none"
    )
  })
}

test "a sort key may still be a formula that has a text in it, or another constant" with scenarios {
  with_runs(() => {
    expect csv_of("select id from runs order by nullif(car, 'sedan')") == "id\n3\n4\n5\n1\n2\n"
    for key in ["coalesce('dist')", "(nullif('dist', car))", "null", "1 + 1"] {
      expect csv_of("select id from runs order by {key}, dist limit 1") == "id\n4\n"
    }
  })
}

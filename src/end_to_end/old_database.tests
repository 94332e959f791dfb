// A database that was saved before skid read exponents.
import io
import server/scenarios {
  CommandResult, check_all_or_nothing, main_host, read_file_bytes, run_command, write_file,
}
import ../main { csv_of, plan_has, sql, with_machine }

// What this script left, when skid took an exponent or a thirteenth place for a word.
const old_files = embed "../../test/old_database/"
const old_script = """
  create table log (id number, v text);
  insert into log values
    (1, '13.75'), (2, '13.916666666666666'), (3, 'n/a'), (4, '2'), (5, '-1e-05');
  create table tiny (v text); insert into tiny values ('2'), ('4e-13');
  create table laps (n number, v text); insert into laps values (1, '2.5')
  """

// db has the old files, and fresh has the same rows as they're saved today.
fn with_old_database(scene: fn()) {
  with_machine(() => {
    for folder in ["db", "fresh"] { expect run_command("init {folder}") == CommandResult {} }
    for (name, contents) in old_files { write_file("db/{name}", contents) }
    expect run_command("sql fresh", input: old_script).exit_code == 0
    scene()
  })
}

fn file_names() -> List<Text> { main_host().run_function(() => io.list_names("db")) }

test "an old database gives the new readings, and reading it changes no file" with scenarios {
  with_old_database(() => {
    expect csv_of("select cast(v as number) as x from log where v is number")
      == "x\n13.75\n13.916666666667\n2\n-0.00001\n"
    expect plan_has(
      "select 1 / cast(v as number) from tiny where v is number",
      "1 / CAST(v AS NUMBER) MAY divide by zero. It stays behind v IS NUMBER",
    )
    expect sql("describe").exit_code == 0
    expect file_names().size == old_files.size
    for (name, contents) in old_files { expect read_file_bytes("db/{name}") == contents }
  })
}

const old_reads: List<Text> = [
  "describe",
  "describe tiny",
  "explain select 1 / cast(v as number) from tiny where v is number",
  "select *, cast(log.v as number) * n from laps, log where log.v is number",
]

fn is_as_if_fresh(script: Str) -> Bool {
  outcome = sql(script)
  outcome.exit_code == 0 and outcome == run_command("sql fresh", input: script)
}

test "an old database has the bounds, plans and rows of a fresh one, before and after a write"
    with scenarios {
  script = each(
    "insert into log values (6, '1e3'); describe log",
    "insert into laps values (2, '1e3')",
    "update log set id = cast(v as number) where v is number",
    "delete from log where v is not number",
    "drop table log; create table log (v text)",
  )

  with_old_database(() => {
    for step in old_reads + [script] + old_reads { expect is_as_if_fresh(step) }
  })
}

test "once an old table has been written to, its bounds are known without its rows" with scenarios {
  command = each(`sql db "insert into tiny values ('3')"`, "load db tiny tiny.csv")
  with_old_database(() => {
    write_file("tiny.csv", "v\n3\n")
    expect run_command(command).exit_code == 0
    expect sql("describe tiny").stdout.ends_with("text that reads as 0 to 3 in steps of 1\n")
    before = sql("describe tiny")
    for name in file_names().filter(name => name != "catalog") { write_file("db/{name}", "x") }
    expect sql("describe tiny") == before
  })
}

test "a damaged table in an old database doesn't stop the others, and can be dropped"
    with scenarios {
  with_old_database(() => {
    write_file("db/1.rows", "x")
    expect sql("select * from log")
      == CommandResult { exit_code: 3, stderr: "skid: a file of rows is damaged or missing\n" }
    for step in [
      "select * from tiny",
      "insert into tiny values ('1')",
      "drop table log; describe",
    ] {
      expect is_as_if_fresh(step)
    }
  })
}

test "whatever fails, an old database's first write is saved whole or not at all" with scenarios {
  set_time_limit(120s)
  with_old_database(() => {
    check_all_or_nothing("sql db", "insert into log values (6, '1e3')", [
      "sql db 'describe; select * from log, tiny'",
    ])
  })
}

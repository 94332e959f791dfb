// A command is saved whole, whatever else happens to the machine or the folder.
import io
import sim
import server/scenarios {
  CommandResult, check_all_or_nothing, check_concurrent, main_host, read_file, run_command,
  write_file,
}
import ../main { csv_of, printed, runs_and_cars, sql, with_machine, with_runs }

const reads: List<Text> = ["sql db describe", "sql db 'select * from runs, cars'"]

table Script | text: Str {
  insert     | "insert into cars values ('bus', 12000), ('bike', 0); insert into runs values (6, 'bus', 1, 0.001, '?')"
  replace    | "drop table cars; create table cars (name text, mass number); insert into cars values ('cart', 5)"
  update     | "update cars set mass = mass - 1400 where mass < 9000; delete from runs where dt = 0"
  read       | "describe; select * from cars"
}

test "two commands at once act as if one ran after the other" with scenarios {
  set_time_limit(120s)
  (first, second) = (each(Script.all), each(Script.all))
  with_runs(() => {
    check_concurrent("sql db", "sql db", reads, first_input: first.text, second_input: second.text)
  })
}

test "whatever fails, the rows and their bounds are both old or both new" with scenarios {
  set_time_limit(120s)
  script = each(Script.all.filter(script => script is not :read))
  with_runs(() => check_all_or_nothing("sql db", script.text, reads))
}

test "whatever fails, a CSV file is loaded whole or not at all" with scenarios {
  with_runs(() => {
    write_file("cars.csv", "name,mass\nbus,12000\nbike,0\n")
    check_all_or_nothing("load db cars cars.csv", reads: reads)
  })
}

test "whatever fails, init can be run again" with scenarios {
  with_machine(() => check_all_or_nothing("init db", reads: reads))
}

fn rename(from: Path, to: Path) { main_host().run_function(() => io.rename(from, to)) }

// All that a database holds, or why that can't be read.
fn contents_of(folder: Str) -> CommandResult {
  run_command("sql {folder} 'describe; select * from runs, cars'")
}

// Runs a script on db, and swaps that folder with another just before one of its file operations.
fn run_with_swap(script: Str, operation: Int) -> (CommandResult, Bool) {
  (outcome, swap) = sim.pause_at_file_operation(
    operation,
    1m,
    () => sql(script),
    _ => {
      rename("db", "moved")
      rename("other", "db")
      rename("moved", "other")
    },
  )

  (outcome, swap is not none)
}

const other_case = """
  create table cars (name text, mass number); insert into cars values ('coach', 8000);
  create table runs (id number, car text, dist number, dt number, radar text);
  insert into runs values (9, 'coach', 50, 2, '25')
  """

const max_file_operations = 60

test "whenever two databases swap names, a command acts on one and leaves the other alone"
    with scenarios {
  set_time_limit(120s)
  (script, operation) = (each(Script.all), each(1..=max_file_operations))
  with_runs(() => {
    for (folder, filling) in [
      ("other", other_case),
      ("other2", other_case),
      ("db2", runs_and_cars),
    ] {
      expect run_command("init {folder}") == CommandResult {}
      expect run_command("sql {folder}", input: filling).exit_code == 0
    }

    (outcome, was_swapped) = run_with_swap(script.text, operation)
    if operation == max_file_operations { expect not was_swapped }
    (first, second) = if was_swapped { ("other", "db") } else { ("db", "other") }

    // The same script is run in peace, on a copy of whichever database it should have met.
    met_second = contents_of(second) != contents_of("other2") or outcome.stdout.contains("coach")
    expect outcome
      == run_command(if met_second { "sql other2" } else { "sql db2" }, input: script.text)
    expect contents_of(first) == contents_of("db2") and contents_of(second) == contents_of("other2")
  })
}

test "a CSV file in the database's folder is still there after it's loaded" with scenarios {
  // The first is the name that the next file of rows would have.
  path = each("db/3.rows", "db/2024.rows")
  with_runs(() => {
    text = "name,mass\nbus,12000\n"
    write_file(path, text)
    expect run_command("load db cars {path}") == printed("inserted 1 row")
    expect read_file(path) == text
    expect csv_of("select name from cars") == "name\ntruck\nsedan\nbus\n"
  })
}

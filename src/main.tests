// Runs the real main on a simulated machine. Each subject has a file in end_to_end/, which uses
// these helpers.
import server/scenarios { CommandResult, run_command }

// The tables that most subjects use. A subject that needs other rows has them in its own file.
pub const runs_and_cars = """
  create table runs (id number, car text, dist number, dt number, radar text);
  insert into runs values
    (1, 'sedan', 30, 1.5, '20.1'), (2, 'sedan', 12, 0, 'n/a'), (3, 'truck', 45.5, 3.25, ' 14 '),
    (4, 'truck', 8, null, null), (5, 'van', 9, -0.5, '18');
  create table cars (name text, mass number);
  insert into cars values ('truck', 9000), ('sedan', 1400)
  """

// The scene starts with an empty disk.
pub fn with_machine(scene: fn()) { scenarios.run(main, autostart: false, scene) }

// The scene starts with a database in db, on which the script has been run.
pub fn with_tables(script: Str, scene: fn()) {
  with_machine(() => {
    expect run_command("init db") == CommandResult {}
    expect sql(script).exit_code == 0
    scene()
  })
}

pub fn with_runs(scene: fn()) { with_tables(runs_and_cars, scene) }

pub fn sql(script: Str, flags: Str = "") -> CommandResult {
  run_command("sql db {flags}", input: script)
}

pub fn csv_of(query: Str) -> Text { sql(query, "--csv").stdout }

pub fn plan_has(query: Str, line: Str) -> Bool {
  sql("explain {query}").stdout.lines().any(shown => shown.trim() == line)
}

pub fn printed(text: Str) -> CommandResult { CommandResult { stdout: "{text}\n" } }

pub fn refusal(message: Str) -> CommandResult {
  CommandResult { exit_code: 1, stderr: "skid: {message}\n" }
}

// Each query has its answer with and without the optimizer. A space follows each line of an answer.
pub fn expect_answers(tables: Str, cases: [(Str, Str)]) {
  with_tables(tables, () => {
    for (query, answer) in cases {
      expect csv_of(query).replace("\n", " ") == answer
      expect sql(query, "--csv --as-written").stdout == csv_of(query)
    }
  })
}

test "the other exit codes" with scenarios {
  with_runs(() => {
    expect run_command("sql elsewhere describe") == CommandResult {
      exit_code: 3,
      stderr: "skid: there's no database here. To make one, use init\n",
    }

    expect run_command("init db")
      == CommandResult { exit_code: 3, stderr: "skid: the folder isn't empty\n" }
    expect run_command("load db cars missing.csv").exit_code == 3
    expect run_command("sql").exit_code == 2
    expect run_command("sql db", input: [0xff]) == refusal("the input isn't UTF-8")
  })
}

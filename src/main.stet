// The command line. Each run is one transaction, and prints only after that has been committed.
import cli
import io
import scan
import system
import ./execute
import ./loading
import ./report { counted }
import ./session { Printout, Settings }
import ./statement
import ./store
import ./tokens { Mistake, Name }

// No plan is run unless it's proved to agree with its query.
claim never uses execute.run except [execute.run_query]

// Nothing but init and a command's one commit changes a file.
claim before store.Store.commit(_) { not store.Store.commit called }

claim never uses files except [
  files.read,
  store.init,
  io.Folder.open_to_edit,
  io.Folder.lock,
  store.Store.commit,
]

// Stores measurement tables, and optimizes queries on them without causing new errors.
data Options { command: Command }

type Command =
  | init(folder: cli.File)      // make an empty database
  | sql(folder: cli.File, Sql)  // run statements, and save all of their changes or none
  // add all of a CSV file's rows to a table, or none
  | load(folder: cli.File, table: Text, file: cli.File)

data Sql {
  script: Text?,     // the statements, which are otherwise read from standard input
  csv: Bool,         // print rows as CSV, and all else on standard error
  as_written: Bool,  // run queries without optimizing them
}

Options is cli.Cli { command as "COMMAND" }
Sql is cli.Cli { script as "SCRIPT" }

// The input is at fault, and nothing was changed.
data Refusal { message: Text }

const refused = 1
const files_failed = 3

fn run_script(folder: Path, script: Str, settings: Settings) -> Printout {
  // A script is only committed once all of it has run, and doesn't succeed with changes unsaved.
  claim before store.Store.commit(_) { not session.run failed _ }
  claim before session.run(_, _, _, _) { not store.Store.commit called }
  claim if succeeds {
    store.Store.commit returned _
      or every session.run(_, done, _, _) returned _ { not done.writes() }
  }

  statements = statement.parse_script(script)
  writes = statements.any(statement => statement.writes())
  var db = store.open(folder, if writes { :write } else { :read })
  var printout = Printout {}
  for statement in statements {
    // Other tables are left unread, so that neither their size nor their damage matters.
    for index in 0..db.tables.size {
      if statement.uses_table(db.tables[index].entry.name) { db.tighten(index) }
    }

    session.run(edit db, statement, settings, edit printout)
  }

  if writes { db.commit() }
  printout
}

fn load(folder: Path, name: Str, text: Str) -> Printout {
  claim before store.Store.commit(_) { loading.add_csv returned _ }
  claim if succeeds { store.Store.commit returned _ }

  var db = store.open(folder, :write)
  index = db.find(Name { at: 0, text: name.lower_ascii() })
  db.tighten(index)
  count = loading.add_csv(edit db.tables[index], text)
  db.commit()
  Printout { stdout: [:text("inserted {counted(count)}\n")] }
}

fn run(command: Command) -> Printout {
  match command {
    :init(folder) => {
      store.init(folder.path())
      Printout {}
    }
    :load(folder, table, file) => load(
      folder.path(),
      table,
      text_of(io.read(file.path())),
    ) catch e {
      match e {
        Mistake(mistake) => fail Refusal { message: mistake.message }
        loading.BadFile(bad) => fail Refusal { message: bad.message }
        else => fail e
      }
    }
    :sql(folder, options) => {
      script = options.script else text_of(io.read_stdin())
      run_script(folder.path(), script, Settings {
        csv: options.csv,
        as_written: options.as_written,
      }) catch Mistake(mistake) {
        place = scan.position(script, mistake.at)
        fail Refusal { message: "line {place.line}, column {place.column}: {mistake.message}" }
      }
    }
  }
}

fn text_of(take input: List<u8>) -> Text {
  input.into_text() else fail Refusal { message: "the input isn't UTF-8" }
}

fn complain(exit_code: u8, message: Str) -> u8 {
  io.report(exit_code, "skid: {system.unquoted_line(message)}")
}

fn main() -> u8 {
  options = cli.read<Options>("skid") catch e { return cli.report(e) }
  printout = run(options.command) catch e {
    return match e {
      Refusal(refusal) => complain(refused, refusal.message)
      store.Problem(problem) => complain(files_failed, problem.message)
      io.Error(error) => complain(files_failed, "{error}")
    }
  }

  if not printout.stderr.is_empty() { io.print_error(printout.stderr.trim_end()) }
  io.with_stdout(add => printout.write_stdout(add)) catch e {
    return complain(files_failed, "the command succeeded, but its output was lost: {e}")
  }

  0
}

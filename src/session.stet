// Carries out statements on an open database. Nothing here commits.
import unicode
import ./answer
import ./editing
import ./explain
import ./formula { Formula }
import ./optimize
import ./plan { Plan }
import ./report { Aligned, counted }
import ./scope
import ./selection { Selection }
import ./statement { Statement }
import ./store { Store }
import ./tables { Column, Table }
import ./tokens { Mistake, Name, spell }
import ./value { Kind, Row }

pub data Settings { csv: Bool, as_written: Bool }

// With CSV, whatever isn't rows goes to standard error, so that the rows can be piped.
pub data Printout { stdout: List<Piece> = [], stderr: Text = "" }

pub type Piece = text(Text) | rows(Aligned)

pub fn Printout.write_stdout<E>(self, add: fn([u8]) fails E) {
  for piece in @stdout {
    match piece {
      :text(text) => add(text)
      :rows(lines) => lines.write(add)
    }
  }
}

fn Printout.add_note(edit self, note: Str, settings: Settings) {
  if settings.csv { @stderr.add(note) } else { @stdout.push(:text(note)) }
}

fn Printout.add_rows(edit self, headings: [Text], rows: [Row], settings: Settings) {
  if settings.csv { return @stdout.push(:text(report.as_csv(headings, rows))) }
  @stdout.push(:rows(report.aligned(headings, rows)))
  @stdout.push(:text("({counted(rows.size)})\n"))
}

pub fn run(edit db: Store, statement: Statement, settings: Settings, edit printout: Printout) {
  // A script of such statements isn't committed, so any change would be lost.
  claim if not statement.writes() { db.tables == old db.tables }

  note = match statement {
    :create(table, columns) => create(edit db, table, columns)
    :drop(table) => {
      _ = db.tables.remove(db.find(table))
      "dropped {spell(table.text)}\n"
    }
    :describe(some(table)) => describe(db.tables[db.find(table)])
    :describe(none) => db.tables.map(table => describe(table)).join("\n")
    :insert(table, rows) => {
      index = db.find(table)
      insert(edit db.tables[index], rows)
    }
    :update(table, assignments, filter) => editing.update(edit db, table, assignments, filter)
    :delete(table, filter) => editing.delete(edit db, table, filter)
    :select(select) => {
      checked = selection.check(db, select)
      chosen = plan_for(checked, settings)
      printout.add_rows(checked.headings, answer.of(checked, chosen, db), settings)
      explain.text_of(chosen, checked)
    }
    :explain(select) => {
      checked = selection.check(db, select)
      explain.text_of(plan_for(checked, settings), checked)
    }
  }

  printout.add_note(note, settings)
}

fn plan_for(checked: Selection, settings: Settings) -> Plan {
  if settings.as_written {
    plan.as_written(checked.query)
  } else {
    optimize.plan_for(checked.query)
  }
}

fn create(edit db: Store, name: Name, declared: [(Name, Kind)]) -> Text {
  if db.tables.any(table => table.entry.name == name.text) {
    fail Mistake { at: name.at, message: "there's already a table {spell(name.text)}" }
  }

  var columns = List<Column>()
  for (column, kind) in declared {
    if columns.any(earlier => earlier.name == column.text) {
      fail Mistake { at: column.at, message: "there's already a column {spell(column.text)}" }
    }

    columns.push(Column { name: column.text, kind })
  }

  db.tables.push(tables.create(name.text, columns))
  "created {spell(name.text)}\n"
}

fn describe(table: Table) -> Text {
  var lines: List<List<Text>> = [["{spell(table.entry.name)}:", "{counted(table.row_count())}"]]
  for i, column in table.entry.columns {
    kind = column.kind.name.upper_ascii()
    lines.push(["  {spell(column.name)}", kind, table.entry.bounds[i].describe()])
  }

  unicode.format_table(lines[..1], []) + unicode.format_table(lines[1..], [])
}

fn insert(edit table: Table, rows: [List<Formula>]) -> Text {
  for cells in rows { table.add(row_of(cells, table.entry.columns)) }
  "inserted {counted(rows.size)}\n"
}

fn row_of(cells: [Formula], columns: [Column]) -> Row {
  if cells.size != columns.size {
    message = "expected {columns.size.with_noun("value", "values")}, but found {cells.size}"
    fail Mistake { at: cells[0].at, message }
  }

  var row = Row()
  for i, cell in cells {
    expr = scope.empty().value_of_kind(cell, columns[i].kind)
    row.push(expr.evaluate([]) catch fault { fail Mistake { at: cell.at, message: fault.message } })
  }

  row
}

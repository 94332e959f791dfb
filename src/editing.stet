// UPDATE and DELETE. Both run as they're written, and then store the table's rows anew, which makes
// its bounds as narrow as they can be.
import ./expr { Condition, Expr, truth_of, value_of }
import ./formula { Formula }
import ./report { counted }
import ./scope { Scope }
import ./store { Store, reads_agree }
import ./tables { Files, Table, rows_of }
import ./tokens { Mistake, Name, spell }
import ./value { Row, Value }

// What's done to each row that passes the filter. An update has formulas by their columns.
type Change = update(Map<Size, Expr>) | delete

spec fn updated(row: Row, formulas: Map<Size, Expr>) -> List<Value> {
  range_list(0, row.size).map(at => {
    cell = row.get(at) else :null
    if 0 <= at <= Size.largest() and formulas.get(at) is some(expr) {
      value_of(expr, row) else cell
    } else {
      cell
    }
  })
}

// What takes a row's place.
spec fn left_of(row: Row, condition: Condition?, change: Change) -> [List<Value>] {
  if condition is some(test) and truth_of(test, row) != true { return [row] }
  if change is :update(formulas) { [updated(row, formulas)] } else { [] }
}

pub fn update(
  edit db: Store,
  name: Name,
  assignments: [(Name, Formula)],
  filter: Formula?,
) -> Text {
  index = db.find(name)
  table = db.tables[index]
  scope = scope_of(name, table)
  var changes = Map<Size, Expr>()
  for (column, formula) in assignments {
    at = table.find_column(column.text)
      else fail Mistake { at: column.at, message: "there's no column {spell(column.text)}" }
    if changes.has(at) {
      fail Mistake { at: column.at, message: "{spell(column.text)} is set twice" }
    }

    changes[at] = scope.value_of_kind(formula, table.entry.columns[at].kind)
  }

  count = rewrite(edit db, index, name, condition_of(filter, scope), :update(changes))
  "updated {counted(count)}\n"
}

pub fn delete(edit db: Store, name: Name, filter: Formula?) -> Text {
  index = db.find(name)
  condition = condition_of(filter, scope_of(name, db.tables[index]))
  count = rewrite(edit db, index, name, condition, :delete)
  "deleted {counted(count)}\n"
}

fn scope_of(name: Name, table: Table) -> Scope {
  var scope = scope.empty()
  scope.add_table(name, table.entry.columns)
  scope
}

fn condition_of(filter: Formula?, scope: Scope) -> Condition? { scope.condition(try filter) }

// Replaces or removes each row that passes the condition, and returns how many did.
fn rewrite(edit db: Store, index: Size, name: Name, condition: Condition?, change: Change) -> Int {
  claim every files: Files {
    if succeeds and reads_agree(files) {
      rows_of(db.tables[index], files)
        == rows_of((old db.tables)[index], files).flat_map(row => left_of(row, condition, change))
    }
  }

  claim db.tables == (old db.tables).with_item_at(index, db.tables[index])

  table = db.tables[index]
  rows = db.rows(table)
  var rewritten = tables.create(name.text, table.entry.columns), count = 0
  spec before = rows
  for at, row in take rows {
    invariant rewritten.unsaved == before[..at].flat_map(each => left_of(each, condition, change))
    invariant count > 0 or rewritten.unsaved == before[..at]

    {
      if condition is some(test) and not test.passes(row) {
        rewritten.add(row)
      } else {
        count += 1
        if change is :update(formulas) { rewritten.add(update_row(row, formulas)) }
      }
    } catch fault {
      labels = scope_of(name, table).labels()
      fail Mistake { at: name.at, message: "{fault.message}{report.on_row(labels, row)}" }
    }
  }

  if count > 0 { db.tables[index] = rewritten }
  count
}

fn update_row(row: Row, formulas: Map<Size, Expr>) -> Row {
  claim if succeeds { result == updated(row, formulas) }

  var changed = copy row
  for at, expr in formulas {
    invariant every i in 0..row.size {
      if not _rest.has(i) and formulas.get(i) is some(done) {
        value_of(done, row) == changed[i]
      } else {
        changed[i] == row[i]
      }
    }

    changed[at] = expr.evaluate(row)
  }

  changed
}

// UPDATE and DELETE. Both run as they're written, and then store the table's rows anew, which makes
// its bounds as narrow as they can be.
import ./expr { Condition, Expr, Fault }
import ./formula { Formula }
import ./report { counted }
import ./scope { Scope }
import ./store { Store }
import ./tables { Table }
import ./tokens { Mistake, Name, spell }
import ./value { Row }

pub fn update(
  edit db: Store,
  name: Name,
  assignments: [(Name, Formula)],
  filter: Formula?,
) -> Text {
  index = db.find(name)
  table = db.tables[index]
  scope = scope_of(name, table)
  var changes = Map<Size, Expr>()
  for (column, formula) in assignments {
    at = table.find_column(column.text)
      else fail Mistake { at: column.at, message: "there's no column {spell(column.text)}" }
    if changes.has(at) {
      fail Mistake { at: column.at, message: "{spell(column.text)} is set twice" }
    }

    changes[at] = scope.value_of_kind(formula, table.entry.columns[at].kind)
  }

  count = rewrite(edit db, name, filter, row => {
    var changed = copy row
    for at, expr in changes { changed[at] = expr.evaluate(row) }
    changed
  })

  "updated {counted(count)}\n"
}

pub fn delete(edit db: Store, name: Name, filter: Formula?) -> Text {
  count = rewrite(edit db, name, filter, _ => none)
  "deleted {counted(count)}\n"
}

fn scope_of(name: Name, table: Table) -> Scope {
  var scope = scope.empty()
  scope.add_table(name, table.entry.columns)
  scope
}

// Replaces or removes each row that passes the filter, and returns how many did.
fn rewrite(
  edit db: Store,
  name: Name,
  filter: Formula?,
  replacement: fn(Row) -> Row? fails Fault,
) -> Int {
  index = db.find(name)
  scope = scope_of(name, db.tables[index])
  condition: Condition? = if filter is some(formula) { scope.condition(formula) } else { none }
  var rewritten = tables.create(name.text, db.tables[index].entry.columns), count = 0
  for row in db.rows(db.tables[index]) {
    {
      if condition is some(test) and not test.passes(row) {
        rewritten.add(row)
      } else {
        count += 1
        if replacement(row) is some(changed) { rewritten.add(changed) }
      }
    } catch fault {
      fail Mistake { at: name.at, message: "{fault.message}{report.on_row(scope.labels(), row)}" }
    }
  }

  if count > 0 { db.tables[index] = rewritten }
  count
}

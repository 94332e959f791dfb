// Answers a SELECT that has been checked: runs its plan, and then its groups, ORDER BY and LIMIT.
import ./execute
import ./failures
import ./origin
import ./plan { Plan, is_faithful }
import ./query { are_stored }
import ./selection { Selection, reads_from }
import ./sorting
import ./store { Store }
import ./value { Row }

pub fn of(selection: Selection, plan: Plan, db: Store) -> List<Row> {
  proved require reads_from(selection.query, selection.tables, db.tables)
  proved require is_faithful(plan, selection.query)

  var rows = run_query(selection, plan, db)
  if selection.grouping is some(grouping) {
    rows = grouping.answer(rows) catch failed {
      // Any row that gives the same line would fail too, so the first of them is named.
      row: Row? = match failed.line {
        some(line) => origin.of_line(line, selection.query, plan, read_tables(selection, db))
        none => none
      }

      fail failures.of_group(selection, grouping, failed, row)
    }
  }

  sorting.sort(edit rows, selection.order)
  if selection.limit is some(limit) { rows.truncate(limit) }
  for edit row in rows { row.truncate(selection.headings.size) }
  rows
}

// The tables are dropped when this returns, so that they aren't held along with the groups.
fn run_query(selection: Selection, plan: Plan, db: Store) -> List<Row> {
  proved require reads_from(selection.query, selection.tables, db.tables)
  proved require is_faithful(plan, selection.query)

  tables = read_tables(selection, db)
  execute.run_query(selection.query, plan, tables, selection.stops_after()) catch stopped {
    fail failures.of_plan(selection, plan, stopped)
  }
}

fn read_tables(selection: Selection, db: Store) -> List<List<Row>> {
  proved require reads_from(selection.query, selection.tables, db.tables)
  claim if succeeds { are_stored(selection.query, result) }

  selection.tables.map(index => db.rows(db.tables[index]))
}

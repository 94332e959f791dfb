// Finds the joined row that a failure or a line came from, so that a message can name it.
import ./execute { Stopped }
import ./expr { Comparison, Condition, Expr, condition_is_in_scope, is_in_scope }
import ./plan { Plan, is_faithful }
import ./query { Query, are_stored }
import ./slots
import ./value { Row, Value }

// The cells of the tables that had been joined.
pub fn of_failure(stopped: Stopped, plan: Plan) -> Row {
  held = plan.held()
  var cells = Row()
  for slot, value in stopped.slots {
    if held[slot] is :column(_) { cells.push(value) }
  }

  cells
}

const failing = Expr.binary(:arithmetic(:divide), :constant(:number(0)), :constant(:number(0)))

// The first row that gives this line, for a plan that has succeeded and given it. The plan is run
// again, with one more output that fails on such a row. So a query needn't keep whole rows.
pub fn of_line(line: [Value], query: Query, plan: Plan, tables: [List<Row>]) -> Row {
  proved require is_faithful(plan, query) and are_stored(query, tables)

  trap = Expr.choice(are_same(query.outputs, line), failing, :constant(:null))
  on_slots = slots.of_expr(trap, plan.held()) else panic("the plan joins every table")
  var watched = copy query
  watched.add_output(trap)
  watching = Plan { ..plan, outputs: plan.outputs + [on_slots] }
  _ = execute.run_query(watched, watching, tables, none) catch stopped {
    return of_failure(stopped, plan)
  }

  panic("some row gave the line")
}

// It's split in halves, so that it isn't too deep however many values there are.
fn are_same(exprs: [Expr], values: [Value]) -> Condition {
  require exprs.size == values.size
  claim every width: Int {
    if (every expr in exprs { is_in_scope(expr, width) }) { condition_is_in_scope(result, width) }
  }

  half = exprs.size / 2
  match exprs {
    [] => :has_form(:null, :constant(:null))
    [only] if values[0] is :null => :has_form(:null, only)
    [only] => :compare(Comparison { equal: true }, only, :constant(values[0]))
    else => :both(are_same(exprs[..half], values[..half]), are_same(exprs[half..], values[half..]))
  }
}

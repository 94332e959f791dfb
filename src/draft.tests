import ./bounds { Bounds }
import ./expr { Comparison, Condition }
import ./number
import ./range { Range }

fn is_positive(expr: Expr) -> Condition {
  :compare(Comparison { greater: true }, expr, :constant(:number(0)))
}

fn inverse() -> Expr {
  :binary(:arithmetic(:divide), :constant(:number(number.one)), :column(0))
}

fn up_to_nine(low: Int) -> Bounds {
  Bounds {
    numbers: Range { low: i128(low) * number.one, high: 9 * number.one, places: 0, has_zero: true },
  }
}

// SELECT 1 / a.t FROM a, b, when a.t is from `low` to 9.
fn query_where(condition: Condition, low: Int) -> Query {
  var query = query.empty()
  query.add_source("a", [up_to_nine(low)])
  query.add_source("b", [up_to_nine(0)])
  query.add_filter(condition)
  query.add_output(inverse())
  query
}

// WHERE a.t > 0 AND 1 / a.t > 0
fn guarded_query(low: Int) -> Query {
  query_where(:both(is_positive(:column(0)), is_positive(inverse())), low)
}

test "a division waits for its guard, and then may go ahead of a join" {
  var draft = start(guarded_query(0))
  expect not draft.may_keep(0)
  draft.join_next()
  expect not draft.may_keep(1) and not draft.may_compute(inverse())
  draft.keep(0)
  draft.compute(inverse())
  draft.keep(1)
  expect draft.finish() is none
  draft.join_next()
  expect draft.finish() is some(plan) and plan.outputs == [:column(1)]
}

test "a division needs no guard if the stored bounds leave out zero" {
  var draft = start(guarded_query(1))
  draft.join_next()
  expect draft.may_keep(1) and draft.may_compute(inverse())
}

test "an unguarded division waits for the join, since the other table may be empty" {
  var draft = start(query_where(is_positive(inverse()), 0))
  draft.join_next()
  expect not draft.may_keep(0)
  draft.join_next()
  expect draft.may_keep(0) and not draft.may_compute(inverse()) and draft.finish() is none
}

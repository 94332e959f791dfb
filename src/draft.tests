import ./bounds { Bounds }
import ./expr { Comparison, Condition }
import ./number
import ./range { Range }

fn is_positive(expr: Expr) -> Condition {
  :compare(Comparison { greater: true }, expr, :constant(:number(0)))
}

fn inverse() -> Expr {
  :binary(:arithmetic(:divide), :constant(:number(number.one)), :column(0))
}

fn up_to_nine(low: Int) -> Bounds {
  Bounds {
    numbers: Range { low: i128(low) * number.one, high: 9 * number.one, places: 0, has_zero: true },
  }
}

// FROM a, b WHERE a.t > 0 AND 1 / a.t > 0, when a.t is from `low` to 9.
fn guarded_query(low: Int) -> Query {
  var query = Query { outputs: [inverse()] }
  query.add_source("a", [up_to_nine(low)])
  query.add_source("b", [up_to_nine(0)])
  query.add_filter(:both(is_positive(:column(0)), is_positive(inverse())))
  query
}

test "a division waits for its guard, and then may go ahead of a join" {
  var draft = start(guarded_query(0))
  expect not draft.may_keep(0)
  draft.join_next()
  expect not draft.may_keep(1) and not draft.may_compute(inverse())
  draft.keep(0)
  draft.compute(inverse())
  draft.keep(1)
  expect draft.finish() is none
  draft.join_next()
  expect draft.finish() is some(plan) and plan.outputs == [:column(1)]
}

test "a division needs no guard if the stored bounds leave out zero" {
  var draft = start(guarded_query(1))
  draft.join_next()
  expect draft.may_keep(1) and draft.may_compute(inverse())
}

test "an unguarded division waits for the join, since the other table may be empty" {
  var query = guarded_query(0)
  _ = query.filters.remove(0)
  var draft = start(query)
  draft.join_next()
  expect not draft.may_keep(0)
  draft.join_next()
  expect draft.may_keep(0) and not draft.may_compute(inverse()) and draft.finish() is none
}

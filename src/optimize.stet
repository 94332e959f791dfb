// Chooses the order of a plan's steps. Whether a step is allowed is for the draft to say.
import ./draft { Draft }
import ./expr { Expr }
import ./plan { Plan, agrees, joins_in }
import ./query { Query, is_stored }
import ./value { Row }

pub fn plan_for(query: Query) -> Plan {
  claim joins_in(result.steps) == query.sources
  claim every row: Row {
    if is_stored(query, row) { agrees(result, query, row) }
  }

  var draft = draft.start(query)
  keep_all_allowed(edit draft)
  for _ in query.sources {
    invariant draft.query == query

    draft.join_next()
    keep_all_allowed(edit draft)
  }

  draft.finish() else panic("after the last join, the first filter that's left is always allowed")
}

// Each filter runs as early as it may, and the cheapest goes first. It may allow others by what it
// shows, so the choice is made again each time.
fn keep_all_allowed(edit draft: Draft) {
  claim draft.query == old draft.query

  var waiting = waiting_filters(draft)
  waiting.sort_by(index => cost_of_all(draft.query.filters[index].condition.operands()))
  while waiting.find_where(index => draft.may_keep(index)) is some(position) {
    invariant draft.query == old draft.query

    draft.keep(waiting.remove(position))
  }
}

fn waiting_filters(draft: Draft) -> List<Size> {
  List.filled_by(draft.is_kept.size, index => Size(index)).filter(index => not draft.is_kept[index])
}

// A rough measure of the time that an expression takes, in additions.
fn cost_of(expr: Expr) -> Int {
  own = match expr {
    :constant(_) | :column(_) => 0
    :unary(:square_root, _) => 30
    :unary(:to_number | :round(_), _) | :binary(:arithmetic(:multiply | :divide), _, _) => 5
    else => 1
  }

  own + cost_of_all(expr.parts())
}

fn cost_of_all(exprs: [Expr]) -> Int { exprs.sum(expr => cost_of(expr)) }

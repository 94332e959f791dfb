// A plan that's being put together. It accepts no step that could bring a new error, so the
// optimizer's choices need no proof of their own.
import ./expr { Expr, is_in_scope, stays_in_scope, truth_of, value_of }
import ./facts { Facts, hold }
import ./plan { Plan, Step, agrees, joins_in, progress }
import ./query {
  Query, fails_as_written, has_failing_filter, is_selected, is_stored, passes_all, stands_for,
  width_of,
}
import ./slots { are_filled, has_column, hold_columns }
import ./value { Row, Value }

pub type Draft {
  pub readonly query: Query,
  pub readonly steps: List<Step> = [],
  pub readonly held: List<Expr> = [],  // What each slot holds, in terms of the query's columns.
  pub readonly facts: Facts,           // What's true of any row that gets through the steps.
  pub readonly is_kept: List<Bool>,    // Which of the query's filters have a step.
  pub readonly joined: Size = 0,       // How many of the query's tables have been joined.
  pub readonly width: Size = 0,        // How many of the query's columns have been joined.

  // The tables that have been joined, with each filter written where its step is.
  so_far: Query = query.empty(),
}
  claim @is_kept.size == @query.filters.size
  claim @joined <= @query.sources.size and joins_in(@steps) == @query.sources[..@joined]
  claim @width == width_of(@query.sources, @joined) and hold_columns(@held, @width)
  claim every row: Row {
    if is_stored(@query, row) {
      is_on_track(@query, @steps, @held, @facts, @is_kept, @width, row)
    }
  }
  claim @so_far.sources == @query.sources[..@joined] and @so_far.columns == @query.columns[..@width]
  claim @so_far.outputs.size == 0
  claim every row: Row { is_restated(@query, @so_far, @steps, @is_kept, row) }

// `so_far` has the filters that have been kept, and only fails on a row if the steps do.
spec fn is_restated(
  query: Query,
  so_far: Query,
  steps: [Step],
  is_kept: [Bool],
  row: [Value],
) -> Bool {
  is_reached = so_far.columns.size <= row.size and passes_all(so_far, row)
  passes_all(so_far, row) == (every i, filter in query.filters {
    if is_kept.get(i) == true { truth_of(filter.condition, row) == true }
  })
    and (if has_failing_filter(so_far, row) and is_stored(query, row) {
      progress(steps, row) is :failed
    })
    and if is_reached and is_stored(query, row) { progress(steps, row) is not :dropped }
}

spec fn is_on_track(
  query: Query,
  steps: [Step],
  held: [Expr],
  facts: Facts,
  is_kept: [Bool],
  width: Int,
  row: [Value],
) -> Bool {
  match progress(steps, row) {
    :failed => fails_as_written(query, row)
    :dropped => not is_selected(query, row)
    :running(slots) => width <= row.size
      and are_filled(held, slots, row)
      and hold(facts, row)
      and every i, filter in query.filters {
        if is_kept.get(i) == true { truth_of(filter.condition, row) == true }
      }
  }
}

pub fn start(query: Query) -> Draft {
  claim result.query == query

  Draft { query, facts: facts.none_yet(), is_kept: List.filled(query.filters.size, false) }
}

pub fn Draft.join_next(edit self) {
  require @joined < @query.sources.size
  claim @query == old @query

  source = copy @query.sources[@joined]
  prove every expr in @held { is_in_scope(expr, source.end) } by {
    stays_in_scope(expr, @width, source.end)
  }

  @held.append(source.columns())
  prove every at in source.start..source.end { has_column(@held, at) } by {
    prove @held[old @held.size + at - source.start] == :column(at)
  }

  @facts.add_all(facts.of_columns(@query, source.start, source.end))
  @so_far.add_source(source.label, @query.columns[source.start..source.end])
  @joined += 1
  @width = source.end
  @steps.push(:join(source))
}

// A filter may run here if it can't fail, or else if every row that gets here would also reach it
// where it's written.
pub fn Draft.may_keep(self, index: Size) -> Bool {
  filter = @query.filters[index]
  is_behind_its_guards = filter.width <= @width and every i in 0..index { @is_kept[i] }
  slots.of_condition(filter.condition, @held) is not none
    and (is_behind_its_guards or not @facts.test(filter.condition).may_fail)
}

// Adds one of the query's filters. Its callers ask `may_keep` first.
pub fn Draft.keep(edit self, index: Size) {
  require index < @query.filters.size and @may_keep(index)
  claim @query == old @query

  condition = @query.filters[index].condition
  rewritten = slots.of_condition(condition, @held) else panic("may_keep found its columns")
  @facts.add_all(@facts.test(condition).if_passed)
  @so_far.add_filter(condition)
  @is_kept[index] = true
  @steps.push(:keep(rewritten))
}

// An expression may be worked out ahead of its uses only if it can't fail here.
pub fn Draft.may_compute(self, expr: Expr) -> Bool {
  slots.of_expr(expr, @held) is not none and not @facts.outlook(expr).may_fail
}

// Gives an expression a slot, which later steps will share. Its callers ask `may_compute` first.
pub fn Draft.compute(edit self, expr: Expr) {
  require @may_compute(expr)
  claim @query == old @query

  rewritten = slots.of_expr(expr, @held) else panic("may_compute found its columns")
  @held.push(expr)
  @steps.push(:compute(rewritten))
}

// The query as it would be written if its filters were where the draft has them. As written, that
// only fails where the draft does, even if the draft has moved a guard ahead of a formula.
pub fn Draft.restated(self) -> Query {
  proved require @joined == @query.sources.size and not @is_kept.has(false)
  claim stands_for(result, @query)
  claim every row: Row {
    if is_stored(@query, row) and has_failing_filter(result, row) {
      progress(@steps, row) is :failed
    }
  }

  var restated = copy @so_far
  for at, output in @query.outputs {
    invariant restated.outputs == @query.outputs[..at]

    restated.add_output(output)
  }

  restated
}

// Returns none if a table or a filter has been left out.
pub fn Draft.finish(self) -> Plan? {
  claim (result is none) == (@joined < @query.sources.size or @is_kept.has(false))
  claim if result is some(plan) { joins_in(plan.steps) == @query.sources }
  claim every row: Row {
    if result is some(plan) and is_stored(@query, row) { agrees(plan, @query, row) }
  }

  if @joined != @query.sources.size or @width != @query.columns.size { return none }
  if @is_kept.has(false) { return none }
  var outputs = List<Expr>()
  for at, output in @query.outputs {
    invariant outputs.size == at
    invariant every slots: Row, row: Row {
      if are_filled(@held, slots, row) {
        every i in 0..at {
          value_of(outputs[i], slots) == value_of(@query.outputs[i], row)
        }
      }
    }

    outputs.push(try slots.of_expr(output, @held))
  }

  Plan { steps: @steps, outputs }
}

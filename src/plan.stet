// The steps that answer a query.
//
// They work on a list of slots, which starts empty. A column in a step's formula means a slot, so
// it may be a table's column or a value that an earlier step computed.
import ./bounds { is_within }
import ./expr {
  Condition, Expr, all_avoid, any_fails, avoids, condition_avoids, same_truth, truth_of, value_of,
  values_of,
}
import ./outcome { Outcome, failure, giving, in_turn, is_matched_by }
import ./query {
  Query, Source, answer_as_written, are_stored, fails_as_written, outcome_as_written, is_selected,
  is_stored, passes_first, width_of,
}
import ./slots { are_filled, expanded_expr }
import ./value { Row, Value }

pub type Step =
  | join(Source)  // Runs the later steps for each of a table's rows, with its cells as new slots.
  | keep(Condition)  // Goes on only if this passes.
  | compute(Expr)  // Adds a slot.

pub spec fn step_avoids(step: Step, from: Int, to: Int) -> Bool {
  match step {
    :join(_) => true
    :keep(condition) => condition_avoids(condition, from, to)
    :compute(expr) => avoids(expr, from, to)
  }
}

pub fn Step.operands(self) -> List<Expr> {
  claim every from: Int, to: Int { all_avoid(result, from, to) == step_avoids(self, from, to) }

  match self {
    :join(_) => []
    :keep(condition) => condition.operands()
    :compute(expr) => [expr]
  }
}

// Adds this step's slots to `held`, which says what each holds in terms of the query's columns.
pub fn Step.add_slots_to(self, edit held: List<Expr>) {
  claim every filled: Row, row: Row {
    if are_filled(old held, filled, row) and progress_by(self, filled, row) is :running(next) {
      are_filled(held, next, row)
    }
  }

  match self {
    :join(source) => held.append(source.columns())
    :keep(_) => {}
    :compute(expr) => held.push(expanded_expr(expr, held))
  }
}

pub data Plan { steps: List<Step>, outputs: List<Expr> }

// What each slot holds, once all of the steps have run.
pub fn Plan.held(self) -> List<Expr> {
  claim every row: Row {
    if progress(@steps, row) is :running(filled) { are_filled(result, filled, row) }
  }

  var held = List<Expr>()
  for step in @steps { step.add_slots_to(edit held) }

  held
}

pub spec fn joins_in(steps: [Step]) -> [Source] {
  last = steps.last() else return []
  earlier = joins_in(steps[..steps.size - 1])
  if last is :join(source) { earlier + [source] } else { earlier }
}

// How many slots some steps add.
pub spec fn slots_in(steps: [Step]) -> Int {
  claim result >= 0

  last = steps.last() else return 0
  slots_in(steps[..steps.size - 1]) + match last {
    :join(source) => source.end - source.start
    :keep(_) => 0
    :compute(_) => 1
  }
}

pub spec type Progress = running(slots: List<Value>) | dropped | failed

// How far some steps get with one joined row.
pub spec fn progress(steps: [Step], row: [Value]) -> Progress {
  last = steps.last() else return :running([])
  before = progress(steps[..steps.size - 1], row)
  if before is :running(slots) { progress_by(last, slots, row) } else { before }
}

pub spec fn progress_by(step: Step, slots: [Value], row: [Value]) -> Progress {
  match step {
    :join(source) => {
      if source.end <= row.size {
        :running(slots + row[source.start..source.end])
      } else {
        :dropped
      }
    }
    :keep(condition) => match truth_of(condition, slots) {
      some(true) => :running(slots)
      some(false) => :dropped
      none => :failed
    }
    :compute(expr) => if value_of(expr, slots) is some(value) {
      :running(slots + [value])
    } else {
      :failed
    }
  }
}

pub spec fn fails_on(plan: Plan, row: [Value]) -> Bool {
  match progress(plan.steps, row) {
    :running(slots) => any_fails(plan.outputs, slots)
    :dropped => false
    :failed => true
  }
}

// What comes of trying the plan on `row`, and then on every way of joining these tables to it, in
// order.
pub spec fn outcome_of(plan: Plan, tables: [List<Row>], row: [Value]) -> Outcome {
  if fails_on(plan, row) { return failure() }
  if tables.first() is some(next) {
    return in_turn(next.map(cells => outcome_of(plan, tables[1..], row + cells)))
  }

  :running(slots) = progress(plan.steps, row) else return giving([])
  giving([values_of(plan.outputs, slots)])
}

// On this row, the plan fails only if the query as written does. Otherwise it selects the row just
// if the query does, and each output has the same value, or fails in both.
pub spec fn agrees(plan: Plan, query: Query, row: [Value]) -> Bool {
  match progress(plan.steps, row) {
    :failed => fails_as_written(query, row)
    :dropped => not is_selected(query, row)
    :running(slots) => is_selected(query, row)
      and plan.outputs.size == query.outputs.size
      and every i, output in query.outputs {
        value_of(plan.outputs[i], slots) == value_of(output, row)
      }
  }
}

pub spec fn is_faithful(plan: Plan, query: Query) -> Bool {
  joins_in(plan.steps) == query.sources and every row: Row {
    if is_stored(query, row) { agrees(plan, query, row) }
  }
}

pub spec fn fails_alike(plan: Plan, query: Query) -> Bool {
  every row: Row {
    if is_stored(query, row) { fails_on(plan, row) == fails_as_written(query, row) }
  }
}

// A plan that agrees with a query on each row agrees with it on whole tables. `row` has the cells
// of the tables before `at`.
pub proof fn agrees_on_tables(
  plan: Plan,
  query: Query,
  tables: [List<Row>],
  at: Int,
  row: [Value],
) {
  require is_faithful(plan, query), are_stored(query, tables)
  require 0 <= at <= tables.size, row.size == width_of(query.sources, at), is_stored(query, row)

  // It gets at least as far as the query as written, and only finds the lines of the answer.
  spec planned = outcome_of(plan, tables[at..], row)
  claim is_matched_by(outcome_as_written(query, tables[at..], row), planned)
  claim is_matched_by(planned, giving(answer_as_written(query, tables[at..], row)))

  // The plan that `as_written` gives gets no further.
  claim if fails_alike(plan, query) { planned == outcome_as_written(query, tables[at..], row) }

  decreases tables.size - at

  if at < tables.size {
    later = tables[at..][1..]
    prove later == tables[at + 1..]
    prove every cells in tables[at] {
      part = outcome_of(plan, later, row + cells)
      is_matched_by(outcome_as_written(query, later, row + cells), part)
        and is_matched_by(part, giving(answer_as_written(query, later, row + cells)))
        and if fails_alike(plan, query) { part == outcome_as_written(query, later, row + cells) }
    } by {
      prove is_within(cells, query.columns[query.sources[at].start..query.sources[at].end])
      agrees_on_tables(plan, query, tables, at + 1, row + cells)
    }

    parts = tables[at].map(cells => outcome_of(plan, later, row + cells))
    outcome.matched_in_turn(
      tables[at].map(cells => outcome_as_written(query, later, row + cells)),
      parts,
    )
    outcome.matched_in_turn(
      parts,
      tables[at].map(cells => giving(answer_as_written(query, later, row + cells))),
    )
    answers_in_turn(query, tables[at], later, row)
  }
}

proof fn answers_in_turn(query: Query, rows: [Row], later: [List<Row>], row: [Value]) {
  claim in_turn(rows.map(cells => giving(answer_as_written(query, later, row + cells))))
    == giving(rows.flat_map(cells => answer_as_written(query, later, row + cells)))

  if rows.size > 0 { answers_in_turn(query, rows[..rows.size - 1], later, row) }
}

// Once a guard has excluded a row, nothing that's written after the guard can make a plan fail on
// it.
pub proof fn guards_hold(plan: Plan, query: Query, row: [Value], guard: Size) {
  require agrees(plan, query, row), guard < query.filters.size
  require passes_first(query, guard, row), truth_of(query.filters[guard].condition, row) == false
  claim progress(plan.steps, row) is :dropped
}

// The plan that does everything in the order that it was written.
pub fn as_written(query: Query) -> Plan {
  claim joins_in(result.steps) == query.sources and fails_alike(result, query)

  // It fails on just the rows that excuse another plan's failing.
  claim every row: Row {
    if row.size <= query.columns.size {
      agrees(result, query, row) and fails_on(result, row) == fails_as_written(query, row)
    }
  }

  var steps = List<Step>(), joined: Size = 0, kept: Size = 0
  loop {
    invariant joined <= query.sources.size and joins_in(steps) == query.sources[..joined]
    invariant every i in kept..query.filters.size {
      query.filters[i].width >= width_of(query.sources, joined)
    }

    invariant every row: Row {
      is_as_written(query, steps, width_of(query.sources, joined), kept, row)
    }

    next = query.sources.get(joined)
    if query.filters.get(kept) is some(filter)
        and filter.width == (next?.start else query.columns.size) {
      prove every row: Row {
        if filter.width <= row.size {
          truth_of(filter.condition, row[..filter.width]) == truth_of(filter.condition, row)
        }
      } by {
        same_truth(filter.condition, row[..filter.width], row, filter.width, Int.max_value())
      }

      steps.push(:keep(filter.condition))
      kept += 1
    } else if next is some(source) {
      steps.push(:join(source))
      joined += 1
    } else {
      return Plan { steps, outputs: query.outputs }
    }
  }
}

// Whether some steps do to a row just what the query does, up to this width and this many filters.
spec fn is_as_written(query: Query, steps: [Step], width: Int, kept: Int, row: [Value]) -> Bool {
  match progress(steps, row) {
    :failed => fails_as_written(query, row)
    :dropped => not is_selected(query, row) and not fails_as_written(query, row)
    :running(slots) =>
      0 <= width <= row.size and slots == row[..width] and passes_first(query, kept, row)
  }
}

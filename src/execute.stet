// Runs a plan on its tables' rows.
part proofs/execute

import ./expr { Expr, Fault, any_fails, values_of }
import ./frame { Frame }
import ./outcome {
  Outcome, are_enough, fails_within, failure, first_lines, followed_by, giving, in_turn,
}
import ./plan {
  Plan, Progress, Step, agrees_on_tables, fails_alike, is_faithful, joins_in, outcome_of,
  progress_by, slots_in,
}
import ./query {
  Query, answer_as_written, are_stored, fails_somewhere_as_written, fit, outcome_as_written,
  width_of,
}
import ./stages {
  Stage, Stages, after, entries, fails_on_table, inner_values, is_found_by, is_separated,
  outer_values, reached, sources_of, steps_of,
}
import ./value { Row, Value }

// A step or an output that failed, and the slots that it was given. An output counts as a compute.
pub data Stopped { fault: Fault, step: Step, slots: Row }

// A joined table's rows that passed its own steps, with the slots that those added, by their keys.
type Index = Map<Row, List<Row>>

type Run {
  joins: [Stage],
  outputs: [Expr],
  tables: [List<Row>],
  limit: Size?,
  constants: ProofOnly<Row>,
}
  claim @tables.size == @joins.size
  claim every at, stage in @joins {
    is_separated(stage)
      and stage.outer.constant == @constants.size
      and every cells in @tables[at] { cells.size == stage.source.end - stage.source.start }
  }
  claim every at in 1..@joins.size { @joins[at].outer.size == stages.slots_after(@joins[at - 1]) }

pub fn run_query(query: Query, plan: Plan, tables: [List<Row>], limit: Size?) -> List<Row> {
  proved require is_faithful(plan, query) and are_stored(query, tables)

  // A query that succeeds as written succeeds, with the same lines in the same order.
  claim if not fails_somewhere_as_written(query, tables, []) { succeeds }
  claim if succeeds {
    result == first_lines(answer_as_written(query, tables, []), limit)
  }

  // So does one that would only fail after the last line that was asked for.
  claim if not fails_within(outcome_as_written(query, tables, []), limit) { succeeds }

  // With `--as-written`, no failure before that is hidden.
  claim if fails_alike(plan, query) {
    fails == fails_within(outcome_as_written(query, tables, []), limit)
  }

  proof agrees_on_tables(plan, query, tables, 0, [])
  run(plan, tables, limit)
}

// `tables` has the rows for each join, in order. The results are in the order of the first table's
// rows, and then the second's, and so on. With a limit, it stops once it has that many.
pub fn run(plan: Plan, tables: [List<Row>], limit: Size? = none) -> List<Row> {
  proved require fit(tables, joins_in(plan.steps))

  // The stages and the indexes only save time. They add no error, and hide none.
  claim fails == fails_within(outcome_of(plan, tables, []), limit)
  claim if succeeds {
    result == first_lines(outcome_of(plan, tables, []).lines, limit)
  }

  staged = stages.of(plan)
  proof stages.each_is_sound(staged.opening, staged.joins)
  proof stages.without_joins([], staged.opening, [])
  proof nothing_follows(plan, staged, tables, 0, [])
  var start = frame.of([]), results = List<Row>()
  var indexes = List<Index?>.filled(tables.size, none)

  // A join only looks at the limit after it has tried a row, and LIMIT 0 works out no formula.
  if limit != 0 and run_steps(staged.opening, edit start) {
    joining = Run {
      joins: staged.joins,
      outputs: plan.outputs,
      tables,
      limit,
      constants: proof_only(start.slots()),
    }

    proof follows_plan(joining, plan, staged, 0, [])
    joining.join(0, edit indexes, start, edit results)
  }

  results
}

// If a plan succeeds with no limit, it succeeds with one, and gives the first of the same lines.
pub fn limit_gives_first_lines(plan: Plan, tables: [List<Row>], count: Size) -> Bool {
  proved require fit(tables, joins_in(plan.steps))
  claim succeeds and result

  whole = run(plan, tables) catch _ { return true }
  run(plan, tables, count) == whole.first_items(count)
}

// `indexes` starts with this join's.
fn Run.join(self, at: Size, edit indexes: [Index?], outer: Frame, edit results: List<Row>) {
  require outer.size() <= Size.max_items()  // An index is only known to serve what fits in a list.

  spec slots = outer.slots()
  proved require reach(self, at, slots) and are_current(self, at, indexes)
  proved require not are_enough(results, @limit)

  spec so_far = followed_by(giving(old results), outcome_from(self, at, slots))
  claim fails == fails_within(so_far, @limit)
  claim if succeeds { results == first_lines(so_far.lines, @limit) }
  claim if succeeds { are_current(self, at, indexes) }

  stage = @joins.get(at) else return results.push(evaluate_all(@outputs, outer))
  proof joins_whole_table(self, at, slots)
  if stage.on_table.is_empty() and stage.keys.is_empty() {
    return @join_rows(at, @tables[at], edit indexes[1..], outer, edit results)
  }

  proof lookup_loses_nothing(self, at, @tables[at], slots)

  // The index waits for a row to get this far. If none does, the query as written wouldn't run the
  // table's own steps either, and they may be ones that fail.
  if indexes[0] is none {
    indexes[0] = @make_index(at, edit indexes[1..], outer, edit results)
    if @joins_while_indexing() { return }
  }

  if indexes[0] is some(index) and index.get(wanted_by(outer, stage)) is some(rows) {
    @join_rows(at, rows, edit indexes[1..], outer, edit results)
  }
}

// Whether the first row to reach a join is paired with each of its matches as that goes into the
// index. A query with a limit needs that, so that the table's own steps don't run past the limit.
//
// This also decides which of two failures is named, so users would notice a change. With a limit,
// it's the first in the order of the rows. Without one, the table's own steps run on all of its
// rows first, so a failure there is named ahead of one on an earlier pair.
fn Run.joins_while_indexing(self) -> Bool { @limit is not none }

// The values that a row looks up in a joined table's index.
fn wanted_by(outer: Frame, stage: Stage) -> Row {
  claim result == outer_values(stage.keys, outer.slots())

  stage.keys.map(key => copy outer.get(key.outer))
}

// A join by key calls this for each row, often with one match, so the call would show.
inline fn Run.join_rows(
  self,
  at: Size,
  rows: [Row],
  edit later: [Index?],
  outer: Frame,
  edit results: List<Row>,
) {
  spec slots = outer.slots()
  proved require at < @joins.size and reach(self, at, slots) and fill(self, at, rows)
  proved require are_current(self, at + 1, later) and not are_enough(results, @limit)

  spec steps = @joins[at].on_pairs
  spec so_far = followed_by(giving(old results), outcome_with(self, at, steps, rows, slots))
  claim fails == fails_within(so_far, @limit)
  claim if succeeds { results == first_lines(so_far.lines, @limit) }
  claim if succeeds { are_current(self, at + 1, later) }

  stage = @joins[at]
  var pair = outer.joined_to([])
  for done, row in rows {
    invariant pair.earlier_slots() == slots and are_current(self, at + 1, later)
    invariant not are_enough(results, @limit)
    invariant giving(results)
      == followed_by(giving(old results), outcome_with(self, at, steps, rows[..done], slots))

    proof starts_with_rows(self, at, steps, rows, slots, done + 1)
    pair.start_again(row)
    if run_steps(stage.on_pairs, edit pair) { @join(at + 1, edit later, pair, edit results) }
    if results.size == @limit { return }
  }
}

spec fn is_index(index: Index, stage: Stage, rows: [Row], slots: [Value]) -> Bool {
  not fails_on_table(stage, rows, slots) and every values: Row {
    (index.get(values) else []) == entries(stage, rows, slots, values)
  }
}

// Indexes a table, for `outer` and the rows that follow it. Returns none if it's joining `outer` as
// it goes, and stops at the limit.
fn Run.make_index(
  self,
  at: Size,
  edit later: [Index?],
  outer: Frame,
  edit results: List<Row>,
) -> Index? {
  spec slots = outer.slots()
  proved require at < @joins.size and reach(self, at, slots)
  proved require are_current(self, at + 1, later) and not are_enough(results, @limit)

  spec so_far = followed_by(giving(old results), outcome_of_indexing(self, at, @tables[at], slots))
  claim fails == fails_within(so_far, @limit)
  claim if succeeds { results == first_lines(so_far.lines, @limit) }
  claim if succeeds { are_current(self, at + 1, later) }
  claim if succeeds and result is some(made) { serves(self, at, made) }
  claim if succeeds and result is none { @joins_while_indexing() }

  stage = @joins[at]
  wanted = wanted_by(outer, stage)
  var index = Index()
  for done, row in @tables[at] {
    invariant are_current(self, at + 1, later)
    invariant is_index(index, stage, @tables[at][..done], slots)
    invariant not are_enough(results, @limit)
    invariant giving(results)
      == followed_by(giving(old results), outcome_of_indexing(self, at, @tables[at][..done], slots))

    proof starts_with_rows(self, at, steps_of(stage), @tables[at], slots, done + 1)
    proof stages.lookup_is_faithful(stage, slots, row)
    (values, cells) = entry_for(stage, row, outer) else continue
    if @joins_while_indexing() and values == wanted {
      @join_rows(at, [cells], edit later, outer, edit results)
      if results.size == @limit { return none }
    }

    index.get_or_insert(values, []).push(cells)
  }

  proof serves_all(self, at, index, slots)
  index
}

// Runs a table's own steps on one of its rows. If the row could match another, returns the values
// of its keys, and its cells with the slots that those steps added.
fn entry_for(stage: Stage, row: Row, outer: Frame) -> (Row, Row)? {
  require outer.size() == stage.outer.size
  claim match after(stage.on_table, outer.slots() + row) {
    :running(next) => succeeds
      and if result is some((values, cells)) {
        is_found_by(values, stage.keys, next) and cells == next[stage.outer.size..]
      } else {
        inner_values(stage.keys, next).has(:null)
      }
    :dropped => succeeds and result is none
    :failed => fails
  }

  var pair = outer.joined_to(row)
  if not run_steps(stage.on_table, edit pair) { return none }
  values = stage.keys.map(key => copy pair.get(key.inner))

  // NULL is equal to nothing, not even NULL.
  if values.has(:null) { none } else { (values, pair.copy_from(stage.outer.size)) }
}

// Returns whether the row gets through all the steps.
fn run_steps(steps: [Step], edit row: Frame) -> Bool {
  spec start = (old row).slots()
  claim match after(steps, start) {
    :running(next) => succeeds and result and row.slots() == next
    :dropped => succeeds and not result
    :failed => fails
  }

  claim row.earlier_slots() == (old row).earlier_slots()

  for at, step in steps {
    invariant after(steps[..at], start) == :running(row.slots())

    proof stages.after_both(steps[..at + 1], steps[at + 1..], start)
    goes_on = run_step(step, edit row) catch fault {
      fail Stopped { fault, step, slots: row.copy_from(0) }
    }

    if not goes_on { return false }
  }

  true
}

fn run_step(step: Step, edit row: Frame) -> Bool {
  // It does what the planner's claims take a step to do.
  claim match progress_by(step, (old row).slots(), []) {
    :running(next) => succeeds and result and row.slots() == next
    :dropped => succeeds and not result
    :failed => fails
  }

  match step {
    :join(_) => panic("a stage has no join among its steps")
    :keep(condition) => condition.passes_in(row)
    :compute(expr) => {
      row.push(expr.evaluate_in(row))
      true
    }
  }
}

fn evaluate_all(outputs: [Expr], row: Frame) -> Row {
  claim fails == any_fails(outputs, row.slots())
  claim if succeeds { result == values_of(outputs, row.slots()) }

  outputs.map(output => {
    output.evaluate_in(row) catch fault {
      fail Stopped { fault, step: :compute(output), slots: row.copy_from(0) }
    }
  })
}

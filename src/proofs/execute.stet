// Says what a run would do with no indexes, and shows that they make no difference.
part of execute

// What comes of a row with these slots, once it has reached a join.
spec fn outcome_from(run: Run, at: Int, slots: [Value]) -> Outcome {
  decreases run.joins.size - at

  stage = run.joins.get(at) else {
    return if any_fails(run.outputs, slots) {
      failure()
    } else {
      giving([values_of(run.outputs, slots)])
    }
  }

  in_turn(run.tables[at].map(cells => match after(steps_of(stage), slots + cells) {
    :running(next) => outcome_from(run, at + 1, next)
    :dropped => giving([])
    :failed => failure()
  }))
}

// The same, for a row that has been through that join's steps.
spec fn outcome_after(run: Run, at: Int, so_far: Progress) -> Outcome {
  match so_far {
    :running(slots) => outcome_from(run, at + 1, slots)
    :dropped => giving([])
    :failed => failure()
  }
}

// The same, if just these rows are joined, and just these steps are left to run.
spec fn outcome_with(
  run: Run,
  at: Int,
  steps: [Step],
  rows: [List<Value>],
  slots: [Value],
) -> Outcome {
  last = rows.last() else return giving([])
  earlier = outcome_with(run, at, steps, rows[..rows.size - 1], slots)
  followed_by(earlier, outcome_after(run, at, after(steps, slots + last)))
}

// What comes of putting these rows in a join's index, when a row with these slots has reached it.
spec fn outcome_of_indexing(run: Run, at: Size, rows: [Row], slots: [Value]) -> Outcome {
  stage = run.joins.get(at) else return giving([])
  if run.limit is not none { return outcome_with(run, at, steps_of(stage), rows, slots) }
  if fails_on_table(stage, rows, slots) { failure() } else { giving([]) }
}

proof fn is_in_turn(run: Run, at: Int, steps: [Step], rows: [List<Value>], slots: [Value]) {
  claim outcome_with(run, at, steps, rows, slots)
    == in_turn(rows.map(cells => outcome_after(run, at, after(steps, slots + cells))))

  if rows.size > 0 { is_in_turn(run, at, steps, rows[..rows.size - 1], slots) }
}

proof fn joins_whole_table(run: Run, at: Size, slots: [Value]) {
  require at < run.joins.size
  claim outcome_from(run, at, slots)
    == outcome_with(run, at, steps_of(run.joins[at]), run.tables[at], slots)

  is_in_turn(run, at, steps_of(run.joins[at]), run.tables[at], slots)
}

// Later rows take no line away, and add none after a failure.
proof fn starts_with_rows(
  run: Run,
  at: Int,
  steps: [Step],
  rows: [List<Value>],
  slots: [Value],
  count: Int,
) {
  require 0 <= count <= rows.size

  spec start = outcome_with(run, at, steps, rows[..count], slots)
  spec whole = outcome_with(run, at, steps, rows, slots)
  claim start.lines.is_prefix_of(whole.lines) and if start.has_failed { whole == start }

  if count < rows.size {
    starts_with_rows(run, at, steps, rows[..rows.size - 1], slots, count)
  }
}

// Whether these could be the slots of a row that reaches a join.
spec fn reach(run: Run, at: Int, slots: [Value]) -> Bool {
  run.constants.is_prefix_of(slots)
    and if run.joins.get(at) is some(stage) { slots.size == stage.outer.size }
}

// Whether joining each of these rows fills the slots that the next join expects.
spec fn fill(run: Run, at: Int, rows: [List<Value>]) -> Bool {
  if run.joins.get(at) is some(stage) and run.joins.get(at + 1) is some(next) {
    every cells in rows {
      stage.outer.size + cells.size + slots_in(stage.on_pairs) == next.outer.size
    }
  }
}

spec fn serves(run: Run, at: Int, index: Index) -> Bool {
  0 <= at < run.joins.size and every slots: Row {
    if reach(run, at, slots) { is_index(index, run.joins[at], run.tables[at], slots) }
  }
}

// No index that's kept for the joins from this one on is ever stale.
spec fn are_current(run: Run, at: Int, indexes: [Index?]) -> Bool {
  at + indexes.size == run.joins.size and every i, kept in indexes {
    if kept is some(index) { serves(run, at + i, index) }
  }
}

proof fn serves_all(run: Run, at: Size, index: Index, slots: [Value]) {
  require at < run.joins.size, reach(run, at, slots)
  require is_index(index, run.joins[at], run.tables[at], slots)
  claim serves(run, at, index)

  (stage, rows) = (run.joins[at], run.tables[at])
  prove every other: Row {
    if reach(run, at, other) { is_index(index, stage, rows, other) }
  } by {
    stages.same_entries(stage, rows, slots, other, [])
    prove every values: Row {
      entries(stage, rows, slots, values) == entries(stage, rows, other, values)
    } by {
      stages.same_entries(stage, rows, slots, other, values)
    }
  }
}

proof fn lookup_loses_nothing(run: Run, at: Size, rows: [Row], slots: [Value]) {
  require at < run.joins.size, reach(run, at, slots)

  spec stage = run.joins[at]
  spec found = entries(stage, rows, slots, outer_values(stage.keys, slots))
  spec whole = outcome_with(run, at, steps_of(stage), rows, slots)
  claim if fails_on_table(stage, rows, slots) {
    whole.has_failed
  } else {
    outcome_with(run, at, stage.on_pairs, found, slots) == whole
  }

  claim if (every cells in rows { cells.size == stage.source.end - stage.source.start }) {
    fill(run, at, found)
  }

  if rows.last() is some(last) {
    lookup_loses_nothing(run, at, rows[..rows.size - 1], slots)
    stages.lookup_is_faithful(stage, slots, last)
  }
}

// The nested loops do what the plan would on each joined row by itself.
proof fn follows_plan(run: Run, chosen: Plan, split: Stages, at: Int, row: [Value]) {
  require run.joins == split.joins, run.outputs == chosen.outputs
  require stages.in_order(split.opening, split.joins) == chosen.steps
  require stages.are_sound(split.opening, split.joins), fit(run.tables, sources_of(split.joins))
  require 0 <= at <= run.joins.size, row.size == width_of(sources_of(split.joins), at)
  claim outcome_of(chosen, run.tables[at..], row)
    == outcome_after(run, at - 1, reached(split, at, row))
  decreases run.joins.size - at

  if at < run.joins.size {
    prove sources_of(split.joins)[at] == split.joins[at].source
    stages.stops_short(split, at, row)
    later = run.tables[at..][1..]
    prove later == run.tables[at + 1..]
    if reached(split, at, row) is :running(slots) {
      prove every cells in run.tables[at] {
        next = after(steps_of(run.joins[at]), slots + cells)
        outcome_of(chosen, later, row + cells) == outcome_after(run, at, next)
      } by {
        stages.carries_on(split, at, row, cells)
        follows_plan(run, chosen, split, at + 1, row + cells)
      }
    } else {
      nothing_follows(chosen, split, run.tables, at, row)
    }
  }
}

// Once a row has been stopped, so has every row that would come of joining more to it.
proof fn nothing_follows(chosen: Plan, split: Stages, tables: [List<Row>], at: Int, row: [Value]) {
  require stages.in_order(split.opening, split.joins) == chosen.steps
  require stages.are_sound(split.opening, split.joins), fit(tables, sources_of(split.joins))
  require 0 <= at <= tables.size, row.size == width_of(sources_of(split.joins), at)
  claim if reached(split, at, row) is not :running(_) {
    outcome_of(chosen, tables[at..], row)
      == if reached(split, at, row) is :failed { failure() } else { giving([]) }
  }

  decreases tables.size - at

  if at < tables.size { stages.stops_short(split, at, row) }
  if at < tables.size and reached(split, at, row) is :dropped {
    later = tables[at..][1..]
    prove every cells in tables[at] { outcome_of(chosen, later, row + cells) == giving([]) } by {
      stages.carries_on(split, at, row, cells)
      nothing_follows(chosen, split, tables, at + 1, row + cells)
    }
  }
}

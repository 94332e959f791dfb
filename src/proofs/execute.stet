// Says what a run would do with no indexes, and shows that they make no difference.
part of execute

// The lines of the answer that come from a row with these slots, once it has reached a join.
spec fn lines_from(run: Run, at: Int, slots: [Value]) -> [List<Value>] {
  decreases run.joins.size - at

  stage = run.joins.get(at) else return [values_of(run.outputs, slots)]
  run.tables[at].flat_map(cells => {
    if after(steps_of(stage), slots + cells) is :running(next) {
      lines_from(run, at + 1, next)
    } else {
      []
    }
  })
}

spec fn fails_from(run: Run, at: Int, slots: [Value]) -> Bool {
  decreases run.joins.size - at

  stage = run.joins.get(at) else return any_fails(run.outputs, slots)
  any cells in run.tables[at] {
    match after(steps_of(stage), slots + cells) {
      :running(next) => fails_from(run, at + 1, next)
      :dropped => false
      :failed => true
    }
  }
}

// The same, for a row that has been through that join's steps.
spec fn lines_after(run: Run, at: Int, so_far: Progress) -> [List<Value>] {
  if so_far is :running(slots) { lines_from(run, at + 1, slots) } else { [] }
}

spec fn fails_after(run: Run, at: Int, so_far: Progress) -> Bool {
  so_far is :failed or (so_far is :running(slots) and fails_from(run, at + 1, slots))
}

// The same, if just these rows are joined, and just the steps on pairs are left to run.
spec fn lines_with(run: Run, at: Int, rows: [List<Value>], slots: [Value]) -> [List<Value>] {
  stage = run.joins.get(at) else return []
  rows.flat_map(cells => lines_after(run, at, after(stage.on_pairs, slots + cells)))
}

spec fn fails_with(run: Run, at: Int, rows: [List<Value>], slots: [Value]) -> Bool {
  stage = run.joins.get(at) else return false
  any cells in rows { fails_after(run, at, after(stage.on_pairs, slots + cells)) }
}

// Whether these could be the slots of a row that reaches a join.
spec fn reach(run: Run, at: Int, slots: [Value]) -> Bool {
  run.constants.is_prefix_of(slots)
    and if run.joins.get(at) is some(stage) { slots.size == stage.outer.size }
}

// Whether joining each of these rows fills the slots that the next join expects.
spec fn fill(run: Run, at: Int, rows: [List<Value>]) -> Bool {
  if run.joins.get(at) is some(stage) and run.joins.get(at + 1) is some(next) {
    every cells in rows {
      stage.outer.size + cells.size + slots_in(stage.on_pairs) == next.outer.size
    }
  }
}

spec fn serves(run: Run, at: Int, index: Index) -> Bool {
  0 <= at < run.joins.size and every slots: Row {
    if reach(run, at, slots) { is_index(index, run.joins[at], run.tables[at], slots) }
  }
}

// No index that's kept for the joins from this one on is ever stale.
spec fn are_current(run: Run, at: Int, indexes: [Index?]) -> Bool {
  at + indexes.size == run.joins.size and every i, kept in indexes {
    if kept is some(index) { serves(run, at + i, index) }
  }
}

proof fn serves_all(run: Run, at: Size, index: Index, slots: [Value]) {
  require at < run.joins.size, reach(run, at, slots)
  require is_index(index, run.joins[at], run.tables[at], slots)
  claim serves(run, at, index)

  (stage, rows) = (run.joins[at], run.tables[at])
  prove every other: Row {
    if reach(run, at, other) { is_index(index, stage, rows, other) }
  } by {
    stages.same_entries(stage, rows, slots, other, [])
    prove every values: Row {
      entries(stage, rows, slots, values) == entries(stage, rows, other, values)
    } by {
      stages.same_entries(stage, rows, slots, other, values)
    }
  }
}

proof fn lookup_loses_nothing(run: Run, at: Size, rows: [Row], slots: [Value]) {
  require at < run.joins.size, reach(run, at, slots)

  spec stage = run.joins[at]
  spec found = entries(stage, rows, slots, outer_values(stage.keys, slots))
  claim lines_with(run, at, found, slots)
    == rows.flat_map(cells => lines_after(run, at, after(steps_of(stage), slots + cells)))
  claim (fails_on_table(stage, rows, slots) or fails_with(run, at, found, slots))
    == any cells in rows { fails_after(run, at, after(steps_of(stage), slots + cells)) }
  claim if (every cells in rows { cells.size == stage.source.end - stage.source.start }) {
    fill(run, at, found)
  }

  if rows.last() is some(last) {
    lookup_loses_nothing(run, at, rows[..rows.size - 1], slots)
    stages.lookup_is_faithful(stage, slots, last)
  }
}

// The nested loops do what the plan would on each joined row by itself.
proof fn follows_plan(run: Run, chosen: Plan, split: Stages, at: Int, row: [Value]) {
  require run.joins == split.joins, run.outputs == chosen.outputs
  require stages.in_order(split.opening, split.joins) == chosen.steps
  require stages.are_sound(split.opening, split.joins), fit(run.tables, sources_of(split.joins))
  require 0 <= at <= run.joins.size, row.size == width_of(sources_of(split.joins), at)
  claim answer(chosen, run.tables[at..], row) == lines_after(run, at - 1, reached(split, at, row))
  claim fails_somewhere(chosen, run.tables[at..], row)
    == fails_after(run, at - 1, reached(split, at, row))
  decreases run.joins.size - at

  if at < run.joins.size {
    prove sources_of(split.joins)[at] == split.joins[at].source
    stages.stops_short(split, at, row)
    later = run.tables[at..][1..]
    prove later == run.tables[at + 1..]
    if reached(split, at, row) is :running(slots) {
      prove every cells in run.tables[at] {
        next = after(steps_of(run.joins[at]), slots + cells)
        answer(chosen, later, row + cells) == lines_after(run, at, next)
          and fails_somewhere(chosen, later, row + cells) == fails_after(run, at, next)
      } by {
        stages.carries_on(split, at, row, cells)
        follows_plan(run, chosen, split, at + 1, row + cells)
      }
    } else {
      nothing_follows(chosen, split, run.tables, at, row)
    }
  }
}

// Once a row has been stopped, so has every row that would come of joining more to it.
proof fn nothing_follows(chosen: Plan, split: Stages, tables: [List<Row>], at: Int, row: [Value]) {
  require stages.in_order(split.opening, split.joins) == chosen.steps
  require stages.are_sound(split.opening, split.joins), fit(tables, sources_of(split.joins))
  require 0 <= at <= tables.size, row.size == width_of(sources_of(split.joins), at)
  claim if reached(split, at, row) is not :running(_) {
    answer(chosen, tables[at..], row).is_empty()
      and fails_somewhere(chosen, tables[at..], row) == (reached(split, at, row) is :failed)
  }

  decreases tables.size - at

  if at < tables.size and reached(split, at, row) is not :running(_) {
    stages.stops_short(split, at, row)
    later = tables[at..][1..]
    prove every cells in tables[at] {
      answer(chosen, later, row + cells).is_empty()
        and fails_somewhere(chosen, later, row + cells) == (reached(split, at, row) is :failed)
    } by {
      stages.carries_on(split, at, row, cells)
      nothing_follows(chosen, split, tables, at + 1, row + cells)
    }
  }
}

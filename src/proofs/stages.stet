part of stages

pub proof fn after_both(first: [Step], second: [Step], slots: [Value]) {
  claim after(first + second, slots)
    == if after(first, slots) is :running(next) { after(second, next) } else { after(first, slots) }
}

pub proof fn slots_in_both(first: [Step], second: [Step]) {
  claim slots_in(first + second) == slots_in(first) + slots_in(second)
}

// A table's own steps do the same to its cells, whichever row they're joined to.
proof fn same_progress(steps: [Step], outer: Outer, a: [Value], b: [Value], cells: [Value]) {
  require are_alike(outer, a, b), has_no_join(steps)
  require every step in steps { step_avoids(step, outer.constant, outer.size) }
  claim match after(steps, a + cells) {
    :running(next) => after(steps, b + cells) == :running(b + next[a.size..])
    else => after(steps, b + cells) == after(steps, a + cells)
  }

  if steps.last() is some(last) {
    earlier = steps[..steps.size - 1]
    same_progress(earlier, outer, a, b, cells)
    if after(earlier, a + cells) is :running(next) {
      other = b + next[a.size..]
      match last {
        :join(_) => {}
        :keep(condition) => same_truth(condition, next, other, outer.constant, outer.size)
        :compute(expr) => same_value(expr, next, other, outer.constant, outer.size)
      }
    }
  }
}

// So an index that's made for one row serves for all the others.
pub proof fn same_entries(stage: Stage, rows: [Row], a: [Value], b: [Value], values: [Value]) {
  require is_separated(stage), are_alike(stage.outer, a, b)
  claim entries(stage, rows, a, values) == entries(stage, rows, b, values)
  claim fails_on_table(stage, rows, a) == fails_on_table(stage, rows, b)

  if rows.last() is some(last) {
    same_entries(stage, rows[..rows.size - 1], a, b, values)
    same_progress(stage.on_table, stage.outer, a, b, last)
  }
}

proof fn keys_are_compared(keys: [Key], outer: Outer, slots: [Value]) {
  require every key in keys { is_key(key, outer) }
  claim after(key_steps(keys), slots)
    == if (every key in keys {
      slot(slots, key.outer) == slot(slots, key.inner) and slot(slots, key.inner) is not :null
    }) {
      Progress.running(slots)
    } else {
      Progress.dropped
    }

  if keys.size > 0 { keys_are_compared(keys[..keys.size - 1], outer, slots) }
}

// Looking a row up does what comparing its keys would.
pub proof fn lookup_is_faithful(stage: Stage, slots: [Value], cells: [Value]) {
  require is_separated(stage), slots.size == stage.outer.size
  claim after(steps_of(stage), slots + cells) == match after(stage.on_table, slots + cells) {
    :running(next) if is_found_by(outer_values(stage.keys, slots), stage.keys, next) =>
      after(stage.on_pairs, slots + next[slots.size..])
    :failed => Progress.failed
    else => Progress.dropped
  }

  after_both(stage.on_table + key_steps(stage.keys), stage.on_pairs, slots + cells)
  after_both(stage.on_table, key_steps(stage.keys), slots + cells)
  if after(stage.on_table, slots + cells) is :running(next) {
    keys_are_compared(stage.keys, stage.outer, next)
    prove slots + next[slots.size..] == next
    prove outer_values(stage.keys, slots) == outer_values(stage.keys, next)
  }
}

pub proof fn without_joins(first: [Step], second: [Step], row: [Value]) {
  require has_no_join(second)
  claim joins_in(first + second) == joins_in(first)
  claim progress(first + second, row)
    == if progress(first, row) is :running(slots) {
      after(second, slots)
    } else {
      progress(first, row)
    }
}

proof fn stays_stopped(steps: [Step], count: Int, row: [Value]) {
  require 0 <= count <= steps.size
  claim progress(steps[..count], row) is :running(_)
    or progress(steps, row) == progress(steps[..count], row)
}

proof fn slots_of_stage(before: [Step], stage: Stage) {
  require stage.outer.size == slots_in(before)
  claim slots_in(before + [Step.join(stage.source)] + steps_of(stage)) == slots_after(stage)

  slots_in_both(stage.on_table + key_steps(stage.keys), stage.on_pairs)
}

pub proof fn each_is_sound(opening: [Step], joins: [Stage]) {
  require are_sound(opening, joins)
  claim has_no_join(opening) and joins_in(in_order(opening, joins)) == sources_of(joins)
  claim every stage in joins {
    is_separated(stage) and stage.outer.constant == slots_in(opening)
  }

  claim if joins.first() is some(first) { first.outer.size == slots_in(opening) }
  claim every at in 1..joins.size { joins[at].outer.size == slots_after(joins[at - 1]) }
  claim if joins.last() is some(last) { slots_in(in_order(opening, joins)) == slots_after(last) }

  if joins.last() is some(last) {
    earlier = joins[..joins.size - 1]
    each_is_sound(opening, earlier)
    slots_of_stage(in_order(opening, earlier), last)
    without_joins(in_order(opening, earlier) + [Step.join(last.source)], steps_of(last), [])
  }
}

proof fn starts_with_stages(opening: [Step], joins: [Stage], count: Int) {
  require 0 <= count <= joins.size
  claim in_order(opening, joins[..count]).is_prefix_of(in_order(opening, joins))

  if count < joins.size { starts_with_stages(opening, joins[..joins.size - 1], count) }
}

// How far the first few stages get with a joined row.
pub spec fn reached(split: Stages, count: Int, row: [Value]) -> Progress {
  if not 0 <= count <= split.joins.size { return :dropped }
  progress(in_order(split.opening, split.joins[..count]), row)
}

proof fn one_more_stage(split: Stages, at: Int, row: [Value]) {
  require are_sound(split.opening, split.joins), 0 <= at < split.joins.size

  spec stage = split.joins[at]
  claim reached(split, at + 1, row) == match reached(split, at, row) {
    :running(slots) if stage.source.end <= row.size =>
      after(steps_of(stage), slots + row[stage.source.start..stage.source.end])
    :failed => Progress.failed
    else => Progress.dropped
  }

  each_is_sound(split.opening, split.joins)
  without_joins(
    in_order(split.opening, split.joins[..at]) + [Step.join(stage.source)],
    steps_of(stage),
    row,
  )
}

proof fn later_cells_are_ignored(split: Stages, count: Int, row: [Value], cells: [Value]) {
  require are_sound(split.opening, split.joins), are_end_to_end(sources_of(split.joins))
  require 0 <= count <= split.joins.size, width_of(sources_of(split.joins), count) <= row.size
  claim reached(split, count, row + cells) == reached(split, count, row)

  if count == 0 {
    each_is_sound(split.opening, split.joins)
    without_joins([], split.opening, row)
    without_joins([], split.opening, row + cells)
  } else {
    later_cells_are_ignored(split, count - 1, row, cells)
    one_more_stage(split, count - 1, row)
    one_more_stage(split, count - 1, row + cells)
  }
}

// What the earlier stages did for a row needn't be done again for each row that's joined to it.
pub proof fn carries_on(split: Stages, at: Int, row: [Value], cells: [Value]) {
  require are_sound(split.opening, split.joins), are_end_to_end(sources_of(split.joins))
  require 0 <= at < split.joins.size, row.size == split.joins[at].source.start
  require row.size + cells.size == split.joins[at].source.end
  claim reached(split, at + 1, row + cells)
    == if reached(split, at, row) is :running(slots) {
      after(steps_of(split.joins[at]), slots + cells)
    } else {
      reached(split, at, row)
    }

  later_cells_are_ignored(split, at, row, cells)
  one_more_stage(split, at, row + cells)
}

// A row that's too short for a join gets no further.
pub proof fn stops_short(split: Stages, at: Int, row: [Value]) {
  require are_sound(split.opening, split.joins)
  require 0 <= at < split.joins.size, row.size < split.joins[at].source.end
  claim progress(in_order(split.opening, split.joins), row)
    == if reached(split, at, row) is :failed { Progress.failed } else { Progress.dropped }

  one_more_stage(split, at, row)
  starts_with_stages(split.opening, split.joins, at + 1)
  stays_stopped(
    in_order(split.opening, split.joins),
    in_order(split.opening, split.joins[..at + 1]).size,
    row,
  )
}

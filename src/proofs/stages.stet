part of stages

pub proof fn after_both(first: [Step], second: [Step], slots: [Value]) {
  claim after(first + second, slots)
    == if after(first, slots) is :running(next) { after(second, next) } else { after(first, slots) }
}

pub proof fn slots_in_both(first: [Step], second: [Step]) {
  claim slots_in(first + second) == slots_in(first) + slots_in(second)
}

spec fn differ_only(a: [Value], b: [Value], from: Int, to: Int) -> Bool {
  a.size == b.size and every i in 0..a.size { from <= i < to or a[i] == b[i] }
}

proof fn same_value(expr: Expr, a: [Value], b: [Value], from: Int, to: Int) {
  require avoids(expr, from, to), differ_only(a, b, from, to)
  claim value_of(expr, a) == value_of(expr, b)

  match expr {
    :constant(_) | :column(_) => {}
    :unary(_, x) => same_value(x, a, b, from, to)
    :binary(_, x, y) | :fallback(x, y) => {
      same_value(x, a, b, from, to)
      same_value(y, a, b, from, to)
    }
    :choice(when, x, y) => {
      same_truth(when, a, b, from, to)
      same_value(x, a, b, from, to)
      same_value(y, a, b, from, to)
    }
  }
}

proof fn same_truth(condition: Condition, a: [Value], b: [Value], from: Int, to: Int) {
  require condition_avoids(condition, from, to), differ_only(a, b, from, to)
  claim truth_of(condition, a) == truth_of(condition, b)

  match condition {
    :compare(_, x, y) => {
      same_value(x, a, b, from, to)
      same_value(y, a, b, from, to)
    }
    :has_form(_, x) => same_value(x, a, b, from, to)
    :both(x, y) | :either(x, y) => {
      same_truth(x, a, b, from, to)
      same_truth(y, a, b, from, to)
    }
  }
}

// A table's own steps do the same to its cells, whichever row they're joined to.
proof fn same_progress(steps: [Step], outer: Outer, a: [Value], b: [Value], cells: [Value]) {
  require are_alike(outer, a, b), has_no_join(steps)
  require every step in steps { step_avoids(step, outer.constant, outer.size) }
  claim match after(steps, a + cells) {
    :running(next) => after(steps, b + cells) == :running(b + next[a.size..])
    else => after(steps, b + cells) == after(steps, a + cells)
  }

  if steps.last() is some(last) {
    earlier = steps[..steps.size - 1]
    same_progress(earlier, outer, a, b, cells)
    if after(earlier, a + cells) is :running(next) {
      other = b + next[a.size..]
      match last {
        :join(_) => {}
        :keep(condition) => same_truth(condition, next, other, outer.constant, outer.size)
        :compute(expr) => same_value(expr, next, other, outer.constant, outer.size)
      }
    }
  }
}

// So an index that's made for one row serves for all the others.
pub proof fn same_entries(stage: Stage, rows: [Row], a: [Value], b: [Value], values: [Value]) {
  require is_separated(stage), are_alike(stage.outer, a, b)
  claim entries(stage, rows, a, values) == entries(stage, rows, b, values)
  claim fails_on_table(stage, rows, a) == fails_on_table(stage, rows, b)

  if rows.last() is some(last) {
    same_entries(stage, rows[..rows.size - 1], a, b, values)
    same_progress(stage.on_table, stage.outer, a, b, last)
  }
}

proof fn keys_are_compared(keys: [Key], outer: Outer, slots: [Value]) {
  require every key in keys { is_key(key, outer) }
  claim after(key_steps(keys), slots)
    == if (every key in keys {
      slot(slots, key.outer) == slot(slots, key.inner) and slot(slots, key.inner) is not :null
    }) {
      Progress.running(slots)
    } else {
      Progress.dropped
    }

  if keys.size > 0 {
    keys_are_compared(keys[..keys.size - 1], outer, slots)
    prove key_steps(keys)[..keys.size - 1] == key_steps(keys[..keys.size - 1])
  }
}

// Looking a row up does what comparing its keys would.
pub proof fn lookup_is_faithful(stage: Stage, slots: [Value], cells: [Value]) {
  require is_separated(stage), slots.size == stage.outer.size
  claim after(steps_of(stage), slots + cells) == match after(stage.on_table, slots + cells) {
    :running(next) if is_found_by(outer_values(stage.keys, slots), stage.keys, next) =>
      after(stage.on_pairs, slots + next[slots.size..])
    :failed => Progress.failed
    else => Progress.dropped
  }

  after_both(stage.on_table + key_steps(stage.keys), stage.on_pairs, slots + cells)
  after_both(stage.on_table, key_steps(stage.keys), slots + cells)
  if after(stage.on_table, slots + cells) is :running(next) {
    keys_are_compared(stage.keys, stage.outer, next)
    prove slots + next[slots.size..] == next
    prove outer_values(stage.keys, slots) == outer_values(stage.keys, next)
  }
}

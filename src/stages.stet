// Splits a plan at its joins, and finds the steps that needn't run for every pair of rows. This
// only saves repeating a step on the same values, and `execute.run` claims that it brings no new
// errors.
part proofs/stages

import ./expr { Comparison, Condition, Expr, all_avoid, same_truth, same_value }
import ./plan { Plan, Progress, Step, joins_in, progress, progress_by, slots_in, step_avoids }
import ./query { Source, are_end_to_end, width_of }
import ./value { Row, Value }

// The slots that are filled when a table is joined. The first `constant` of them were computed
// before any table, and so are the same for every row.
pub data Outer { constant: Size, size: Size }

// Two slots that have to be equal, so that the joined table's rows can be looked up by one of them.
pub data Key { outer: Size, inner: Size, condition: Condition }

// A join and the steps up to the next, in order.
pub data Stage {
  source: Source,
  outer: Outer,
  on_table: List<Step> = [],  // These run once for each of the table's rows.
  keys: List<Key> = [],
  on_pairs: List<Step> = [],
}

pub data Stages { opening: List<Step> = [], joins: List<Stage> = [] }

pub spec fn key_steps(keys: [Key]) -> [Step] { keys.map(key => Step.keep(key.condition)) }

pub spec fn steps_of(stage: Stage) -> [Step] {
  stage.on_table + key_steps(stage.keys) + stage.on_pairs
}

pub spec fn slots_after(stage: Stage) -> Int {
  width = stage.source.end - stage.source.start
  stage.outer.size + width + slots_in(stage.on_table) + slots_in(stage.on_pairs)
}

// The steps of a plan that has been split, put together again.
pub spec fn in_order(opening: [Step], joins: [Stage]) -> [Step] {
  last = joins.last() else return opening
  in_order(opening, joins[..joins.size - 1]) + [Step.join(last.source)] + steps_of(last)
}

pub spec fn sources_of(joins: [Stage]) -> [Source] { joins.map(stage => stage.source) }

pub spec fn has_no_join(steps: [Step]) -> Bool {
  every step in steps { step is not :join(_) }
}

pub spec fn is_key(key: Key, outer: Outer) -> Bool {
  key.condition is :compare(comparison, :column(a), :column(b))
    and comparison == (Comparison { equal: true })
    and key.outer == min(a, b)
    and key.inner == max(a, b)
    and key.outer < outer.size <= key.inner
}

// The table's own steps use nothing from another table, and each key has a slot on either side.
pub spec fn is_separated(stage: Stage) -> Bool {
  has_no_join(stage.on_table)
    and has_no_join(stage.on_pairs)
    and (every step in stage.on_table { step_avoids(step, stage.outer.constant, stage.outer.size) })
    and every key in stage.keys { is_key(key, stage.outer) }
}

pub spec fn are_sound(opening: [Step], joins: [Stage]) -> Bool {
  last = joins.last() else return has_no_join(opening)
  earlier = joins[..joins.size - 1]
  are_sound(opening, earlier)
    and is_separated(last)
    and last.outer.constant == slots_in(opening)
    and last.outer.size == slots_in(in_order(opening, earlier))
}

// How far steps between two joins get, from the slots that are filled so far.
pub spec fn after(steps: [Step], slots: [Value]) -> Progress {
  claim if result is :running(next) {
    next.size == slots.size + slots_in(steps) and next[..slots.size] == slots
  }

  last = steps.last() else return :running(slots)
  before = after(steps[..steps.size - 1], slots)
  if before is :running(next) { progress_by(last, next, []) } else { before }
}

pub spec fn fails_on_table(stage: Stage, rows: [Row], slots: [Value]) -> Bool {
  any cells in rows { after(stage.on_table, slots + cells) is :failed }
}

spec fn slot(slots: [Value], at: Int) -> Value { slots.get(at) else :null }

pub spec fn outer_values(keys: [Key], slots: [Value]) -> [Value] {
  keys.map(key => slot(slots, key.outer))
}

pub spec fn inner_values(keys: [Key], slots: [Value]) -> [Value] {
  keys.map(key => slot(slots, key.inner))
}

pub spec fn is_found_by(values: [Value], keys: [Key], slots: [Value]) -> Bool {
  values == inner_values(keys, slots) and not values.has(:null)
}

// The rows that looking up these values should find, with the slots that their own steps add.
pub spec fn entries(stage: Stage, rows: [Row], slots: [Value], values: [Value]) -> [List<Value>] {
  last = rows.last() else return []
  earlier = entries(stage, rows[..rows.size - 1], slots, values)
  if after(stage.on_table, slots + last) is :running(next)
      and is_found_by(values, stage.keys, next) {
    earlier + [next[slots.size..]]
  } else {
    earlier
  }
}

// Whether these could be the slots of two rows that reach one join.
pub spec fn are_alike(outer: Outer, a: [Value], b: [Value]) -> Bool {
  outer.constant <= outer.size
    and a.size == outer.size
    and b.size == outer.size
    and a[..outer.constant] == b[..outer.constant]
}

pub fn Outer.is_unused_by(self, exprs: [Expr]) -> Bool {
  claim result == all_avoid(exprs, @constant, @size)

  exprs.all(expr => {
    if expr is :column(slot) { not @constant <= slot < @size } else { @is_unused_by(expr.parts()) }
  })
}

pub fn Outer.key_in(self, condition: Condition) -> Key? {
  :compare(comparison, :column(a), :column(b)) = condition else return none
  key = Key { outer: min(a, b), inner: max(a, b), condition }
  if comparison == (Comparison { equal: true }) and key.outer < @size <= key.inner {
    key
  } else {
    none
  }
}

pub fn of(plan: Plan) -> Stages {
  // No step is lost or changes places, so none gets ahead of a guard.
  claim in_order(result.opening, result.joins) == plan.steps
  claim are_sound(result.opening, result.joins)

  var stages = Stages {}, slot_count: Size = 0
  for at, step in plan.steps {
    invariant in_order(stages.opening, stages.joins) == plan.steps[..at]
    invariant are_sound(stages.opening, stages.joins) and slot_count == slots_in(plan.steps[..at])
    invariant if stages.joins.first() is some(first) {
      first.outer.size == slots_in(stages.opening)
    }

    if step is :join(source) {
      constant = stages.joins.first()?.outer.size else slot_count
      stages.joins.push(Stage { source, outer: Outer { constant, size: slot_count } })
      slot_count += source.end - source.start
      continue
    }

    if step is :compute(_) { slot_count += 1 }
    match stages.joins.size {
      0 => stages.opening.push(step)
      1 => stages.joins[0].on_pairs.push(step)  // The first table is only read once anyway.
      else => stages.joins[stages.joins.size - 1].add(step)
    }
  }

  stages
}

fn Stage.add(edit self, step: Step) {
  claim steps_of(self) == steps_of(old self) + [step]
  claim @source == old @source and @outer == old @outer
  claim if is_separated(old self) and step is not :join(_) { is_separated(self) }

  if not @on_pairs.is_empty() {
    @on_pairs.push(step)
  } else if @keys.is_empty() and @outer.is_unused_by(step.operands()) {
    @on_table.push(step)
  } else if step is :keep(condition) and @outer.key_in(condition) is some(key) {
    @keys.push(key)
  } else {
    @on_pairs.push(step)
  }
}

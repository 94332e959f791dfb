// Splits a plan at its joins, and finds the steps that needn't run for every pair of rows. This
// only saves repeating a step on the same values, so it brings no new errors.
import ./expr { Comparison, Condition, Expr }
import ./plan { Plan, Step }
import ./query { Source }

// The slots that are filled when a table is joined. The first `constant` of them were computed
// before any table, and so are the same for every row.
pub data Outer { constant: Size, size: Size }

// Two slots that have to be equal, so that the joined table's rows can be looked up by one of them.
pub data Key { outer: Size, inner: Size }

// A join and the steps up to the next, in order.
pub data Stage {
  source: Source,
  outer: Outer,
  on_table: List<Step> = [],  // These run once for each of the table's rows.
  keys: List<Key> = [],
  on_pairs: List<Step> = [],
}

pub data Stages { opening: List<Step> = [], joins: List<Stage> = [] }

pub fn Outer.is_unused_by(self, exprs: [Expr]) -> Bool {
  exprs.all(expr => {
    if expr is :column(slot) { not @constant <= slot < @size } else { @is_unused_by(expr.parts()) }
  })
}

pub fn Outer.key_in(self, condition: Condition) -> Key? {
  :compare(comparison, :column(a), :column(b)) = condition else return none
  key = Key { outer: min(a, b), inner: max(a, b) }
  if comparison == (Comparison { equal: true }) and key.outer < @size <= key.inner {
    key
  } else {
    none
  }
}

pub fn of(plan: Plan) -> Stages {
  var stages = Stages {}, slot_count: Size = 0
  for step in plan.steps {
    if step is :join(source) {
      constant = stages.joins.first()?.outer.size else slot_count
      stages.joins.push(Stage { source, outer: Outer { constant, size: slot_count } })
      slot_count += source.end - source.start
      continue
    }

    if step is :compute(_) { slot_count += 1 }
    match stages.joins.size {
      0 => stages.opening.push(step)
      1 => stages.joins[0].on_pairs.push(step)  // The first table is only read once anyway.
      else => stages.joins[stages.joins.size - 1].add(step)
    }
  }

  stages
}

fn Stage.add(edit self, step: Step) {
  if not @on_pairs.is_empty() {
    @on_pairs.push(step)
  } else if @keys.is_empty() and @outer.is_unused_by(step.operands()) {
    @on_table.push(step)
  } else if step is :keep(condition) and @outer.key_in(condition) is some(key) {
    @keys.push(key)
  } else {
    @on_pairs.push(step)
  }
}

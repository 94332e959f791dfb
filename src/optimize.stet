// Chooses the order of a plan's steps. Whether a step is allowed is for the draft to say.
import ./draft { Draft }
import ./expr { Condition, Expr, condition_stays_in_scope }
import ./implied
import ./plan { Plan, agrees, joins_in }
import ./query { Query, is_stored }
import ./slots
import ./stages { Outer }
import ./value { Row }

pub fn plan_for(query: Query) -> Plan {
  claim joins_in(result.steps) == query.sources
  claim every row: Row {
    if is_stored(query, row) { agrees(result, query, row) }
  }

  // Every query gets a plan, since no step that's picked is refused, and no filter is left over.
  // The parser limits a formula's depth, and one whose cost overflowed wouldn't fit in memory.
  claim never panics except ["deep recursion", "deep values", cost_of, prelude.Slice.sum]

  var draft = draft_for(query, query.outputs)

  // A second draft starts from the first one's order, so that no guard falls back behind a formula
  // that it kept from failing. It hoists no more of the outputs, since few rows may match.
  if implied.with_guards(draft.restated()) is some(guarded) {
    draft = draft_for(guarded, parts_held(draft, query.outputs))
  }

  share_all(edit draft, query.outputs)
  draft.finish() else panic("the draft has every table and every filter")
}

// `hoistable` has the parts of the outputs that may be worked out ahead of a join.
fn draft_for(query: Query, hoistable: [Expr]) -> Draft {
  claim result.query == query and result.joined == query.sources.size

  // After the last join, the first filter that's left is always allowed.
  claim not result.is_kept.has(false)

  var draft = draft.start(query)
  keep_all_allowed(edit draft)
  hoist_all(edit draft, hoistable, none)
  constant = draft.held.size
  for index in 0..query.sources.size {
    invariant draft.joined == index and draft.query == query and is_caught_up(draft)

    if index > 0 { hoist_all(edit draft, hoistable, none) }
    outer = Outer { constant, size: draft.held.size }
    draft.join_next()

    // Whatever needs just the new table goes first, and then the keys, since src/stages.stet can
    // then run those without trying every pair of rows.
    if index > 0 {
      keep_allowed(edit draft, condition => outer.is_unused_by(condition.operands()))
      hoist_all(edit draft, hoistable, outer)
      keep_allowed(edit draft, condition => outer.key_in(condition) is not none)
    }

    keep_all_allowed(edit draft)
  }

  draft
}

// The largest parts of these expressions that have slots.
fn parts_held(draft: Draft, exprs: [Expr]) -> List<Expr> {
  exprs.flat_map(expr => if is_free(draft, expr) {
    [copy expr]
  } else {
    parts_held(draft, expr.parts())
  })
}

// Whether each filter that's written before the next join has its step.
spec fn is_caught_up(draft: Draft) -> Bool {
  every i, filter in draft.query.filters { draft.is_kept[i] or filter.width > draft.width }
}

// A draft that has only gained slots allows all the steps that it did before.
spec fn has_only_gained_slots(draft: Draft, earlier: Draft) -> Bool {
  draft.query == earlier.query
    and draft.joined == earlier.joined
    and draft.is_kept == earlier.is_kept
    and identical(draft.facts, earlier.facts)
}

proof fn is_still_allowed(draft: Draft, earlier: Draft, index: Size) {
  require has_only_gained_slots(draft, earlier), index < draft.query.filters.size
  claim if earlier.may_keep(index) { draft.may_keep(index) }
}

// The first filter that's left is behind all of its guards, so it's allowed once its tables are
// joined.
fn keep_all_allowed(edit draft: Draft) {
  claim draft.query == old draft.query and draft.joined == old draft.joined
  claim is_caught_up(draft)

  keep_allowed(edit draft, _ => true)
  prove is_caught_up(draft) by {
    if draft.is_kept.find(false) is some(first) {
      filter = draft.query.filters[first]
      if filter.width <= draft.width {
        condition_stays_in_scope(filter.condition, filter.width, draft.width)
      }
    }
  }
}

// Each filter runs as early as it may, and the cheapest goes first. It may allow others by what it
// shows, so the choice is made again each time.
fn keep_allowed(edit draft: Draft, is_wanted: fn(Condition) -> Bool) {
  claim draft.query == old draft.query and draft.joined == old draft.joined
  claim every index, is_kept in draft.is_kept { is_kept or not is_ready(draft, index, is_wanted) }

  var waiting = cheapest_first(draft)
  while waiting.find_where(index => is_ready(draft, index, is_wanted)) is some(position) {
    invariant draft.query == old draft.query and draft.joined == old draft.joined
    invariant has_all_waiting(waiting, draft)

    index = waiting.remove(position)
    spec earlier = draft
    prove draft.may_keep(index)
    share_all(edit draft, draft.query.filters[index].condition.operands())
    proof is_still_allowed(draft, earlier, index)

    // allow(slow-guard): the draft checks each step for itself, once for each plan.
    draft.keep(index)
  }
}

fn is_ready(draft: Draft, index: Size, is_wanted: fn(Condition) -> Bool) -> Bool {
  slots.of_condition(draft.query.filters[index].condition, draft.held) is some(condition)
    and is_wanted(condition)
    and draft.may_keep(index)
}

spec fn has_all_waiting(indexes: [Size], draft: Draft) -> Bool {
  (every index in indexes { index < draft.is_kept.size })
    and every index, is_kept in draft.is_kept { is_kept or indexes.has(index) }
}

fn cheapest_first(draft: Draft) -> List<Size> {
  claim has_all_waiting(result, draft)

  waiting_filters(draft)
    .sorted_by(index => cost_of_all(draft.query.filters[index].condition.operands()))
}

// Gives a slot to each part of these expressions that will be needed again. That's done just before
// its first use, when the fewest rows are left and the most guards have passed.
fn share_all(edit draft: Draft, exprs: [Expr]) {
  claim has_only_gained_slots(draft, old draft)

  var uses = Map<Expr, Int>()
  for expr in work_left(draft, draft.query.outputs) { count_uses(draft, expr, edit uses) }
  for expr in exprs { share(edit draft, expr, uses, is_in_repeated: false) }
}

// A repeated expression's parts are counted only once, since sharing it shares them too.
fn count_uses(draft: Draft, expr: Expr, edit uses: Map<Expr, Int>) {
  if is_free(draft, expr) { return }
  uses.increment(expr)
  if uses[expr] > 1 { return }
  for part in expr.parts() { count_uses(draft, part, edit uses) }
}

fn share(edit draft: Draft, expr: Expr, uses: Map<Expr, Int>, is_in_repeated: Bool) {
  claim has_only_gained_slots(draft, old draft)

  if is_free(draft, expr) { return }
  is_repeated = is_in_repeated or (uses.get(expr) is some(count) and count > 1)
  is_shared = is_repeated and draft.may_compute(expr)
  for part in expr.parts() { share(edit draft, part, uses, is_repeated and not is_shared) }

  // allow(slow-guard): the draft checks each step for itself, once for each plan.
  if is_shared { draft.compute(expr) }
}

// Works out now whatever it can, so that it isn't done again for each pair of rows in a join. With
// `avoiding`, that's only what doesn't use those slots.
fn hoist_all(edit draft: Draft, outputs: [Expr], avoiding: Outer?) {
  claim has_only_gained_slots(draft, old draft)

  for expr in work_left(draft, outputs) { hoist(edit draft, expr, avoiding) }
}

fn hoist(edit draft: Draft, expr: Expr, avoiding: Outer?) {
  claim has_only_gained_slots(draft, old draft)

  if is_free(draft, expr) { return }
  is_wanted = slots.of_expr(expr, draft.held) is some(rewritten)
    and (if avoiding is some(outer) { outer.is_unused_by([rewritten]) } else { true })
  if is_wanted and draft.may_compute(expr) {
    share_all(edit draft, expr.parts())

    // allow(slow-guard): the draft checks each step for itself, once for each plan.
    draft.compute(expr)
  } else {
    for part in expr.parts() { hoist(edit draft, part, avoiding) }
  }
}

fn is_free(draft: Draft, expr: Expr) -> Bool {
  expr is :constant(_) | :column(_) or draft.held.has(expr)
}

fn work_left(draft: Draft, outputs: [Expr]) -> List<Expr> {
  waiting_filters(draft).flat_map(index => draft.query.filters[index].condition.operands())
    + outputs
}

fn waiting_filters(draft: Draft) -> List<Size> {
  claim has_all_waiting(result, draft)

  List.filled_by(draft.is_kept.size, index => Size(index)).filter(index => not draft.is_kept[index])
}

// A rough measure of the time that an expression takes, in additions.
fn cost_of(expr: Expr) -> Int {
  own = match expr {
    :constant(_) | :column(_) => 0
    :unary(:square_root, _) => 30
    :unary(:to_number | :round(_), _) | :binary(:arithmetic(:multiply | :divide), _, _) => 5
    else => 1
  }

  own + cost_of_all(expr.parts())
}

fn cost_of_all(exprs: [Expr]) -> Int { exprs.sum(expr => cost_of(expr)) }

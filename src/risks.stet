// Judges each risky operator in a plan by the guards that come before it.
import ./bounds { Bounds }
import ./expr { Condition, Expr, Fault, any_fails, raises, truth_of, value_of }
import ./facts { Facts, hold, is_bounded }
import ./guards { Guard, let_through }
import ./plan { Plan, Step, fails_on, progress, progress_by }
import ./query { Query, is_stored }
import ./slots { are_filled }
import ./value { Row, Value }

// What a plan says about one fault that an expression's own operator might have. Formulas are in
// terms of the query's columns.
pub data Verdict {
  expr: Expr,
  fault: Fault,
  subject: Expr,  // The value whose bounds could rule the fault out.
  guards: List<Guard>,
  finding: Finding,
}

pub type Finding = ruled_out(Bounds) | may_happen

// A row that passes the guards doesn't have a fault that was ruled out, and is within the bounds
// that were given as the reason.
pub spec fn are_true(verdicts: [Verdict], row: [Value]) -> Bool {
  every verdict in verdicts {
    if verdict.finding is :ruled_out(limits) and let_through(verdict.guards, row) {
      not raises(verdict.expr, verdict.fault, row) and is_bounded(verdict.subject, limits, row)
    }
  }
}

// Whether a verdict says that a fault may happen, and this row passes its guards and has that
// fault.
pub spec fn warn_of(verdicts: [Verdict], row: [Value]) -> Bool {
  any verdict in verdicts {
    verdict.finding is :may_happen
      and let_through(verdict.guards, row)
      and raises(verdict.expr, verdict.fault, row)
  }
}

pub spec fn has_cells_for(steps: [Step], row: [Value]) -> Bool {
  every step in steps {
    if step is :join(source) { source.end <= row.size }
  }
}

// Returns a list for each step, and then one for the outputs.
pub fn of_plan(plan: Plan, query: Query) -> List<List<Verdict>> {
  claim result.size == plan.steps.size + 1
  claim every row: Row {
    every at, verdicts in result {
      if is_stored(query, row) and has_cells_for(plan.steps[..at], row) { are_true(verdicts, row) }
    }
  }

  // A row that the plan fails on has a fault that a verdict warns of, and passes that one's guards.
  claim every row: Row {
    if is_stored(query, row) and fails_on(plan, row) {
      any verdicts in result { warn_of(verdicts, row) }
    }
  }

  var place = Place { stored: facts.none_yet() }, found = List<List<Verdict>>()
  for done, step in plan.steps {
    invariant every row: Row {
      if is_stored(query, row) { is_reviewed(plan.steps[..done], place, found, row) }
    }

    found.push(place.pass(step, query))
  }

  found.push(place.of_outputs(plan.outputs))
  found
}

// Judges a formula that shares nothing with a plan's steps.
pub fn of_formula(expr: Expr, behind: [Guard], stored: Facts) -> List<Verdict> {
  claim every row: Row {
    if hold(stored, row) {
      are_true(result, row)
        and if let_through(behind, row) and value_of(expr, row) is none { warn_of(result, row) }
    }
  }

  Place { stored }.of_expr(expr, behind)
}

// A point between two steps.
data Place { held: List<Expr> = [], stored: Facts, guards: List<Guard> = [] }

spec fn is_at(place: Place, slots: [Value], row: [Value]) -> Bool {
  are_filled(place.held, slots, row) and hold(place.stored, row) and let_through(place.guards, row)
}

spec fn is_reviewed(steps: [Step], place: Place, found: [List<Verdict>], row: [Value]) -> Bool {
  found.size == steps.size
    and (if has_cells_for(steps, row) { hold(place.stored, row) })
    and (every at, verdicts in found {
      if has_cells_for(steps[..at], row) { are_true(verdicts, row) }
    })
    and match progress(steps, row) {
      :running(slots) => is_at(place, slots, row)
      :dropped => true
      :failed => any verdicts in found { warn_of(verdicts, row) }
    }
}

// Judges a step, and moves past it.
fn Place.pass(edit self, step: Step, query: Query) -> List<Verdict> {
  claim every row: Row {
    if is_stored(query, row) and hold(old @stored, row) {
      are_true(result, row) and if has_cells_for([step], row) { hold(@stored, row) }
    }
  }

  claim every slots: Row, row: Row {
    if is_stored(query, row) and is_at(old self, slots, row) {
      match progress_by(step, slots, row) {
        :running(next) => is_at(self, next, row)
        :dropped => true
        :failed => warn_of(result, row)
      }
    }
  }

  verdicts: List<Verdict> = match step {
    :join(source) => {
      @stored.add_all(facts.of_columns(query, source.start, source.end))
      []
    }
    :keep(kept) => {
      condition = slots.expanded_condition(kept, @held)
      found = @of_condition(condition, @guards)
      @guards.push(Guard { condition, has_passed: true })
      found
    }
    :compute(computed) => @of_expr(slots.expanded_expr(computed, @held), @guards)
  }

  step.add_slots_to(edit @held)
  verdicts
}

fn Place.of_outputs(self, outputs: [Expr]) -> List<Verdict> {
  claim every row: Row {
    if hold(@stored, row) { are_true(result, row) }
  }

  claim every slots: Row, row: Row {
    if is_at(self, slots, row) and any_fails(outputs, slots) { warn_of(result, row) }
  }

  var verdicts = List<Verdict>()
  for output in outputs {
    verdicts.append(@of_expr(slots.expanded_expr(output, @held), @guards))
  }

  verdicts
}

// Whether the verdicts are true of a row, and warn of it if it gets behind the guards and fails.
spec fn judge(
  verdicts: [Verdict],
  place: Place,
  behind: [Guard],
  row: [Value],
  is_failure: Bool,
) -> Bool {
  is_reached = let_through(behind, row) and not any_fails(place.held, row)
  if hold(place.stored, row) {
    are_true(verdicts, row) and if is_reached and is_failure { warn_of(verdicts, row) }
  }
}

// Goes through the operators in the order that they run. What's in a slot was judged there.
fn Place.of_expr(self, expr: Expr, behind: [Guard]) -> List<Verdict> {
  claim every row: Row {
    judge(result, self, behind, row, value_of(expr, row) is none)
  }

  if @held.has(expr) { return [] }
  match expr {
    :constant(_) | :column(_) => []
    :unary(_, a) => @of_expr(a, behind) + of_operator(expr, behind, @stored)
    :binary(_, a, b) =>
      @of_expr(a, behind) + @of_expr(b, behind) + of_operator(expr, behind, @stored)
    :choice(when, a, b) => @of_condition(when, behind)
      + @of_expr(a, behind + [Guard { condition: copy when, has_passed: true }])
      + @of_expr(b, behind + [Guard { condition: copy when, has_passed: false }])
    :fallback(a, b) => @of_expr(a, behind)
      + @of_expr(b, behind + [Guard { condition: :has_form(:null, copy a), has_passed: true }])
  }
}

fn Place.of_condition(self, condition: Condition, behind: [Guard]) -> List<Verdict> {
  claim every row: Row {
    judge(result, self, behind, row, truth_of(condition, row) is none)
  }

  match condition {
    :compare(_, a, b) => @of_expr(a, behind) + @of_expr(b, behind)
    :has_form(_, a) => @of_expr(a, behind)
    :both(a, b) | :either(a, b) => {
      guard = Guard { condition: a, has_passed: condition is :both(_, _) }
      @of_condition(a, behind) + @of_condition(b, behind + [guard])
    }
  }
}

pub fn of_operator(expr: Expr, behind: [Guard], stored: Facts) -> List<Verdict> {
  claim every row: Row {
    if hold(stored, row) { are_true(result, row) }
  }

  claim every row: Row {
    if hold(stored, row) and let_through(behind, row) and has_own_fault(expr, row) {
      warn_of(result, row)
    }
  }

  verdicts: List<Verdict> = match expr {
    :unary(:to_number, a) => return [verdict_on(expr, :not_a_number, a, behind, stored)]
    :unary(:square_root, a) => [verdict_on(expr, :negative_root, a, behind, stored)]
    :binary(:arithmetic(:divide), _, b) => [
      verdict_on(expr, :division_by_zero, b, behind, stored),
      verdict_on(expr, :overflow, expr, behind, stored),
    ]
    :unary(:round(_), _) | :binary(:arithmetic(_), _, _) => [
      verdict_on(expr, :overflow, expr, behind, stored),
    ]
    else => []
  }

  // The types should keep text from every operator but CAST, so this only gets a line if they
  // don't.
  if not stored.outlook(expr).risks.not_a_number { return verdicts }
  verdicts + [verdict_on(expr, :not_a_number, expr, behind, stored)]
}

pub spec fn has_own_fault(expr: Expr, row: [Value]) -> Bool {
  raises(expr, :division_by_zero, row)
    or raises(expr, :overflow, row)
    or raises(expr, :not_a_number, row)
    or raises(expr, :negative_root, row)
}

pub fn verdict_on(
  expr: Expr,
  fault: Fault,
  subject: Expr,
  behind: [Guard],
  stored: Facts,
) -> Verdict {
  claim result.expr == expr and result.fault == fault
  claim every row: Row {
    if let_through(behind, row) { let_through(result.guards, row) }
  }

  claim every row: Row {
    if result.finding is :ruled_out(limits)
        and hold(stored, row)
        and let_through(result.guards, row) {
      not raises(expr, fault, row) and is_bounded(result.subject, limits, row)
    }
  }

  enough = guards.needed(behind, stored, expr, fault)
    else return Verdict { expr, fault, subject, guards: behind, finding: :may_happen }
  limits = guards.facts_behind(enough, stored).outlook(subject).bounds
  Verdict { expr, fault, subject, guards: enough, finding: :ruled_out(limits) }
}

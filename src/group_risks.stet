// Judges each risky step that comes after the rows are grouped.
//
// A summary's bounds come from those of its operand, so a step on groups may depend on a guard in
// WHERE as well as one in HAVING.
part proofs/group_risks

import ./bounds { Bounds }
import ./effect { Effect }
import ./expr { Condition, Expr, columns_in, raises, truth_of, value_of }
import ./facts { Facts, hold, is_bounded }
import ./group { as_row, outcomes, truth_in, value_in }
import ./grouping { Grouping, fails_on, passes_all }
import ./guards { Guard, let_through }
import ./query { Query, is_selected, is_stored }
import ./risks { Verdict, are_true, warn_of }
import ./slots
import ./summary { Summary, exact_answer, operand_fails, operands, others_never_overflow }
import ./summary_effect { Count, Sizes }
import ./value { Row, Value }

// A verdict has the guards on its own level, and those on the other level are beside it.
pub type Ruling =
  | inside(Verdict, group_guards: List<Guard>)  // A step in a summary's operand, on the rows.
  | summary(Verdict, row_guards: List<Guard>)   // A summary's own overflow, on a group's slots.
  | after(Verdict, row_guards: List<Guard>)     // A step on a group's slots.

// Whether these rows could make up the group with this key.
spec fn is_group(grouping: Grouping, most_rows: Int, key: [Value], rows: [Row]) -> Bool {
  rows.size <= most_rows
    and (rows.size > 0 or grouping.keys.size == 0)
    and key.size == grouping.keys.size
    and key.size + grouping.summaries.size <= Size.max_items()  // Its slots fit in a list.
    and every row in rows {
      every at, expr in grouping.keys { value_of(expr, row) == key[at] }
    }
}

spec fn all_pass(row_guards: [Guard], rows: [Row]) -> Bool {
  every row in rows { let_through(row_guards, row) }
}

// Whether an expression is a summary's slot, and that summary's exact answer is too large.
spec fn overflows(grouping: Grouping, expr: Expr, rows: [Row]) -> Bool {
  expr is :column(slot)
    and grouping.summaries.get(slot - grouping.keys.size) is some(summary)
    and exact_answer(summary.function, operands(summary, rows)) is none
}

// A group that passes the guards doesn't have a fault that was ruled out, and is within the bounds
// that were given as the reason.
spec fn is_true(ruling: Ruling, grouping: Grouping, key: [Value], rows: [Row]) -> Bool {
  cells = as_row(key, grouping.summaries, rows)
  match ruling {
    :inside(verdict, _) => every row in rows { are_true([verdict], row) }
    :summary(verdict, row_guards) => if verdict.finding is :ruled_out(limits)
        and all_pass(row_guards, rows) {
      not overflows(grouping, verdict.expr, rows) and is_bounded(verdict.subject, limits, cells)
    }
    :after(verdict, row_guards) => if all_pass(row_guards, rows) { are_true([verdict], cells) }
  }
}

// Whether a ruling says that a fault may happen, and this group passes its guards and has that
// fault.
spec fn warns(ruling: Ruling, grouping: Grouping, key: [Value], rows: [Row]) -> Bool {
  cells = as_row(key, grouping.summaries, rows)
  match ruling {
    :inside(verdict, group_guards) => let_through(group_guards, cells)
      and any row in rows { warn_of([verdict], row) }
    :summary(verdict, row_guards) => verdict.finding is :may_happen
      and all_pass(row_guards, rows)
      and let_through(verdict.guards, cells)
      and overflows(grouping, verdict.expr, rows)
    :after(verdict, row_guards) => all_pass(row_guards, rows) and warn_of([verdict], cells)
  }
}

spec fn all_true(rulings: [Ruling], grouping: Grouping, key: [Value], rows: [Row]) -> Bool {
  every ruling in rulings { is_true(ruling, grouping, key, rows) }
}

spec fn any_warns(rulings: [Ruling], grouping: Grouping, key: [Value], rows: [Row]) -> Bool {
  any ruling in rulings { warns(ruling, grouping, key, rows) }
}

spec fn are_stored(query: Query, rows: [Row]) -> Bool {
  every row in rows { row.size == query.columns.size and is_stored(query, row) }
}

data Review {
  grouping: Grouping,
  sizes: Sizes,
  stored: Facts,
  filters: List<Guard>,

  // What's known about a group's slots behind none of the filters, and behind all of them.
  unfiltered: Facts = facts.none_yet(),
  filtered: Facts = facts.none_yet(),
}

// Returns a list for each part of HAVING, and then one for the outputs.
pub fn of(grouping: Grouping, query: Query, most_rows: Count) -> List<List<Ruling>> {
  claim result.size == grouping.having.size + 1
  claim every key: Row, rows: List<Row> {
    if is_group(grouping, most_rows, key, rows) and are_stored(query, rows) {
      every rulings in result { all_true(rulings, grouping, key, rows) }
    }
  }

  // A group that the query fails on has a fault that a ruling warns of, and passes that one's
  // guards.
  claim every key: Row, rows: List<Row> {
    if is_group(grouping, most_rows, key, rows)
        and are_stored(query, rows)
        and (every row in rows { is_selected(query, row) })
        and fails_on(grouping, outcomes(key, grouping.summaries, rows)) {
      any rulings in result { any_warns(rulings, grouping, key, rows) }
    }
  }

  var review = Review {
    grouping,
    sizes: Sizes { least: if grouping.keys.is_empty() { 0 } else { 1 }, most: most_rows },
    stored: facts.of_columns(query, 0, query.columns.size),
    filters: query.filters.map(filter => Guard { condition: filter.condition, has_passed: true }),
  }

  // An output that's just a slot has no step to judge.
  formulas = grouping.outputs.filter(output => output is not :column(_))
    + grouping.having.flat_map(condition => condition.operands())
  review.unfiltered = review.of_slots(formulas, [])
  review.filtered = review.of_slots(formulas, review.filters)
  review.of_all()
}

fn Review.of_all(self) -> List<List<Ruling>> {
  claim result.size == @grouping.having.size + 1
  claim every key: Row, rows: List<Row> {
    @judge_all(result, key, rows, fails_on(@grouping, @slots(key, rows)))
  }

  var behind = List<Guard>(), found = List<List<Ruling>>()
  for done, condition in @grouping.having {
    invariant every key: Row, rows: List<Row> {
      passed = passes_all(@grouping.having[..done], @slots(key, rows))
      @judge_all(found, key, rows, passed is none)
        and if passed == true { let_through(behind, @cells(key, rows)) }
    }

    proof @agrees_on_condition(condition)
    found.push(@of_condition(condition, behind))
    behind.push(Guard { condition, has_passed: true })
  }

  found.push(@of_outputs(behind))
  found
}

fn Review.of_outputs(self, behind: [Guard]) -> List<Ruling> {
  claim every key: Row, rows: List<Row> {
    @judge(result, behind, key, rows, any_output_fails(@grouping.outputs, @slots(key, rows)))
  }

  var rulings = List<Ruling>()
  for output in @grouping.outputs { rulings.append(@of_expr(output, behind)) }
  rulings
}

// Goes through the operators and the summaries in the order that they run.
fn Review.of_expr(self, expr: Expr, behind: [Guard]) -> List<Ruling> {
  claim every key: Row, rows: List<Row> {
    @judge(result, behind, key, rows, value_in(expr, @slots(key, rows)) is none)
  }

  match expr {
    :constant(_) => []
    :column(slot) => if slot < @grouping.keys.size { [] } else { @of_summary(slot, behind) }
    :unary(_, a) => {
      proof @agrees_on(a)
      @of_expr(a, behind) + @of_operator(expr, behind)
    }
    :binary(_, a, b) => {
      proof @agrees_on(a)
      proof @agrees_on(b)
      @of_expr(a, behind) + @of_expr(b, behind) + @of_operator(expr, behind)
    }
    :choice(when, a, b) => {
      proof @agrees_on_condition(when)
      @of_condition(when, behind)
        + @of_expr(a, behind + [Guard { condition: copy when, has_passed: true }])
        + @of_expr(b, behind + [Guard { condition: copy when, has_passed: false }])
    }
    :fallback(a, b) => {
      proof @agrees_on(a)
      @of_expr(a, behind)
        + @of_expr(b, behind + [Guard { condition: :has_form(:null, copy a), has_passed: true }])
    }
  }
}

fn Review.of_condition(self, condition: Condition, behind: [Guard]) -> List<Ruling> {
  claim every key: Row, rows: List<Row> {
    @judge(result, behind, key, rows, truth_in(condition, @slots(key, rows)) is none)
  }

  match condition {
    :compare(_, a, b) => @of_expr(a, behind) + @of_expr(b, behind)
    :has_form(_, a) => @of_expr(a, behind)
    :both(a, b) | :either(a, b) => {
      proof @agrees_on_condition(a)
      guard = Guard { condition: a, has_passed: condition is :both(_, _) }
      @of_condition(a, behind) + @of_condition(b, behind + [guard])
    }
  }
}

fn Review.of_summary(self, slot: Size, behind: [Guard]) -> List<Ruling> {
  claim every key: Row, rows: List<Row> {
    @judge(result, behind, key, rows, value_in(:column(slot), @slots(key, rows)) is none)
  }

  summary = @grouping.summaries[slot - @grouping.keys.size]
  inside = @of_operand(summary, behind)
  if summary.function is :sum | :stddev { return inside + [@of_overflow(summary, slot, behind)] }

  prove every key: Row, rows: List<Row> {
    if @covers(key, rows) {
      exact_answer(summary.function, operands(summary, rows)) is not none
    }
  } by {
    others_never_overflow(summary.function, operands(summary, rows))
  }

  inside
}

fn Review.of_operand(self, summary: Summary, behind: [Guard]) -> List<Ruling> {
  claim every key: Row, rows: List<Row> {
    @judge(result, behind, key, rows, operand_fails(summary, rows))
  }

  risks.of_formula(summary.operand, @filters, @stored).map(verdict => {
    Ruling.inside(verdict, if verdict.finding is :may_happen { copy behind } else { [] })
  })
}

fn Review.of_overflow(self, summary: Summary, slot: Size, behind: [Guard]) -> Ruling {
  proved require @grouping.summaries.get(slot - @grouping.keys.size) == summary
  claim every key: Row, rows: List<Row> {
    @judge([result], behind, key, rows, overflows(@grouping, :column(slot), rows))
  }

  expr = Expr.column(slot)
  warning = Verdict { expr, fault: :overflow, subject: expr, guards: behind, finding: :may_happen }
  enough = guards.fewest(@filters, tried => not @effect_of(summary, @of_rows(tried)).risks.overflow)
    else return :summary(warning, @filters)
  limits = @effect_of(summary, @of_rows(enough)).bounds
  :summary(Verdict { ..warning, guards: [], finding: :ruled_out(limits) }, enough)
}

fn Review.of_operator(self, expr: Expr, behind: [Guard]) -> List<Ruling> {
  claim every key: Row, rows: List<Row> {
    @judge(result, behind, key, rows, risks.has_own_fault(expr, @cells(key, rows)))
  }

  risks.of_operator(expr, behind, @filtered).map(verdict => @with_row_guards(verdict))
}

// Takes a verdict that was given all of the filters, and finds which of them it needs.
fn Review.with_row_guards(self, verdict: Verdict) -> Ruling {
  claim every key: Row, rows: List<Row> {
    @judge([result], [], key, rows, warn_of([verdict], @cells(key, rows)))
  }

  Verdict { expr, fault, subject, guards: named, finding } = verdict
  if finding is :may_happen {
    // Without keys, there's a group even if no row passes, so the step isn't behind the filters.
    return :after(verdict, if @grouping.keys.is_empty() { [] } else { @filters })
  }

  // Most steps need none of the filters.
  if guards.rule_out(named, @unfiltered, expr, fault) {
    return :after(risks.verdict_on(expr, fault, subject, named, @unfiltered), [])
  }

  used = [copy expr] + named.flat_map(guard => guard.condition.operands())
  enough = guards.fewest(
    @filters,
    tried => guards.rule_out(named, @of_slots(used, tried), expr, fault),
  ) else panic("all of the filters were enough")
  :after(risks.verdict_on(expr, fault, subject, named, @of_slots(used, enough)), enough)
}

fn Review.of_rows(self, row_guards: [Guard]) -> Facts {
  claim every rows: List<Row> {
    if all_hold(@stored, rows) and all_pass(row_guards, rows) { all_hold(result, rows) }
  }

  guards.facts_behind(row_guards, @stored)
}

fn Review.effect_of(self, summary: Summary, of_rows: Facts) -> Effect {
  claim every rows: List<Row> {
    if @sizes.least <= rows.size <= @sizes.most and all_hold(of_rows, rows) {
      summary_effect.foresees(result, exact_answer(summary.function, operands(summary, rows)))
    }
  }

  summary_effect.of(summary.function, of_rows.outlook(summary.operand).bounds, @sizes)
}

// What's known about the slots that these expressions use, in a group whose rows have passed these
// guards. There may be thousands of other slots, and this is asked for each risky step.
fn Review.of_slots(self, exprs: [Expr], row_guards: [Guard]) -> Facts {
  claim every key: Row, rows: List<Row> {
    if @covers(key, rows) and all_pass(row_guards, rows) { hold(result, @cells(key, rows)) }
  }

  of_rows = @of_rows(row_guards)
  var known = facts.none_yet()
  for slot in columns_in(exprs) { known.add(:column(slot), @bounds_of(slot, of_rows)) }
  known
}

fn Review.bounds_of(self, slot: Size, of_rows: Facts) -> Bounds {
  claim every key: Row, rows: List<Row> {
    if @covers(key, rows) and all_hold(of_rows, rows) {
      is_bounded(:column(slot), result, @cells(key, rows))
    }
  }

  expr = @grouping.keys.get(slot)
    else return @effect_of(@grouping.summaries[slot - @grouping.keys.size], of_rows).bounds
  limits = of_rows.outlook(expr).bounds
  prove every key: Row, rows: List<Row> {
    if @covers(key, rows) and all_hold(of_rows, rows) {
      value_of(expr, rows[0]) == key[slot] and limits.has(key[slot])
    }
  }

  limits
}

// The verdict in terms of what the slots hold, with the guards on rows before those on groups.
pub fn Ruling.expanded(self, held: [Expr]) -> Verdict {
  match self {
    :inside(verdict, group_guards) => {
      Verdict { ..verdict, guards: verdict.guards + expanded_guards(group_guards, held) }
    }
    :summary(verdict, row_guards) | :after(verdict, row_guards) => Verdict {
      ..verdict,
      expr: slots.expanded_expr(verdict.expr, held),
      subject: slots.expanded_expr(verdict.subject, held),
      guards: row_guards + expanded_guards(verdict.guards, held),
    }
  }
}

fn expanded_guards(named: [Guard], held: [Expr]) -> List<Guard> {
  named.map(guard => Guard { ..guard, condition: slots.expanded_condition(guard.condition, held) })
}

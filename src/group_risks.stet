// Judges each risky step that comes after the rows are grouped.
//
// A summary's bounds come from those of its operand, so a step on groups may depend on a guard in
// WHERE as well as one in HAVING.
import ./draft
import ./effect { Effect }
import ./expr { Condition, Expr }
import ./facts { Facts }
import ./grouping { Grouping }
import ./guards { Guard }
import ./query { Query }
import ./risks { Verdict }
import ./slots
import ./summary { Summary }
import ./summary_effect { Count, Sizes }

// A verdict has the guards on its own level, and those on the other level are beside it.
pub type Ruling =
  | inside(Verdict, group_guards: List<Guard>)  // A step in a summary's operand, on the rows.
  | summary(Verdict, row_guards: List<Guard>)   // A summary's own overflow, on a group's slots.
  | after(Verdict, row_guards: List<Guard>)     // A step on a group's slots.

data Review { grouping: Grouping, sizes: Sizes, stored: Facts, filters: List<Guard> }

// Returns a list for each part of HAVING, and then one for the outputs.
pub fn of(grouping: Grouping, query: Query, most_rows: Count) -> List<List<Ruling>> {
  review = Review {
    grouping,
    sizes: Sizes { least: if grouping.keys.is_empty() { 0 } else { 1 }, most: most_rows },
    stored: draft.stored_facts(query, 0, query.columns.size),
    filters: query.filters.map(filter => Guard { condition: filter.condition, has_passed: true }),
  }

  var behind = List<Guard>(), found = List<List<Ruling>>()
  for condition in grouping.having {
    found.push(review.of_condition(condition, behind))
    behind.push(Guard { condition, has_passed: true })
  }

  found.push(grouping.outputs.flat_map(output => review.of_expr(output, behind)))
  found
}

// Goes through the operators and the summaries in the order that they run.
fn Review.of_expr(self, expr: Expr, behind: [Guard]) -> List<Ruling> {
  match expr {
    :constant(_) => []
    :column(slot) => if slot < @grouping.keys.size { [] } else { @of_summary(slot, behind) }
    :unary(_, a) => @of_expr(a, behind) + @of_operator(expr, behind)
    :binary(_, a, b) => @of_expr(a, behind) + @of_expr(b, behind) + @of_operator(expr, behind)
    :choice(when, a, b) => @of_condition(when, behind)
      + @of_expr(a, behind + [Guard { condition: copy when, has_passed: true }])
      + @of_expr(b, behind + [Guard { condition: copy when, has_passed: false }])
    :fallback(a, b) => @of_expr(a, behind)
      + @of_expr(b, behind + [Guard { condition: :has_form(:null, copy a), has_passed: true }])
  }
}

fn Review.of_condition(self, condition: Condition, behind: [Guard]) -> List<Ruling> {
  match condition {
    :compare(_, a, b) => @of_expr(a, behind) + @of_expr(b, behind)
    :has_form(_, a) => @of_expr(a, behind)
    :both(a, b) | :either(a, b) => {
      guard = Guard { condition: a, has_passed: condition is :both(_, _) }
      @of_condition(a, behind) + @of_condition(b, behind + [guard])
    }
  }
}

fn Review.of_summary(self, slot: Size, behind: [Guard]) -> List<Ruling> {
  summary = @grouping.summaries[slot - @grouping.keys.size]
  var rulings = risks.of_formula(summary.operand, @filters, @stored).map(verdict => {
    Ruling.inside(verdict, if verdict.finding is :may_happen { copy behind } else { [] })
  })

  if summary.function is :sum | :stddev { rulings.push(@of_overflow(summary, slot, behind)) }
  rulings
}

fn Review.of_overflow(self, summary: Summary, slot: Size, behind: [Guard]) -> Ruling {
  expr = Expr.column(slot)
  warning = Verdict { expr, fault: :overflow, subject: expr, guards: behind, finding: :may_happen }
  enough = guards.fewest(@filters, tried => not @effect_of(summary, @of_rows(tried)).risks.overflow)
    else return :summary(warning, @filters)
  limits = @effect_of(summary, @of_rows(enough)).bounds
  :summary(Verdict { ..warning, guards: [], finding: :ruled_out(limits) }, enough)
}

fn Review.of_operator(self, expr: Expr, behind: [Guard]) -> List<Ruling> {
  risks.of_operator(expr, behind, @of_slots(@filters)).map(verdict => @with_row_guards(verdict))
}

// Takes a verdict that was given all of the filters, and finds which of them it needs.
fn Review.with_row_guards(self, verdict: Verdict) -> Ruling {
  Verdict { expr, fault, subject, guards: named, finding } = verdict
  if finding is :may_happen {
    // Without keys, there's a group even if no row passes, so the step isn't behind the filters.
    return :after(verdict, if @grouping.keys.is_empty() { [] } else { @filters })
  }

  enough = guards.fewest(@filters, tried => guards.rule_out(named, @of_slots(tried), expr, fault))
    else panic("all of the filters were enough")
  :after(risks.verdict_on(expr, fault, subject, named, @of_slots(enough)), enough)
}

fn Review.of_rows(self, row_guards: [Guard]) -> Facts { guards.facts_behind(row_guards, @stored) }

fn Review.effect_of(self, summary: Summary, of_rows: Facts) -> Effect {
  summary_effect.of(summary.function, of_rows.outlook(summary.operand).bounds, @sizes)
}

// What's known about a group whose rows have passed these guards.
fn Review.of_slots(self, row_guards: [Guard]) -> Facts {
  of_rows = @of_rows(row_guards)
  var known = facts.none_yet()
  for slot, key in @grouping.keys { known.add(:column(slot), of_rows.outlook(key).bounds) }
  for at, summary in @grouping.summaries {
    known.add(:column(@grouping.keys.size + at), @effect_of(summary, of_rows).bounds)
  }

  known
}

// The verdict in terms of what the slots hold, with the guards on rows before those on groups.
pub fn Ruling.expanded(self, held: [Expr]) -> Verdict {
  match self {
    :inside(verdict, group_guards) => {
      Verdict { ..verdict, guards: verdict.guards + expanded_guards(group_guards, held) }
    }
    :summary(verdict, row_guards) | :after(verdict, row_guards) => Verdict {
      ..verdict,
      expr: slots.expanded_expr(verdict.expr, held),
      subject: slots.expanded_expr(verdict.subject, held),
      guards: row_guards + expanded_guards(verdict.guards, held),
    }
  }
}

fn expanded_guards(named: [Guard], held: [Expr]) -> List<Guard> {
  named.map(guard => Guard { ..guard, condition: slots.expanded_condition(guard.condition, held) })
}

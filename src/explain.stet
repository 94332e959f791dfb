// Writes out a plan, with the reason that each risky step is safe, or the guards that it stays
// behind.
import printf
import ./draft
import ./expr { Comparison, Condition, Expr, Fault }
import ./facts { Facts }
import ./formula { and_level }
import ./guards { Guard }
import ./number
import ./plan { Plan, Step }
import ./query { Query }
import ./report
import ./selection { Selection }
import ./slots
import ./spelling
import ./stages { Stage }

// Formulas are kept in terms of the query's columns, as the facts are, and only spelled by slots.
type Explanation {
  query: read Query,
  column_labels: [Text],
  text: Text = "plan:\n",
  step_count: Int = 0,
  computed_count: Int = 0,
  held: List<Expr> = [],
  slot_labels: List<Text> = [],
  stored: Facts = facts.none_yet(),
  guards: List<Guard> = [],
}

pub fn text_of(plan: Plan, selection: Selection) -> Text {
  var explanation = Explanation { query: selection.query, column_labels: selection.labels }
  staged = stages.of(plan)
  for step in staged.opening { explanation.add_step(step) }
  for at, stage in staged.joins { explanation.add_stage(stage, is_first: at == 0) }

  outputs = plan.outputs.map(output => spelling.of_expr(output, explanation.slot_labels))
  explanation.add_line("output {outputs.join(", ")}")
  for output in plan.outputs {
    explanation.add_risks(slots.expanded_expr(output, explanation.held))
  }

  if not selection.order.is_empty() {
    keys =
      selection.order.map(key => outputs[key.output] + if key.is_descending { " DESC" } else { "" })
    explanation.add_line("sort by {keys.join(", ")}")
  }

  if selection.limit is some(limit) { explanation.add_line("limit to {report.counted(limit)}") }
  explanation.text
}

fn Explanation.add_line(edit self, line: Str) {
  @step_count += 1
  @text.add("{"{@step_count}".pad_start(3)}. {printf.replace_control_chars(line)}\n")
}

fn Explanation.add_stage(edit self, stage: Stage, is_first: Bool) {
  source = stage.source
  @add_line("read {source.label}")
  for at in source.start..source.end { @held.push(:column(at)) }
  @slot_labels.extend(@column_labels[source.start..source.end])
  @stored.add_all(draft.stored_facts(@query, source.start, source.end))

  for step in stage.on_table { @add_step(step) }
  if not is_first { @add_pairing(stage) }
  for step in stage.on_pairs { @add_step(step) }
}

fn Explanation.add_pairing(edit self, stage: Stage) {
  if stage.keys.is_empty() { return @add_line("join every pair of rows") }

  equalities = stage.keys.map(key => "{@slot_labels[key.outer]} = {@slot_labels[key.inner]}")
  @add_line("join by looking up {equalities.join(" AND ")}")
  for key in stage.keys {
    condition = Condition.compare(Comparison { equal: true }, @held[key.outer], @held[key.inner])
    @guards.push(Guard { condition, has_passed: true })
  }
}

fn Explanation.add_step(edit self, step: Step) {
  match step {
    :join(_) => panic("a stage has no join among its steps")
    :keep(kept) => {
      @add_line("keep {spelling.of_condition(kept, @slot_labels)}")
      condition = slots.expanded_condition(kept, @held)
      @add_risks_of_condition(condition)
      @guards.push(Guard { condition, has_passed: true })
    }
    :compute(computed) => {
      @computed_count += 1
      label = "#{@computed_count}"
      @add_line("compute {label} = {spelling.of_expr(computed, @slot_labels)}")
      expr = slots.expanded_expr(computed, @held)
      @add_risks(expr)
      @held.push(expr)
      @slot_labels.push(label)
    }
  }
}

// Goes through the operators in the order that they run. What's in a slot was explained there.
fn Explanation.add_risks(edit self, expr: Expr) {
  if @held.has(expr) { return }
  match expr {
    :constant(_) | :column(_) => {}
    :unary(_, a) => @add_risks(a)
    :binary(_, a, b) => {
      @add_risks(a)
      @add_risks(b)
    }
    :choice(when, a, b) => {
      @add_risks_of_condition(when)
      @add_risks_behind(Guard { condition: when, has_passed: true }, a)
      @add_risks_behind(Guard { condition: when, has_passed: false }, b)
    }
    :fallback(a, b) => {
      @add_risks(a)
      @add_risks_behind(Guard { condition: :has_form(:null, a), has_passed: true }, b)
    }
  }

  for (fault, subject) in hazards_of(expr) {
    @text.add("       {printf.replace_control_chars(@verdict(expr, fault, subject))}\n")
  }
}

fn Explanation.add_risks_behind(edit self, guard: Guard, expr: Expr) {
  @guards.push(guard)
  @add_risks(expr)
  _ = @guards.pop()
}

fn Explanation.add_risks_of_condition(edit self, condition: Condition) {
  match condition {
    :compare(_, _, _) | :has_form(_, _) => for operand in condition.operands() {
      @add_risks(operand)
    }
    :both(a, b) | :either(a, b) => {
      @add_risks_of_condition(a)
      @guards.push(Guard { condition: a, has_passed: condition is :both(_, _) })
      @add_risks_of_condition(b)
      _ = @guards.pop()
    }
  }
}

// The faults that an operator can have, each with the value whose bounds rule it out.
fn hazards_of(expr: Expr) -> List<(Fault, Expr)> {
  match expr {
    :unary(:to_number, a) => [(:not_a_number, a)]
    :unary(:square_root, a) => [(:negative_root, a)]
    :binary(:arithmetic(:divide), _, b) => [(:division_by_zero, b), (:overflow, expr)]
    :unary(:round(_), _) | :binary(:arithmetic(_), _, _) => [(:overflow, expr)]
    :unary(:negate | :abs, _) | :binary(:null_if, _, _) => []
    :constant(_) | :column(_) | :choice(_, _, _) | :fallback(_, _) => []
  }
}

table verb_for(fault: Fault) -> Str {
  :division_by_zero => "divide by zero"
  :overflow         => "overflow"
  :not_a_number     => "fail to convert"
  :negative_root    => "meet a negative number"
}

fn Explanation.verdict(self, expr: Expr, fault: Fault, subject: Expr) -> Text {
  enough = guards.needed(@guards, @stored, expr, fault) else {
    behind = if @guards.is_empty() {
      "Nothing guards it"
    } else {
      "It stays behind {@spell_guards(@guards)}"
    }

    return "{@spell(expr)} MAY {verb_for(fault)}. {behind}"
  }

  limits = guards.facts_behind(enough, @stored).outlook(subject).bounds
  reason = if fault is :overflow and not limits.numbers.is_empty() {
    "it's within {number.format(limits.numbers.low)} to {number.format(limits.numbers.high)}"
  } else if fault is :overflow or limits.is_empty() {
    "no row gives it a number"
  } else if subject is :constant(_) {
    "it's given {@spell(subject)}"
  } else {
    "{@spell(subject)} is {limits.describe()}"
  }

  guard = if enough.is_empty() { "" } else { ". Guard: {@spell_guards(enough)}" }
  "{@spell(expr)} can't {verb_for(fault)}, as {reason}{guard}"
}

fn Explanation.spell(self, expr: Expr) -> Text {
  rewritten = slots.of_expr(expr, @held) else panic("a step only uses columns that have been read")
  spelling.of_expr(rewritten, @slot_labels)
}

// Guards are spelled as the query wrote them, with no slots.
fn Explanation.spell_guards(self, named: [Guard]) -> Text {
  named
    .map(guard => {
      if guard.has_passed {
        spelling.of_condition(guard.condition, @column_labels, and_level)
      } else {
        "({spelling.of_condition(guard.condition, @column_labels)}) IS NOT TRUE"
      }
    })
    .join(" AND ")
}

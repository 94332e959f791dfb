// Writes out a plan, with the reason that each risky step is safe, or the guards that it stays
// behind.
import printf
import ./expr { Expr, Fault }
import ./formula { and_level }
import ./group_risks
import ./grouping { Grouping }
import ./guards { Guard }
import ./number
import ./plan { Plan, Step }
import ./report
import ./risks { Verdict }
import ./selection { Selection }
import ./slots
import ./spelling
import ./stages { Stage }

// Formulas are kept in terms of the query's columns, as the verdicts are, and only spelled by
// slots.
type Explanation {
  verdicts: [List<Verdict>],  // A list for each step that's still to come, and one for the outputs.
  column_labels: [Text],
  text: Text = "plan:\n",
  step_count: Int = 0,
  computed_count: Int = 0,
  held: List<Expr> = [],
  slot_labels: List<Text> = [],
}

pub fn text_of(plan: Plan, selection: Selection) -> Text {
  verdicts = risks.of_plan(plan, selection.query)
  var explanation = Explanation { verdicts, column_labels: selection.labels }
  staged = stages.of(plan)
  for step in staged.opening { explanation.add_step(step) }
  for at, stage in staged.joins { explanation.add_stage(stage, is_first: at == 0) }

  var outputs = plan.outputs.map(output => spelling.of_expr(output, explanation.slot_labels))
  if selection.grouping is some(grouping) {
    explanation.add_keys(grouping.keys.map(key => explanation.spell(key)))
    outputs = selection.outputs.map(output => spelling.of_expr(output.expr, selection.labels))
    explanation.add_groups(grouping, selection, outputs)
  } else {
    explanation.add_line("output {outputs.join(", ")}")
    explanation.add_verdicts()
  }

  if not selection.order.is_empty() {
    keys =
      selection.order.map(key => outputs[key.output] + if key.is_descending { " DESC" } else { "" })
    explanation.add_line("sort by {keys.join(", ")}")
  }

  if selection.limit is some(limit) {
    verb = if selection.stops_after() is none { "limit to" } else { "stop after" }
    explanation.add_line("{verb} {report.counted(limit)}")
  }

  explanation.text
}

fn Explanation.add_line(edit self, line: Str) {
  @step_count += 1
  @text.add("{"{@step_count}".pad_start(3)}. {printf.replace_control_chars(line)}\n")
}

fn Explanation.add_stage(edit self, stage: Stage, is_first: Bool) {
  source = stage.source
  @add_line("read {source.label}")
  Step.join(source).add_slots_to(edit @held)
  @slot_labels.extend(@column_labels[source.start..source.end])
  @add_verdicts()

  for step in stage.on_table { @add_step(step) }
  if not is_first { @add_pairing(stage) }
  for step in stage.on_pairs { @add_step(step) }
}

fn Explanation.add_pairing(edit self, stage: Stage) {
  if stage.keys.is_empty() { return @add_line("join every pair of rows") }

  equalities = stage.keys.map(key => "{@slot_labels[key.outer]} = {@slot_labels[key.inner]}")
  @add_line("join by looking up {equalities.join(" AND ")}")
  for _ in stage.keys { @add_verdicts() }
}

fn Explanation.add_step(edit self, step: Step) {
  match step {
    :join(_) => panic("a stage has no join among its steps")
    :keep(kept) => {
      @add_line("keep {spelling.of_condition(kept, @slot_labels)}")
      @add_verdicts()
    }
    :compute(computed) => {
      @computed_count += 1
      label = "#{@computed_count}"
      @add_line("compute {label} = {spelling.of_expr(computed, @slot_labels)}")
      @add_verdicts()
      step.add_slots_to(edit @held)
      @slot_labels.push(label)
    }
  }
}

// The keys are the only outputs of the plan that can fail, so its last verdicts are theirs.
fn Explanation.add_keys(edit self, keys: [Text]) {
  @add_line(if keys.is_empty() { "group all rows as one" } else { "group by {keys.join(", ")}" })
  @add_verdicts()

  // What was computed for a row isn't kept for its group.
  @held = slots.first_columns(@column_labels.size)
  @slot_labels = copy @column_labels
}

fn Explanation.add_groups(edit self, grouping: Grouping, selection: Selection, outputs: [Text]) {
  held = grouping.held()
  lines = grouping.having.map(kept => {
    "keep groups with {spelling.of_condition(slots.expanded_condition(kept, held), @column_labels)}"
  }) + ["output {outputs.join(", ")}"]

  for at, rulings in group_risks.of(grouping, selection.query, selection.most_rows) {
    @add_line(lines[at])

    // A summary is worked out once, however often it's used.
    for text in Set.of(rulings.map(ruling => @spell_verdict(ruling.expanded(held)))) {
      @add_detail(text)
    }
  }
}

fn Explanation.add_detail(edit self, detail: Str) {
  @text.add("       {printf.replace_control_chars(detail)}\n")
}

// Writes the next step's verdicts. It's called once for each step, even one that has none.
fn Explanation.add_verdicts(edit self) {
  for verdict in @verdicts[0] { @add_detail(@spell_verdict(verdict)) }
  @verdicts = @verdicts[1..]
}

table verb_for(fault: Fault) -> Str {
  :division_by_zero => "divide by zero"
  :overflow         => "overflow"
  :not_a_number     => "fail to convert"
  :negative_root    => "meet a negative number"
}

fn Explanation.spell_verdict(self, verdict: Verdict) -> Text {
  Verdict { expr, fault, subject, guards: named, finding } = verdict
  :ruled_out(limits) = finding else {
    behind = if named.is_empty() {
      "Nothing guards it"
    } else {
      "It stays behind {@spell_guards(named)}"
    }

    return "{@spell(expr)} MAY {verb_for(fault)}. {behind}"
  }

  reason = if fault is :overflow and not limits.numbers.is_empty() {
    "it's within {number.format(limits.numbers.low)} to {number.format(limits.numbers.high)}"
  } else if fault is :overflow or limits.is_empty() {
    "no row gives it a number"
  } else if subject is :constant(_) {
    "it's given {@spell(subject)}"
  } else {
    "{@spell(subject)} is {limits.describe()}"
  }

  guard = if named.is_empty() { "" } else { ". Guard: {@spell_guards(named)}" }
  "{@spell(expr)} can't {verb_for(fault)}, as {reason}{guard}"
}

fn Explanation.spell(self, expr: Expr) -> Text {
  rewritten = slots.of_expr(expr, @held) else panic("a step only uses columns that have been read")
  spelling.of_expr(rewritten, @slot_labels)
}

// Guards are spelled as the query wrote them, with no slots.
fn Explanation.spell_guards(self, named: [Guard]) -> Text {
  named
    .map(guard => {
      if guard.has_passed {
        spelling.of_condition(guard.condition, @column_labels, and_level)
      } else {
        "({spelling.of_condition(guard.condition, @column_labels)}) IS NOT TRUE"
      }
    })
    .join(" AND ")
}

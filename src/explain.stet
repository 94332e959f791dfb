// Writes out a plan, with the reason that each risky step is safe, or the guards that it stays
// behind.
import printf
import ./expr { Expr, Fault }
import ./formula { and_level }
import ./group_risks
import ./grouping { Grouping }
import ./guards { Guard }
import ./number
import ./plan { Plan, Step }
import ./report
import ./risks { Verdict }
import ./selection { Selection }
import ./slots
import ./spelling
import ./stages { Key }

// A numbered line of the plan, and the verdicts that are written under it.
data Line { text: Text, details: List<Text> = [] }

// What some slots hold, and what the plan calls them. Verdicts are in terms of the query's columns,
// and only spelled by slots.
data Legend {
  column_labels: [Text],
  held: List<Expr> = [],
  slot_labels: List<Text> = [],
  computed_count: Int = 0,
}

pub fn text_of(plan: Plan, selection: Selection) -> Text {
  verdicts = risks.of_plan(plan, selection.query)
  var legend = Legend { column_labels: selection.labels }, lines = List<Line>()
  for at, step in plan.steps {
    // A step is judged before it has its slot, so that its verdicts show its formula.
    details = legend.spell_verdicts(verdicts[at])
    legend.add_slots_of(step)
    lines.push(Line { text: legend.spell_step(step), details })
  }

  add_pairings(edit lines, plan, legend)

  // In a query with groups, the keys are the only outputs of the plan that can fail.
  details = legend.spell_verdicts(verdicts[plan.steps.size])
  outputs = spell_outputs(plan, selection, legend)
  if selection.grouping is some(grouping) {
    lines.push(Line { text: legend.spell_keys(grouping.keys_among(plan.outputs)), details })
    lines.append(lines_on_groups(grouping, selection, outputs))
  } else {
    lines.push(Line { text: "output {outputs.join(", ")}", details })
  }

  numbered(lines + closing_lines(selection, outputs))
}

fn numbered(lines: [Line]) -> Text {
  var text = "plan:\n"
  for at, line in lines {
    text.add("{"{at + 1}".pad_start(3)}. {printf.replace_control_chars(line.text)}\n")
    for detail in line.details { text.add("       {printf.replace_control_chars(detail)}\n") }
  }

  text
}

// Takes a line for each step, and says how each table after the first is joined. That comes after
// the table's own steps, in place of the steps that are its keys. A key only compares two slots, so
// it has no verdicts to lose.
fn add_pairings(edit lines: List<Line>, plan: Plan, legend: Legend) {
  joins = stages.of(plan).joins
  reads = List.filled_by(plan.steps.size, at => at).filter(at => plan.steps[at] is :join(_))
  for table in reverse 1..joins.size {
    stage = joins[table]
    start = reads[table] + 1 + stage.on_table.size
    lines.remove_range(start, start + stage.keys.size)
    lines.insert(start, Line { text: legend.spell_pairing(stage.keys) })
  }
}

fn spell_outputs(plan: Plan, selection: Selection, legend: Legend) -> List<Text> {
  if selection.grouping is none {
    plan.outputs.map(output => spelling.of_expr(output, legend.slot_labels))
  } else {
    selection.outputs.map(output => spelling.of_expr(output.expr, selection.labels))
  }
}

// A line for each part of HAVING, and one for the outputs.
fn lines_on_groups(grouping: Grouping, selection: Selection, outputs: [Text]) -> List<Line> {
  (labels, held) = (selection.labels, grouping.held())

  // What was computed for a row isn't kept for its group, so this has just columns and summaries.
  legend = Legend {
    column_labels: labels,
    held: slots.first_columns(labels.size),
    slot_labels: labels,
  }

  var lines = List<Line>()
  for at, rulings in group_risks.of(grouping, selection.query, selection.most_rows) {
    text = match grouping.having.get(at) {
      some(kept) => {
        "keep groups with {spelling.of_condition(slots.expanded_condition(kept, held), labels)}"
      }
      none => "output {outputs.join(", ")}"
    }

    // A summary is worked out once however often it's used, so its verdicts aren't repeated.
    details = legend.spell_verdicts(rulings.map(ruling => ruling.expanded(held)))
    lines.push(Line { text, details: Set.of(details).keys() })
  }

  lines
}

// The lines for ORDER BY and LIMIT.
fn closing_lines(selection: Selection, outputs: [Text]) -> List<Line> {
  var lines = List<Line>()
  if not selection.order.is_empty() {
    keys =
      selection.order.map(key => outputs[key.output] + if key.is_descending { " DESC" } else { "" })
    lines.push(Line { text: "sort by {keys.join(", ")}" })
  }

  if selection.limit is some(limit) {
    verb = if selection.stops_after() is none { "limit to" } else { "stop after" }
    lines.push(Line { text: "{verb} {report.counted(limit)}" })
  }

  lines
}

// A column's slot has the column's name, and the computed ones are #1, #2 and so on.
fn Legend.add_slots_of(edit self, step: Step) {
  step.add_slots_to(edit @held)
  for expr in @held[@slot_labels.size..] {
    if expr is :column(at) {
      @slot_labels.push(@column_labels[at])
    } else {
      @computed_count += 1
      @slot_labels.push("#{@computed_count}")
    }
  }
}

// It's for the last step whose slots were added.
fn Legend.spell_step(self, step: Step) -> Text {
  match step {
    :join(source) => "read {source.label}"
    :keep(kept) => "keep {spelling.of_condition(kept, @slot_labels)}"
    :compute(expr) => "compute #{@computed_count} = {spelling.of_expr(expr, @slot_labels)}"
  }
}

fn Legend.spell_pairing(self, keys: [Key]) -> Text {
  if keys.is_empty() { return "join every pair of rows" }
  equalities = keys.map(key => "{@slot_labels[key.outer]} = {@slot_labels[key.inner]}")
  "join by looking up {equalities.join(" AND ")}"
}

fn Legend.spell_keys(self, keys: [Expr]) -> Text {
  if keys.is_empty() { return "group all rows as one" }
  "group by {keys.map(key => spelling.of_expr(key, @slot_labels)).join(", ")}"
}

fn Legend.spell_verdicts(self, verdicts: [Verdict]) -> List<Text> {
  verdicts.map(verdict => @spell_verdict(verdict))
}

table verb_for(fault: Fault) -> Str {
  :division_by_zero => "divide by zero"
  :overflow         => "overflow"
  :not_a_number     => "fail to convert"
  :negative_root    => "meet a negative number"
}

fn Legend.spell_verdict(self, verdict: Verdict) -> Text {
  Verdict { expr, fault, subject, guards: named, finding } = verdict
  :ruled_out(limits) = finding else {
    behind = if named.is_empty() {
      "Nothing guards it"
    } else {
      "It stays behind {@spell_guards(named)}"
    }

    return "{@spell(expr)} MAY {verb_for(fault)}. {behind}"
  }

  reason = if fault is :overflow and not limits.numbers.is_empty() {
    "it's within {number.format(limits.numbers.low)} to {number.format(limits.numbers.high)}"
  } else if fault is :overflow or limits.is_empty() {
    "no row gives it a number"
  } else if subject is :constant(_) {
    "it's given {@spell(subject)}"
  } else {
    "{@spell(subject)} is {limits.describe()}"
  }

  guard = if named.is_empty() { "" } else { ". Guard: {@spell_guards(named)}" }
  "{@spell(expr)} can't {verb_for(fault)}, as {reason}{guard}"
}

fn Legend.spell(self, expr: Expr) -> Text {
  rewritten = slots.of_expr(expr, @held) else panic("a step only uses columns that have been read")
  spelling.of_expr(rewritten, @slot_labels)
}

// Guards are spelled as the query wrote them, with no slots.
fn Legend.spell_guards(self, named: [Guard]) -> Text {
  named
    .map(guard => {
      if guard.has_passed {
        spelling.of_condition(guard.condition, @column_labels, and_level)
      } else {
        "({spelling.of_condition(guard.condition, @column_labels)}) IS NOT TRUE"
      }
    })
    .join(" AND ")
}

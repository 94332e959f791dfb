// These tests read a plan back from its text, as a user would, and try what it says on the rows.
import random
import ./execute
import ./expr { Condition }
import ./helpers { Joined, cell, number_in, query_on, random_joins, random_value, read }
import ./number { Number }
import ./optimize
import ./scope { Scope }
import ./value { Row, Value }

fn pieces(text: Str, separator: Str) -> List<Text> {
  text.split_text(separator).map(piece => Text(piece))
}

// A range is like "-1 to 4.5 in steps of 0.1 but not 0", of which only the first word is needed.
fn is_in_range(a: Number, range: Str) -> Bool {
  (ends, step) = range.trim_suffix(" but not 0").cut_text(" in steps of ")
  (low, high) = ends.cut_text(" to ")
  number_in(low) <= a <= number_in(high else low)
    and a % number_in(step else "0.000000000001") == 0
    and not (a == 0 and range.ends_with(" but not 0"))
}

fn has_form(value: Value, form: Str) -> Bool {
  if form == "NULL" { return value is :null }
  if form == "text that isn't a number" { return value is :text(_) and value.reading() is none }
  if form.strip_prefix("text that reads as ") is some(range) {
    return value is :text(_) and value.reading() is some(a) and is_in_range(a, range)
  }

  value is :number(a) and is_in_range(a, form)
}

// The language has no IS NOT TRUE, so a CASE stands in for it.
fn read_guards(text: Str, scope: Scope) -> Condition {
  (before, some(after)) = text.cut_text(" IS NOT TRUE") else return scope.condition(read(text))
  var start = before.size - 1
  while before[start..].count("(") < before[start..].count(")") { start -= 1 }
  read_guards("{before[..start]}CASE WHEN {before[start..]} THEN 1 END IS NULL{after}", scope)
}

fn lets_through(guards: Condition, row: Row) -> Bool {
  guards.passes(row) catch _ { false }
}

fn value_on(expr: Expr, row: Row) -> Value? {
  expr.evaluate(row) catch _ { return none }
}

// The fault of the formula's own operator, if its operands have none.
fn own_fault(expr: Expr, row: Row) -> Fault? {
  if expr.parts().any(part => value_on(part, row) is none) { return none }
  _ = expr.evaluate(row) catch fault { return fault }
  none
}

table fault_named(verb: Str) -> Fault? {
  "divide by zero"         => :division_by_zero
  "overflow"               => :overflow
  "fail to convert"        => :not_a_number
  "meet a negative number" => :negative_root
  else                     => none
}

fn expect_reason(reason: Str, expr: Expr, scope: Scope, rows: [Row]) {
  results = rows.filter_map(row => value_on(expr, row)?.reading())
  if reason == "no row gives it a number" {
    expect results.is_empty()
  } else if reason.strip_prefix("it's within ") is some(range) {
    for a in results { expect is_in_range(a, range) }
  } else if reason.strip_prefix("it's given ") is some(constant) {
    expect expr.parts().last() == scope.value(read(constant)).expr
  } else {
    (subject, some(forms)) = reason.cut_text(" is ") else panic("can't read {reason}")
    operand = scope.value(read(subject)).expr
    expect expr.parts().last() == operand
    for value in rows.filter_map(row => value_on(operand, row)) {
      expect pieces(forms, ", or ").any(form => has_form(value, form))
    }
  }
}

// Checks a line like "1 / x can't divide by zero, as x is 1 to 9. Guard: x > 0".
fn expect_safe(line: Str, scope: Scope, rows: [Row]) {
  (statement, named) = line.cut_text(". Guard: ")
  (formula, some(rest)) = statement.cut_text(" can't ") else panic("can't read {line}")
  (verb, some(reason)) = rest.cut_text(", as ") else panic("can't read {line}")
  fault = fault_named(verb) else panic("can't read {line}")
  (expr, guards) = (scope.value(read(formula)).expr, read_guards(named else "1 = 1", scope))
  guarded = rows.filter(row => lets_through(guards, row))
  for row in guarded { expect own_fault(expr, row) != fault }
  expect_reason(reason, expr, scope, guarded)
}

// For a line like "1 / x MAY overflow. It stays behind x > 0", the fault, if a row there has it.
fn fault_behind(line: Str, scope: Scope, rows: [Row]) -> Fault? {
  (statement, named) = line.trim_suffix(". Nothing guards it").cut_text(". It stays behind ")
  (formula, some(verb)) = statement.cut_text(" MAY ") else panic("can't read {line}")
  fault = fault_named(verb) else panic("can't read {line}")
  (expr, guards) = (scope.value(read(formula)).expr, read_guards(named else "1 = 1", scope))
  if rows.any(row => lets_through(guards, row) and own_fault(expr, row) == fault) {
    fault
  } else {
    none
  }
}

// Checks each line that calls a step safe, and returns the faults that the others rightly warn of.
fn check_lines(text: Str, scope: Scope, joins: [Joined]) -> List<Fault> {
  var rows: List<Row> = [[]], joined = 0, computed = List<Text>(), warnings = List<Fault>()
  for printed in text.lines() {
    var line = Text(printed)
    for at, formula in reverse computed { line = line.replace("#{at + 1}", "({formula})") }
    if line.contains(". read ") {
      rows = rows.flat_map(outer => joins[joined].rows.map(inner => outer + inner))
      joined += 1
    } else if line.cut_text(". compute #{computed.size + 1} = ") is (_, some(formula)) {
      computed.push(formula)
    } else if line.contains(" MAY ") {
      if fault_behind(line, scope, rows) is some(fault) { warnings.push(fault) }
    } else if line.starts_with("       ") {
      expect_safe(line, scope, rows)
    }
  }

  warnings
}

fn expect_true_plans(joins: [Joined], output: Text) {
  (query, scope) = query_on(joins, [output])
  selection = Selection { at: 0, query, labels: scope.labels(), limit: none }
  for chosen in [plan.as_written(query), optimize.plan_for(query)] {
    warnings = check_lines(text_of(chosen, selection), scope, joins)
    _ = execute.run(chosen, joins.map(join => join.rows)) catch stopped {
      expect warnings.has(stopped.fault)
    }
  }
}

test "all that a random query's plan says is true of the stored rows" (seed: u32) {
  set_time_limit(120s)
  var rng = random.new(seed)
  joins = random_joins(edit rng)
  expect_true_plans(joins, random_value(edit rng, joins.size, 3))
}

test "a branch's guard is named the right way round" {
  rows: List<Row> = [
    [:null, cell("0"), :text("n/a")],
    [cell("2"), cell("-1"), :text("4")],
    [cell("-0.5"), cell("3"), :null],
  ]
  expect_true_plans(
    [Joined { rows, on: "" }],
    each(
      "coalesce(x, 1 / coalesce(x, 0))",
      "coalesce(x, 1 / coalesce(x - x, 1))",
      "case when y = 0 then 1 / y end",
      "case when y <> 0 then 1 / y end",
      "case when y = 0 then 0 else 1 / y end",
      "case when y <> 0 then 0 else 1 / y end",
      "case when y < 0 and sqrt(y) > 1 then 1 end",
      "case when y >= 0 and sqrt(y) > 1 then 1 end",
      "case when raw is number or cast(raw as number) > 1 then 1 end",
      "case when raw is not number or cast(raw as number) > 1 then 1 end",
    ),
  )
}

// What's known about a row at some point in a query, and what follows from that for a formula.
import ./bounds { Bounds }
import ./effect { Effect, Risks }
import ./expr { Comparison, Condition, Expr, Fault, Form, raises, truth_of, value_of }
import ./number { Number }
import ./query { Query, is_stored }
import ./range { Range }
import ./value { Row, Value, order_of_numbers }

// Bounds on the values of some expressions, which may be whole formulas as well as columns.
pub type Facts { known: Map<Expr, Bounds> = Map() }

pub spec fn is_bounded(expr: Expr, limits: Bounds, row: [Value]) -> Bool {
  if value_of(expr, row) is some(value) { limits.has(value) } else { true }
}

pub spec fn hold(facts: Facts, row: [Value]) -> Bool {
  every expr, limits in facts.known { is_bounded(expr, limits, row) }
}

pub fn none_yet() -> Facts {
  claim every row: Row { hold(result, row) }

  Facts {}
}

// What the stored bounds say about the columns from `start` to `end`.
pub fn of_columns(query: Query, start: Size, end: Size) -> Facts {
  require end <= query.columns.size
  claim every row: Row {
    if is_stored(query, row) and end <= row.size { hold(result, row) }
  }

  var known = none_yet()
  for at in start..end { known.add(:column(at), query.columns[at]) }
  known
}

pub fn Facts.add(edit self, expr: Expr, limits: Bounds) {
  claim every row: Row {
    if hold(old self, row) and is_bounded(expr, limits, row) { hold(self, row) }
  }

  @known[expr] = @narrow(expr, limits)
}

fn Facts.narrow(self, expr: Expr, limits: Bounds) -> Bounds {
  claim every row: Row {
    if hold(self, row) and is_bounded(expr, limits, row) { is_bounded(expr, result, row) }
  }

  if @known.get(expr) is some(known) { known.intersection(limits) } else { limits }
}

// The facts about a row of which both are true.
pub fn Facts.along_with(self, more: Facts) -> Facts {
  claim every row: Row {
    if hold(self, row) and hold(more, row) { hold(result, row) }
  }

  var all = copy self
  all.add_all(more)
  all
}

pub fn Facts.add_all(edit self, more: Facts) {
  claim every row: Row {
    if hold(old self, row) and hold(more, row) { hold(self, row) }
  }

  for expr, limits in more.known { @add(expr, limits) }
}

// The facts about a row of which at least one is true.
fn Facts.or_else(self, other: Facts) -> Facts {
  claim every row: Row {
    if hold(self, row) or hold(other, row) { hold(result, row) }
  }

  var common = none_yet()
  for expr, limits in @known {
    if other.known.get(expr) is some(others) { common.add(expr, limits.union(others)) }
  }

  common
}

// `risks` are those of the expression's own operator, while `may_fail` covers its operands too.
pub data Outlook { bounds: Bounds, risks: Risks = Risks {}, may_fail: Bool = false }

pub spec fn foresees(outlook: Outlook, expr: Expr, row: [Value]) -> Bool {
  if value_of(expr, row) is some(value) { outlook.bounds.has(value) } else { outlook.may_fail }
}

// What a condition would tell about a row, by passing or by not passing.
pub data Test { if_passed: Facts, if_not: Facts, may_fail: Bool }

pub spec fn foresees_test(test: Test, condition: Condition, row: [Value]) -> Bool {
  match truth_of(condition, row) {
    some(true) => hold(test.if_passed, row)
    some(false) => hold(test.if_not, row)
    none => test.may_fail
  }
}

pub fn Facts.outlook(self, expr: Expr) -> Outlook {
  // On a row that the facts are true of, the value is within the bounds, and it fails only if it
  // was said that it may.
  claim every row: Row {
    if hold(self, row) { foresees(result, expr, row) }
  }

  claim every row: Row, fault: Fault {
    if hold(self, row) and raises(expr, fault, row) { result.risks.has(fault) }
  }

  outlook = match expr {
    :constant(value) => Outlook { bounds: bounds.just(value) }
    :column(_) => Outlook { bounds: bounds.anything }
    :unary(operator, a) => {
      operand = @outlook(a)
      after(effect.of_unary(operator, operand.bounds), operand.may_fail)
    }
    :binary(operator, a, b) => {
      (left, right) = (@outlook(a), @outlook(b))
      var effect = effect.of_binary(operator, left.bounds, right.bounds)
      if operator is :arithmetic(:multiply) and a == b {
        effect.bounds.numbers = effect.bounds.numbers.intersection(range.nonnegative)
      }

      after(effect, left.may_fail or right.may_fail)
    }
    :choice(when, a, b) => {
      test = @test(when)
      then = @along_with(test.if_passed).outlook(a)
      otherwise = @along_with(test.if_not).outlook(b)
      Outlook {
        bounds: then.bounds.union(otherwise.bounds),
        may_fail: test.may_fail or then.may_fail or otherwise.may_fail,
      }
    }
    :fallback(a, b) => {
      (first, second) = (@outlook(a), @outlook(b))
      Outlook {
        bounds: Bounds { ..first.bounds, has_null: false }.union(second.bounds),
        may_fail: first.may_fail or second.may_fail,
      }
    }
  }

  Outlook { ..outlook, bounds: @narrow(expr, outlook.bounds) }
}

fn after(effect: Effect, operands_may_fail: Bool) -> Outlook {
  may_fail = operands_may_fail or not effect.risks.is_empty()
  Outlook { bounds: effect.bounds, risks: effect.risks, may_fail }
}

pub fn Facts.test(self, condition: Condition) -> Test {
  claim every row: Row {
    if hold(self, row) { foresees_test(result, condition, row) }
  }

  match condition {
    :compare(comparison, a, b) => {
      (left, right) = (@outlook(a), @outlook(b))
      Test {
        if_passed: compared(comparison, a, left.bounds, b, right.bounds, or_null: false),
        if_not: compared(comparison.opposite(), a, left.bounds, b, right.bounds, or_null: true),
        may_fail: left.may_fail or right.may_fail,
      }
    }
    :has_form(form, a) => Test {
      if_passed: in_form(form, a),
      if_not: in_form(form.opposite(), a),
      may_fail: @outlook(a).may_fail,
    }
    :both(a, b) => {
      first = @test(a)
      second = @along_with(first.if_passed).test(b)
      Test {
        if_passed: first.if_passed.along_with(second.if_passed),
        if_not: first.if_not.or_else(second.if_not),
        may_fail: first.may_fail or second.may_fail,
      }
    }
    :either(a, b) => {
      first = @test(a)
      second = @along_with(first.if_not).test(b)
      Test {
        if_passed: first.if_passed.or_else(second.if_passed),
        if_not: first.if_not.along_with(second.if_not),
        may_fail: first.may_fail or second.may_fail,
      }
    }
  }
}

fn in_form(form: Form, subject: Expr) -> Facts {
  claim every row: Row {
    if value_of(subject, row) is some(value) and form.passes(value) { hold(result, row) }
  }

  limits = match form {
    :null => Bounds { has_null: true }
    :not_null => Bounds { ..bounds.anything, has_null: false }
    :number => Bounds { numbers: range.all, numerals: range.all }
    :not_number => Bounds { has_null: true, has_words: true }
  }

  var facts = none_yet()
  facts.add(subject, limits)
  facts
}

spec fn compares(comparison: Comparison, a: Value, b: Value, or_null: Bool) -> Bool {
  comparison.passes(a, b) or (or_null and (a is :null or b is :null))
}

// What follows if two values pass a comparison, or with `or_null`, if either may be NULL instead.
fn compared(
  comparison: Comparison,
  a: Expr,
  left: Bounds,
  b: Expr,
  right: Bounds,
  or_null: Bool,
) -> Facts {
  claim every row: Row {
    if value_of(a, row) is some(x)
        and value_of(b, row) is some(y)
        and left.has(x)
        and right.has(y)
        and compares(comparison, x, y, or_null) {
      hold(result, row)
    }
  }

  var facts = none_yet()
  facts.add_operand(a, operand_bounds(comparison, right, or_null))
  facts.add_operand(b, operand_bounds(comparison.mirrored(), left, or_null))

  // This is how `t2 > t1` guards a division by `t2 - t1`. Texts don't sort as their numbers do.
  if not left.has_text() and not right.has_text() {
    difference = Bounds { has_null: or_null, numbers: passing(comparison, range.zero) }
    facts.add(:binary(:arithmetic(:subtract), a, b), difference)
    facts.add(:binary(:arithmetic(:subtract), b, a), Bounds {
      ..difference,
      numbers: difference.numbers.negated(),
    })
  }

  facts
}

// Bounds on ABS(x) are also bounds on x, so that `ABS(x) > 0.01` guards a division by x.
fn Facts.add_operand(edit self, operand: Expr, limits: Bounds) {
  claim every row: Row {
    if hold(old self, row) and value_of(operand, row) is some(value) and limits.has(value) {
      hold(self, row)
    }
  }

  @add(operand, limits)
  if operand is :unary(:abs, inner) {
    sizes = limits.numbers.intersection(range.nonnegative)
    @add(inner, Bounds {
      ..bounds.anything,
      has_null: limits.has_null,
      numbers: sizes.union(sizes.negated()),
    })
  }
}

// The values that may be on the left of a comparison, given what's on its right.
fn operand_bounds(comparison: Comparison, right: Bounds, or_null: Bool) -> Bounds {
  claim every a: Value, b: Value {
    if right.has(b) and compares(comparison, a, b, or_null) { result.has(a) }
  }

  if or_null and right.has_null { return bounds.anything }
  numbers = if right.has_text() { range.all } else { passing(comparison, right.numbers) }
  Bounds { ..bounds.anything, has_null: or_null, numbers }
}

// The numbers that pass a comparison with some member of `right`.
fn passing(comparison: Comparison, right: Range) -> Range {
  claim every a: Number, b: Number {
    if right.has(b) and comparison.accepts(order_of_numbers(a, b)) { result.has(a) }
  }

  var numbers = if comparison.equal { right } else { range.empty }
  if comparison.less and Number.of(right.high - 1) is some(high) {
    numbers = numbers.union(Range { ..range.all, high })
  }

  if comparison.greater and Number.of(right.low + 1) is some(low) {
    numbers = numbers.union(Range { ..range.all, low })
  }

  numbers
}

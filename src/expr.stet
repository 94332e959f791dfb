// Expressions and conditions, and what they mean on a row.
//
// A condition either passes or doesn't, and a comparison with NULL doesn't. There's no NOT, since
// it's pushed down to the comparisons as a query is read, which keeps the same rows as SQL does.
part proofs/expr

import ./frame { Frame }
import ./number { Number, Places }
import ./value { Order, Row, Value }

pub type Expr =
  | constant(Value)
  | column(Size)
  | unary(Unary, Expr)
  | binary(Binary, Expr, Expr)
  | choice(Condition, Expr, Expr)  // CASE WHEN … THEN … ELSE … END
  | fallback(Expr, Expr)           // COALESCE

pub type Condition =
  | compare(Comparison, Expr, Expr)
  | has_form(Form, Expr)
  | both(Condition, Condition)
  | either(Condition, Condition)

pub type Unary = negate | abs | square_root | round(Places) | to_number
pub type Binary = arithmetic(Arithmetic) | null_if
pub type Arithmetic = add | subtract | multiply | divide

// The orders that a comparison accepts. So `<=` accepts less and equal.
pub data Comparison { less: Bool = false, equal: Bool = false, greater: Bool = false }

pub type Form = null | not_null | number | not_number

pub table Fault    | message: Str {
  division_by_zero | "division by zero"
  overflow         | "overflow"
  not_a_number     | "failed conversion"
  negative_root    | "square root of a negative number"
}

pub fn Comparison.accepts(self, order: Order) -> Bool {
  match order {
    :less => @less
    :equal => @equal
    :greater => @greater
  }
}

pub fn Comparison.opposite(self) -> Comparison {
  Comparison { less: not @less, equal: not @equal, greater: not @greater }
}

// The same comparison, for operands that have changed sides.
pub fn Comparison.mirrored(self) -> Comparison {
  Comparison { less: @greater, equal: @equal, greater: @less }
}

pub fn Comparison.passes(self, a: Value, b: Value) -> Bool {
  a.order(b) is some(order) and @accepts(order)
}

pub fn Form.opposite(self) -> Form {
  match self {
    :null => :not_null
    :not_null => :null
    :number => :not_number
    :not_number => :number
  }
}

pub fn Form.passes(self, value: Value) -> Bool {
  match self {
    :null => value is :null
    :not_null => value is not :null
    :number => value.reading() is not none
    :not_number => value.reading() is none
  }
}

pub fn Unary.on_number(self, a: Number) -> Number {
  match self {
    :negate => -a
    :abs => a.abs()
    :square_root => if a < 0 { fail Fault.negative_root } else { number.square_root(a) }
    :round(places) => number.round(a, places) else fail Fault.overflow
    :to_number => a
  }
}

pub fn Arithmetic.on_numbers(self, a: Number, b: Number) -> Number {
  answer = match self {
    :add => number.add(a, b)
    :subtract => number.subtract(a, b)
    :multiply => number.multiply(a, b)
    :divide => if b == 0 { fail Fault.division_by_zero } else { number.divide(a, b) }
  }

  answer else fail Fault.overflow
}

pub fn Unary.apply(self, operand: Value) -> Value {
  if operand is :null { return :null }
  :number(@on_number(operand.reading() else fail Fault.not_a_number))
}

// A text passes IS NUMBER just if it converts, and then it converts to the nearest number.
pub proof fn no_reading_is_lost(text: Text) {
  claim if number.nearest_to(text.bytes.trim()) is some(nearest) {
    Form.number.passes(:text(text))
      and Unary.to_number.apply(:text(text)) is :number(a)
      and a == nearest
  } else {
    not Form.number.passes(:text(text)) and Unary.to_number.apply(:text(text)) fails :not_a_number
  }
}

pub fn Binary.apply(self, left: Value, right: Value) -> Value {
  match self {
    :null_if => if left == right { :null } else { left }
    :arithmetic(operator) => {
      if left is :null or right is :null { return :null }
      a = left.reading() else fail Fault.not_a_number
      b = right.reading() else fail Fault.not_a_number
      :number(operator.on_numbers(a, b))
    }
  }
}

// The expressions that are directly inside this one. All the WHENs of a CASE count as one level.
pub fn Expr.parts(self) -> List<Expr> {
  claim every from: Int, to: Int {
    if self is not :column(_) { all_avoid(result, from, to) == avoids(self, from, to) }
  }

  match self {
    :constant(_) | :column(_) => []
    :unary(_, a) => [a]
    :binary(_, a, b) | :fallback(a, b) => [a, b]
    :choice(when, a, b) => when.operands()
      + [a]
      + if b is :choice(_, _, _) { b.parts() } else { [b] }
  }
}

pub fn Condition.operands(self) -> List<Expr> {
  claim every from: Int, to: Int {
    all_avoid(result, from, to) == condition_avoids(self, from, to)
  }

  match self {
    :compare(_, a, b) => [a, b]
    :has_form(_, a) => [a]
    :both(a, b) | :either(a, b) => a.operands() + b.operands()
  }
}

pub fn columns_in(exprs: [Expr]) -> Set<Size> {
  var found = Set<Size>()
  add_columns(exprs, edit found)
  found
}

fn add_columns(exprs: [Expr], edit found: Set<Size>) {
  for expr in exprs {
    if expr is :column(at) { found.add(at) } else { add_columns(expr.parts(), edit found) }
  }
}

// Whether an expression uses none of the columns in `from..to`.
pub spec fn avoids(expr: Expr, from: Int, to: Int) -> Bool {
  match expr {
    :constant(_) => true
    :column(at) => not from <= at < to
    :unary(_, a) => avoids(a, from, to)
    :binary(_, a, b) | :fallback(a, b) => avoids(a, from, to) and avoids(b, from, to)
    :choice(when, a, b) =>
      condition_avoids(when, from, to) and avoids(a, from, to) and avoids(b, from, to)
  }
}

pub spec fn condition_avoids(condition: Condition, from: Int, to: Int) -> Bool {
  match condition {
    :compare(_, a, b) => avoids(a, from, to) and avoids(b, from, to)
    :has_form(_, a) => avoids(a, from, to)
    :both(a, b) | :either(a, b) => condition_avoids(a, from, to) and condition_avoids(b, from, to)
  }
}

pub spec fn all_avoid(exprs: [Expr], from: Int, to: Int) -> Bool {
  every expr in exprs { avoids(expr, from, to) }
}

// Whether a row of this width has all the columns that an expression uses.
pub spec fn is_in_scope(expr: Expr, width: Int) -> Bool { avoids(expr, width, Int.max_value()) }

pub spec fn condition_is_in_scope(condition: Condition, width: Int) -> Bool {
  condition_avoids(condition, width, Int.max_value())
}

// What an expression gives on a row, or none if it fails.
pub spec fn value_of(expr: Expr, row: [Value]) -> Value? {
  match expr {
    :constant(value) => value
    :column(at) => if at < row.size { row[at] } else { :null }
    :unary(operator, a) => {
      operand = try value_of(a, row)
      operator.apply(operand) catch _ { return none }
    }
    :binary(operator, a, b) => {
      left = try value_of(a, row)
      right = try value_of(b, row)
      operator.apply(left, right) catch _ { return none }
    }
    :choice(when, a, b) => if try truth_of(when, row) { value_of(a, row) } else { value_of(b, row) }
    :fallback(a, b) => {
      first = try value_of(a, row)
      if first is :null { value_of(b, row) } else { first }
    }
  }
}

// Whether a row passes a condition, or none if working that out fails.
pub spec fn truth_of(condition: Condition, row: [Value]) -> Bool? {
  match condition {
    :compare(comparison, a, b) => comparison.passes(try value_of(a, row), try value_of(b, row))
    :has_form(form, a) => form.passes(try value_of(a, row))
    :both(a, b) => if try truth_of(a, row) { truth_of(b, row) } else { false }
    :either(a, b) => if try truth_of(a, row) { true } else { truth_of(b, row) }
  }
}

// SQL's three truth values, with none for unknown. An operand that fails counts as unknown too.
pub spec fn sql_truth(condition: Condition, row: [Value]) -> Bool? {
  match condition {
    :compare(comparison, a, b) => {
      (left, right) = (try value_of(a, row), try value_of(b, row))
      if left is :null or right is :null { none } else { comparison.passes(left, right) }
    }
    :has_form(form, a) => form.passes(try value_of(a, row))
    :both(a, b) => match (sql_truth(a, row), sql_truth(b, row)) {
      (some(false), _) | (_, some(false)) => false
      (some(true), some(true)) => true
      else => none
    }
    :either(a, b) => match (sql_truth(a, row), sql_truth(b, row)) {
      (some(true), _) | (_, some(true)) => true
      (some(false), some(false)) => false
      else => none
    }
  }
}

// Unless it fails, a condition passes just if SQL calls it true.
pub proof fn passes_if_true(condition: Condition, row: [Value]) {
  claim if truth_of(condition, row) is some(passed) {
    passed == (sql_truth(condition, row) == true)
  }
}

// The condition that NOT makes of this one.
pub fn Condition.negated(self) -> Condition {
  claim every row: Row {
    sql_truth(result, row) == sql_truth(self, row).map(truth => not truth)
  }

  claim every from: Int, to: Int {
    condition_avoids(result, from, to) == condition_avoids(self, from, to)
  }

  match self {
    :compare(comparison, a, b) => :compare(comparison.opposite(), a, b)
    :has_form(form, a) => :has_form(form.opposite(), a)
    :both(a, b) => :either(a.negated(), b.negated())
    :either(a, b) => :both(a.negated(), b.negated())
  }
}

pub spec fn any_fails(exprs: [Expr], row: [Value]) -> Bool {
  any expr in exprs { value_of(expr, row) is none }
}

// What some expressions give on a row, if none of them fails.
pub spec fn values_of(exprs: [Expr], row: [Value]) -> List<Value> {
  exprs.map(expr => value_of(expr, row) else :null)
}

// Whether an expression's operands are worked out on a row, and its own operator then has this
// fault.
pub spec fn raises(expr: Expr, fault: Fault, row: [Value]) -> Bool {
  match expr {
    :unary(operator, a) =>
      value_of(a, row) is some(operand) and operator.apply(operand) fails found and found == fault
    :binary(operator, a, b) => value_of(a, row) is some(left)
      and value_of(b, row) is some(right)
      and operator.apply(left, right) fails found
      and found == fault
    else => false
  }
}

pub fn Expr.evaluate(self, row: [Value]) -> Value {
  claim if succeeds { value_of(self, row) == result } else { value_of(self, row) is none }

  @evaluate_in(frame.of(row))
}

pub fn Condition.passes(self, row: [Value]) -> Bool {
  claim if succeeds { truth_of(self, row) == result } else { truth_of(self, row) is none }

  @passes_in(frame.of(row))
}

// Most operands are columns, and reading those without a call saves much of a join's time.
pub inline fn Expr.evaluate_in(self, row: Frame) -> Value {
  spec expected = value_of(self, row.slots())
  claim if succeeds { expected == result } else { expected is none }

  if self is :column(at) { row.get(at) } else { @work_out(row) }
}

fn Expr.work_out(self, row: Frame) -> Value {
  spec expected = value_of(self, row.slots())
  claim if succeeds { expected == result } else { expected is none }

  match self {
    :constant(value) => value
    :column(at) => row.get(at)
    :unary(operator, a) => operator.apply(a.evaluate_in(row))
    :binary(operator, a, b) => operator.apply(a.evaluate_in(row), b.evaluate_in(row))
    :choice(when, a, b) => if when.passes_in(row) { a.evaluate_in(row) } else { b.evaluate_in(row) }
    :fallback(a, b) => {
      first = a.evaluate_in(row)
      if first is :null { b.evaluate_in(row) } else { first }
    }
  }
}

pub fn Condition.passes_in(self, row: Frame) -> Bool {
  spec expected = truth_of(self, row.slots())
  claim if succeeds { expected == result } else { expected is none }

  match self {
    :compare(comparison, a, b) => comparison.passes(a.evaluate_in(row), b.evaluate_in(row))
    :has_form(form, a) => form.passes(a.evaluate_in(row))
    :both(a, b) => a.passes_in(row) and b.passes_in(row)
    :either(a, b) => a.passes_in(row) or b.passes_in(row)
  }
}

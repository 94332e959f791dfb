// What a summary makes of a group's rows.
part proofs/summary

import ./expr { Expr, Fault, any_fails, value_of }
import ./number { Number, fits, nearest, one }
import ./statistics { spread }
import ./value { Order, Row, Value }

pub table Function | word: Str {
  count_rows       | "COUNT"
  count            | "COUNT"
  min              | "MIN"
  max              | "MAX"
  sum              | "SUM"
  avg              | "AVG"
  stddev           | "STDDEV"
}

// COUNT(*) has NULL as its operand.
pub data Summary { function: Function, operand: Expr }

pub spec fn numbers_in(values: [Value]) -> [Number] {
  values.filter_map(value => if value is :number(a) { a } else { none })
}

// The value that no other comes before, or after, or NULL if they're all NULL.
spec fn extreme_of(values: [Value], side: Order) -> Value {
  claim result is :null or values.has(result)
  claim every value in values {
    value is :null or (result is not :null and (side is :equal or value.order(result) != side))
  }

  last = values.last() else return :null
  best = extreme_of(values[..values.size - 1], side)
  if best is :null or last.order(best) == side { last } else { best }
}

spec fn if_it_fits(units: Int) -> Value? {
  if fits(units) { :number(units) } else { none }
}

// What a function gives for some values, or none if that's too large.
pub spec fn exact_answer(function: Function, values: [Value]) -> Value? {
  numbers = numbers_in(values)
  match function {
    :count_rows => if_it_fits(values.size * one)
    :count => if_it_fits(values.count(value => value is not :null) * one)
    :min => extreme_of(values, :less)
    :max => extreme_of(values, :greater)
    :sum => if numbers.size < 1 { :null } else { if_it_fits(numbers.sum()) }
    :avg => if numbers.size < 1 { :null } else { if_it_fits(nearest(numbers.sum(), numbers.size)) }
    :stddev => if numbers.size < 2 { :null } else { if_it_fits(spread(numbers)) }
  }
}

// Only SUM and STDDEV can overflow, in any group that's small enough to count.
pub proof fn others_never_overflow(function: Function, values: [Value]) {
  require function is not :sum | :stddev, fits(values.size * one)
  claim exact_answer(function, values) is not none

  sum_bounds(numbers_in(values), a => a, -number.largest, number.largest)
}

// Returns none for an overflow.
pub fn Function.apply(self, values: [Value]) -> Value? {
  claim result == exact_answer(self, values)

  match self {
    :count_rows => :number(values.size * one)
    :count => :number(values.count(value => value is not :null) * one)
    :min => extreme(values, :less)
    :max => extreme(values, :greater)
    :sum => {
      numbers = without_nulls(values)
      if numbers.is_empty() { :null } else { :number(try statistics.total(numbers)) }
    }
    :avg => {
      numbers = without_nulls(values)
      if numbers.is_empty() { :null } else { :number(statistics.mean(numbers)) }
    }
    :stddev => {
      numbers = without_nulls(values)
      if numbers.size < 2 { :null } else { :number(try statistics.deviation(numbers)) }
    }
  }
}

fn extreme(values: [Value], side: Order) -> Value {
  claim result == extreme_of(values, side)

  var best = Value.null
  for at, value in values {
    invariant best == extreme_of(values[..at], side)

    if best is :null or value.order(best) == side { best = value }
  }

  best
}

fn without_nulls(values: [Value]) -> List<Number> {
  claim result == numbers_in(values)

  if values.any(value => value is :text(_)) { panic("the types keep text from being added up") }
  values.filter_map(value => if value is :number(a) { a } else { none })
}

// The values that a summary's operand has on some rows, if it fails on none.
pub spec fn operands(summary: Summary, rows: [Row]) -> [Value] {
  rows.map(row => value_of(summary.operand, row) else :null)
}

pub spec fn operand_fails(summary: Summary, rows: [Row]) -> Bool {
  any row in rows { value_of(summary.operand, row) is none }
}

// What a summary gives for a group, or none if it fails.
pub spec fn outcome(summary: Summary, rows: [Row]) -> Value? {
  if operand_fails(summary, rows) { return none }
  exact_answer(summary.function, operands(summary, rows))
}

// A summary gives the same, or fails alike, in whatever order its rows were added.
pub proof fn order_is_ignored(summary: Summary, a: [Row], b: [Row]) {
  require is_permutation(a, b)
  claim outcome(summary, a) == outcome(summary, b)

  same_answer(summary.function, operands(summary, a), operands(summary, b))
}

// `row` is the one that the operand failed on. It's none if the summary itself overflowed.
pub data Failure { fault: Fault, row: Row? }

pub fn Summary.evaluate(self, rows: [Row]) -> Value {
  claim if succeeds { outcome(self, rows) == result } else { outcome(self, rows) is none }

  values = rows.map(row => {
    @operand.evaluate(row) catch fault { fail Failure { fault, row: copy row } }
  })

  @function.apply(values) else fail Failure { fault: :overflow, row: none }
}

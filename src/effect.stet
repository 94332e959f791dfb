// What one operator may do to operands that are within some bounds.
import ./bounds { Bounds }
import ./expr { Arithmetic, Binary, Fault, Unary }
import ./number { Number }
import ./range { Estimate, Range }
import ./value { Value }

// The faults that couldn't be ruled out.
pub data Risks {
  division_by_zero: Bool = false,
  overflow: Bool = false,
  not_a_number: Bool = false,
  negative_root: Bool = false,
}

pub fn Risks.has(self, fault: Fault) -> Bool {
  match fault {
    :division_by_zero => @division_by_zero
    :overflow => @overflow
    :not_a_number => @not_a_number
    :negative_root => @negative_root
  }
}

pub fn Risks.is_empty(self) -> Bool { self == Risks {} }

pub data Effect { bounds: Bounds, risks: Risks = Risks {} }

pub fn of_unary(operator: Unary, operand: Bounds) -> Effect {
  claim every a: Value {
    if operand.has(a) and operator.apply(a) returns answer { result.bounds.has(answer) }
  }

  claim every a: Value {
    if operand.has(a) and operator.apply(a) fails fault { result.risks.has(fault) }
  }

  readings = operand.readings()
  estimate = match operator {
    :negate => exact(readings.negated())
    :abs => exact(readings.abs())
    :square_root => exact(readings.square_root())
    :round(places) => readings.round(places)
    :to_number => exact(readings)
  }

  Effect {
    bounds: Bounds { has_null: operand.has_null, numbers: estimate.range },
    risks: Risks {
      overflow: estimate.may_overflow,
      not_a_number: operand.has_words,
      negative_root: operator is :square_root and readings.low < 0,
    },
  }
}

fn exact(numbers: Range) -> Estimate { Estimate { range: numbers, may_overflow: false } }

pub fn of_binary(operator: Binary, left: Bounds, right: Bounds) -> Effect {
  claim every a: Value, b: Value {
    if left.has(a) and right.has(b) and operator.apply(a, b) returns answer {
      result.bounds.has(answer)
    }
  }

  claim every a: Value, b: Value {
    if left.has(a) and right.has(b) and operator.apply(a, b) fails fault { result.risks.has(fault) }
  }

  :arithmetic(arithmetic) = operator else return Effect { bounds: of_null_if(left, right) }
  divisor = right.readings()
  estimate = of_arithmetic(arithmetic, left.readings(), divisor)
  Effect {
    bounds: Bounds { has_null: left.has_null or right.has_null, numbers: estimate.range },
    risks: Risks {
      division_by_zero: arithmetic is :divide and divisor.has(0),
      overflow: estimate.may_overflow,
      not_a_number: left.has_words or right.has_words,
    },
  }
}

fn of_arithmetic(operator: Arithmetic, left: Range, right: Range) -> Estimate {
  claim every a: Number, b: Number {
    if left.has(a) and right.has(b) and operator.on_numbers(a, b) returns answer {
      result.range.has(answer)
    }
  }

  claim every a: Number, b: Number {
    if left.has(a) and right.has(b) and operator.on_numbers(a, b) fails :overflow {
      result.may_overflow
    }
  }

  match operator {
    :add => left.plus(right)
    :subtract => left.plus(right.negated())
    :multiply => left.times(right)
    :divide => left.over(right)
  }
}

// NULLIF(a, 0) is never zero, which makes it a guard.
fn of_null_if(left: Bounds, right: Bounds) -> Bounds {
  is_zero = right.numbers.low == 0
    and right.numbers.high == 0
    and not right.has_null
    and not right.has_text()
  numbers = if is_zero { left.numbers.intersection(range.nonzero) } else { left.numbers }
  Bounds { ..left, has_null: true, numbers }
}

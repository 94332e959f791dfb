// What a summary may give for a group whose values are within some bounds.
part proofs/summary_effect

import ./bounds { Bounds }
import ./effect { Effect, Risks }
import ./number { Number, nearest, one, step }
import ./range { Estimate, Range, any_result, covers, no_result }
import ./statistics { spread }
import ./summary { Function, exact_answer, numbers_in }
import ./value { Row, Value }

// The most that COUNT can give, which is far more rows than fit in memory.
const largest_count = 99_999_999_999_999

pub type Count = Int where 0 <= it <= largest_count

// How many rows a group may have.
pub data Sizes { least: Count, most: Count }

// The most rows that can come of joining tables of these sizes.
pub fn most_joined(row_counts: [Int]) -> Count {
  var most: Count = 1
  for rows in row_counts { most = Count.of(i128(most) * rows) else largest_count }
  most
}

pub spec fn are_within(values: [Value], operand: Bounds, sizes: Sizes) -> Bool {
  sizes.least <= values.size <= sizes.most
    and every value in values { value is :null or operand.has(value) }
}

pub spec fn foresees(effect: Effect, answer: Value?) -> Bool {
  effect.bounds.has(answer else :null) and (answer is not none or effect.risks.overflow)
}

pub fn of(function: Function, operand: Bounds, sizes: Sizes) -> Effect {
  claim every values: Row {
    if are_within(values, operand, sizes) { foresees(result, exact_answer(function, values)) }
  }

  estimate = match function {
    :count_rows => return counted(sizes.least, sizes.most)
    :count => return counted(0, sizes.most)
    :min | :max => return Effect { bounds: Bounds { ..operand, has_null: true } }
    :sum => of_total(operand.numbers, sizes.most)
    :avg => of_mean(operand.numbers)
    :stddev => of_deviation(operand.numbers)
  }

  Effect {
    bounds: Bounds { has_null: true, numbers: estimate.range },
    risks: Risks { overflow: estimate.may_overflow },
  }
}

fn counted(least: Count, most: Count) -> Effect {
  numbers = Range { low: least * one, high: most * one, places: 0, has_zero: true }
  Effect { bounds: Bounds { numbers } }
}

spec fn are_in(numbers: [Number], members: Range) -> Bool {
  every a in numbers { members.has(a) }
}

fn of_total(members: Range, most: Count) -> Estimate {
  claim every numbers: List<Number> {
    if 0 < numbers.size <= most and are_in(numbers, members) { covers(result, numbers.sum()) }
  }

  if members.is_empty() { return no_result }
  low = number.multiply(members.low, most * one) else return any_result
  high = number.multiply(members.high, most * one) else return any_result
  prove every numbers: List<Number> {
    if 0 < numbers.size <= most and are_in(numbers, members) {
      min(low, members.low) <= numbers.sum() <= max(high, members.high)
        and numbers.sum() % step(members.places) == 0
    }
  } by {
    total_is_bounded(numbers, members, most)
    total_has_places(numbers, members)
  }

  range = Range {
    ..members,
    low: min(low, members.low),
    high: max(high, members.high),
    has_zero: true,
  }

  Estimate { range, may_overflow: false }
}

fn of_mean(members: Range) -> Estimate {
  claim every numbers: List<Number> {
    if numbers.size > 0 and are_in(numbers, members) {
      covers(result, nearest(numbers.sum(), numbers.size))
    }
  } by {
    statistics.mean_is_bounded(numbers, members.low, members.high)
  }

  Estimate {
    range: Range { ..range.all, low: members.low, high: members.high },
    may_overflow: false,
  }
}

// A deviation is never more than the distance from the least number to the greatest.
fn of_deviation(members: Range) -> Estimate {
  claim every numbers: List<Number> {
    if numbers.size > 1 and are_in(numbers, members) { covers(result, spread(numbers)) }
  } by {
    statistics.spread_is_bounded(numbers, members.low, members.high)
  }

  if members.is_empty() { return no_result }
  high = number.subtract(members.high, members.low)
    else return Estimate { range: range.nonnegative, may_overflow: true }
  Estimate { range: Range { ..range.nonnegative, high }, may_overflow: false }
}

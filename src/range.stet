// A set of numbers that covers all that a column or an expression may be, and arithmetic on such
// sets. Each operation claims that it leaves out no real result, and misses no overflow.
part proofs/range

import bytes { Bytes }
import ./number {
  Number, Places, fits, is_root, largest, max_places, nearest, product, quotient, rounded, step,
}

// The numbers from `low` to `high` that have at most `places` places. The places matter to a
// division: if times are in hundredths, one that isn't zero is at least 0.01, and that limits the
// quotient.
pub data Range { low: Number, high: Number, places: Places, has_zero: Bool }
pub Range is Bytes

pub const empty = Range { low: largest, high: -largest, places: 0, has_zero: false }
pub const all = Range { low: -largest, high: largest, places: max_places, has_zero: true }
pub const zero = Range { low: 0, high: 0, places: 0, has_zero: true }
pub const nonzero = Range { ..all, has_zero: false }
pub const nonnegative = Range { ..all, low: 0 }

pub fn Range.has(self, a: Number) -> Bool {
  @low <= a <= @high and a % step(@places) == 0 and (a != 0 or @has_zero)
}

pub fn Range.is_empty(self) -> Bool { @low > @high }

pub fn just(a: Number) -> Range {
  claim result.has(a)

  Range { low: a, high: a, places: number.places_in(a), has_zero: a == 0 }
}

pub fn Range.union(self, other: Range) -> Range {
  claim every a: Number {
    if @has(a) or other.has(a) { result.has(a) }
  }

  if @is_empty() { return other }
  if other.is_empty() { return self }
  places = max(@places, other.places)
  prove every a: Number {
    if @has(a) or other.has(a) { a % step(places) == 0 }
  } by {
    if @has(a) { finer_step(a, @places, places) } else { finer_step(a, other.places, places) }
  }

  Range {
    low: min(@low, other.low),
    high: max(@high, other.high),
    places,
    has_zero: @has(0) or other.has(0),
  }
}

pub fn Range.intersection(self, other: Range) -> Range {
  claim every a: Number {
    if @has(a) and other.has(a) { result.has(a) }
  }

  Range {
    low: max(@low, other.low),
    high: min(@high, other.high),
    places: min(@places, other.places),
    has_zero: @has_zero and other.has_zero,
  }.tightened()
}

// Moves each end in to the nearest member.
fn Range.tightened(self) -> Range {
  claim every a: Number {
    if @has(a) { result.has(a) }
  }

  size = step(@places)
  var low = next_multiple(@low, @places), high = -next_multiple(-@high, @places)
  if low == 0 and not @has_zero { low = size }
  if high == 0 and not @has_zero { high = -size }
  if low > high { empty } else { Range { ..self, low, high } }
}

fn next_multiple(from: Number, places: Places) -> i128 {
  claim result >= from
  claim every a: Number {
    if a >= from and a % step(places) == 0 { result <= a }
  }

  from + (-from).floor_mod(step(places))
}

pub fn Range.negated(self) -> Range {
  claim every a: Number {
    if @has(a) { result.has(-a) }
  }

  Range { ..self, low: -@high, high: -@low }
}

pub fn Range.abs(self) -> Range {
  claim every a: Number {
    if @has(a) { result.has(a.abs()) }
  }

  @intersection(nonnegative).union(@negated().intersection(nonnegative))
}

// What an operation may give, and whether it may overflow instead.
pub data Estimate { range: Range, may_overflow: Bool }

pub spec fn covers(estimate: Estimate, exact: Int) -> Bool {
  if fits(exact) { estimate.range.has(exact) } else { estimate.may_overflow }
}

pub const no_result = Estimate { range: empty, may_overflow: false }
pub const any_result = Estimate { range: all, may_overflow: true }

pub fn Range.plus(self, other: Range) -> Estimate {
  claim every a: Number, b: Number {
    if @has(a) and other.has(b) { covers(result, a + b) }
  }

  if @is_empty() or other.is_empty() { return no_result }
  low = Number.of(@low + other.low) else return any_result
  high = Number.of(@high + other.high) else return any_result
  prove every a: Number, b: Number {
    if @has(a) and other.has(b) { (a + b) % step(max(@places, other.places)) == 0 }
  } by {
    places_of_sum(a, @places, b, other.places)
  }

  range = Range { low, high, places: max(@places, other.places), has_zero: true }
  Estimate { range, may_overflow: false }
}

pub fn Range.times(self, other: Range) -> Estimate {
  claim every a: Number, b: Number {
    if @has(a) and other.has(b) { covers(result, product(a, b)) }
  }

  if @is_empty() or other.is_empty() { return no_result }
  (low, high) = extremes(
    number.multiply(@low, other.low),
    number.multiply(@low, other.high),
    number.multiply(@high, other.low),
    number.multiply(@high, other.high),
  ) else return any_result
  prove every a: Number, b: Number {
    if @has(a) and other.has(b) { low <= product(a, b) <= high }
  } by {
    product_is_between_corners(@low, a, @high, other.low, b, other.high, low, high)
  }

  // A product that has to be rounded may come to zero, though neither factor is.
  places = @places + other.places
  if places > max_places {
    return Estimate { range: Range { ..all, low, high }, may_overflow: false }
  }

  prove every a: Number, b: Number {
    if @has(a) and other.has(b) {
      product(a, b) % step(places) == 0 and (product(a, b) != 0 or a == 0 or b == 0)
    }
  } by {
    places_of_product(a, @places, b, other.places)
  }

  range = Range { low, high, places, has_zero: @has(0) or other.has(0) }
  Estimate { range, may_overflow: false }
}

// Covers the quotients by every divisor but zero.
pub fn Range.over(self, divisor: Range) -> Estimate {
  claim every a: Number, b: Number {
    if @has(a) and divisor.has(b) and b != 0 { covers(result, quotient(a, b)) }
  }

  above = @over_positive(divisor)
  below = @negated().over_positive(divisor.negated())

  Estimate {
    range: above.range.union(below.range),
    may_overflow: above.may_overflow or below.may_overflow,
  }
}

fn Range.over_positive(self, divisor: Range) -> Estimate {
  claim every a: Number, b: Number {
    if @has(a) and divisor.has(b) and b > 0 { covers(result, quotient(a, b)) }
  }

  least = max(divisor.low, step(divisor.places))
  if @is_empty() or least > divisor.high { return no_result }
  (low, high) = extremes(
    number.divide(@low, least),
    number.divide(@low, divisor.high),
    number.divide(@high, least),
    number.divide(@high, divisor.high),
  ) else return any_result
  prove every a: Number, b: Number {
    if @has(a) and divisor.has(b) and b > 0 { low <= quotient(a, b) <= high }
  } by {
    quotient_is_between_corners(@low, a, @high, least, b, divisor.high, low, high)
  }

  Estimate { range: Range { ..all, low, high }, may_overflow: false }
}

// The least and the greatest of four results, or none if any of them overflowed.
fn extremes(first: Number?, second: Number?, third: Number?, fourth: Number?) -> (Number, Number)? {
  (a, b, c, d) = (try first, try second, try third, try fourth)
  (min(min(a, b), min(c, d)), max(max(a, b), max(c, d)))
}

pub fn Range.round(self, places: Places) -> Estimate {
  claim every a: Number {
    if @has(a) { covers(result, rounded(a, places)) }
  }

  if @is_empty() { return no_result }
  low = number.round(@low, places) else return any_result
  high = number.round(@high, places) else return any_result
  prove every a: Number {
    if @has(a) {
      low <= rounded(a, places) <= high and rounded(a, places) % step(places) == 0
    }
  } by {
    rounding_keeps_order(@low, a, places)
    rounding_keeps_order(a, @high, places)
  }

  Estimate { range: Range { low, high, places, has_zero: true }, may_overflow: false }
}

// Covers the roots of the members that aren't negative.
pub fn Range.square_root(self) -> Range {
  claim every a: Number, root: Number {
    if @has(a) and a >= 0 and is_root(root, a) { result.has(root) }
  }

  radicands = @intersection(nonnegative)
  if radicands.is_empty() { return empty }
  low = number.square_root(radicands.low)
  high = number.square_root(radicands.high)

  Range { ..all, low, high }
}

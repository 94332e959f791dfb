// Exact decimal numbers, with up to 14 digits before the point and 12 after it.
//
// A Number counts units of 10^-12. With these sizes, a dividend that's scaled up still fits in an
// i128, and a product that doesn't fit in one is too large for a Number anyway.

pub const max_places = 12
pub const one: i128 = 1_000_000_000_000
pub const largest: i128 = 99_999_999_999_999_999_999_999_999

pub type Number = i128 where -largest <= it <= largest
pub type Places = Int where 0 <= it <= max_places

// The distance between neighboring numbers that have this many places.
pub table step(places: Places) -> Number {
  0    => 1_000_000_000_000
  1    => 100_000_000_000
  2    => 10_000_000_000
  3    => 1_000_000_000
  4    => 100_000_000
  5    => 10_000_000
  6    => 1_000_000
  7    => 100_000
  8    => 10_000
  9    => 1_000
  10   => 100
  11   => 10
  else => 1
}

pub spec fn fits(units: Int) -> Bool { -largest <= units <= largest }

// The whole number that's nearest to a fraction. Halves go away from zero.
pub spec fn nearest(top: Int, bottom: Int) -> Int {
  if bottom <= 0 { return 0 }
  if top >= 0 { (2 * top + bottom) / (2 * bottom) } else { -((bottom - 2 * top) / (2 * bottom)) }
}

pub spec fn product(a: Int, b: Int) -> Int { nearest(a * b, one) }

pub spec fn quotient(a: Int, b: Int) -> Int {
  if b > 0 { nearest(a * one, b) } else { nearest(-a * one, -b) }
}

pub spec fn rounded(a: Int, places: Places) -> Int { nearest(a, step(places)) * step(places) }

// Whether `answer` is the exact result, or is none because that's too large.
pub spec fn is_exactly(answer: Number?, exact: Int) -> Bool {
  if answer is some(units) { units == exact } else { not fits(exact) }
}

fn divide_rounding(top: i128, bottom: Number) -> i128 {
  require bottom > 0
  claim result == nearest(top, bottom)

  top.div_round(bottom, :half_up) else never
}

pub fn add(a: Number, b: Number) -> Number? {
  claim is_exactly(result, a + b)

  Number.of(a + b)
}

pub fn subtract(a: Number, b: Number) -> Number? {
  claim is_exactly(result, a - b)

  Number.of(a - b)
}

pub fn multiply(a: Number, b: Number) -> Number? {
  claim is_exactly(result, product(a, b))

  Number.of(divide_rounding(try a.checked_mul(b), one))
}

pub fn divide(a: Number, b: Number) -> Number? {
  require b != 0
  claim is_exactly(result, quotient(a, b))

  Number.of(if b > 0 { divide_rounding(a * one, b) } else { divide_rounding(-a * one, -b) })
}

pub fn round(a: Number, places: Places) -> Number? {
  claim is_exactly(result, rounded(a, places))

  Number.of(divide_rounding(a, step(places)) * step(places))
}

// Whether no other number is nearer to the square root of `a`.
pub spec fn is_root(root: Int, a: Int) -> Bool {
  root >= 0 and (root == 0 or root * root - root < a * one) and a * one <= root * root + root
}

pub fn square_root(a: Number) -> Number {
  require a >= 0
  claim is_root(result, a)
  claim never panics
  claim terminates

  square = a * one
  var low: i128 = 0, high: i128 = 10_000_000_000_000_000_000
  while low < high {
    invariant 0 <= low <= high <= 10_000_000_000_000_000_000
    invariant (low == 0 or low * low - low < square) and square <= high * high + high
    decreases high - low

    middle = (low + high) / 2
    if square <= middle * middle + middle { high = middle } else { low = middle + 1 }
  }

  low
}

// The fewest places that can show this number.
pub fn places_in(a: Number) -> Places {
  claim a % step(result) == 0

  for places in 0..max_places {
    if a % step(places) == 0 { return places }
  }

  max_places
}

// Reads a number such as -12.5, .5 or +3, with any spaces around it. Returns none for other text,
// and for a number that can't be held without losing a digit.
pub fn parse(text: Str) -> Number? {
  claim never panics
  claim terminates

  signed = text.bytes.trim()
  is_negative = signed.starts_with("-")
  digits = if is_negative or signed.starts_with("+") { signed[1..] } else { signed }
  (whole, after_point) = digits.cut('.')
  fraction = after_point else []
  if whole.is_empty() and fraction.is_empty() { return none }

  var units: Number = 0
  for byte in whole { units = try Number.of(units * 10 + (try digit(byte)) * one) }
  for at, byte in fraction {
    value = try digit(byte)
    if at < max_places {
      units = try Number.of(units + value * step(at + 1))
    } else if value != 0 {
      return none
    }
  }

  if is_negative { -units } else { units }
}

fn digit(byte: u8) -> i128? {
  if byte is '0'..='9' { i128(byte - '0') } else { none }
}

// Writes every digit, with no zeros at the end of the fraction.
pub fn format(a: Number) -> Text {
  sign = if a < 0 { "-" } else { "" }
  whole = Int(a.abs() / one)
  places = places_in(a)
  if places == 0 { return "{sign}{whole}" }

  fraction = Int(a.abs() % one / step(places))
  "{sign}{whole}.{fraction.zero_pad(places)}"
}

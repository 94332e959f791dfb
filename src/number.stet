// Exact decimal numbers, with up to 14 digits before the point and 12 after it.
//
// A Number counts units of 10^-12. With these sizes, a dividend that's scaled up still fits in an
// i128, and a product that doesn't fit in one is too large for a Number anyway.
part proofs/number

pub const max_places = 12
pub const one: i128 = 1_000_000_000_000
pub const largest: i128 = 99_999_999_999_999_999_999_999_999

pub type Number = i128 where -largest <= it <= largest
pub type Places = Int where 0 <= it <= max_places

// The distance between neighboring numbers that have this many places.
pub table step(places: Places) -> Number {
  0    => 1_000_000_000_000
  1    => 100_000_000_000
  2    => 10_000_000_000
  3    => 1_000_000_000
  4    => 100_000_000
  5    => 10_000_000
  6    => 1_000_000
  7    => 100_000
  8    => 10_000
  9    => 1_000
  10   => 100
  11   => 10
  else => 1
}

pub spec fn fits(units: Int) -> Bool { -largest <= units <= largest }

// The whole number that's nearest to a fraction. Halves go away from zero.
pub spec fn nearest(top: Int, bottom: Int) -> Int {
  if bottom <= 0 { return 0 }
  if top >= 0 { (2 * top + bottom) / (2 * bottom) } else { -((bottom - 2 * top) / (2 * bottom)) }
}

pub spec fn product(a: Int, b: Int) -> Int { nearest(a * b, one) }

pub spec fn quotient(a: Int, b: Int) -> Int {
  if b > 0 { nearest(a * one, b) } else { nearest(-a * one, -b) }
}

pub spec fn rounded(a: Int, places: Places) -> Int { nearest(a, step(places)) * step(places) }

// Whether `answer` is the exact result, or is none because that's too large.
pub spec fn is_exactly(answer: Number?, exact: Int) -> Bool {
  if answer is some(units) { units == exact } else { not fits(exact) }
}

pub fn divide_rounding(top: i128, bottom: Number) -> i128 {
  require bottom > 0
  claim result == nearest(top, bottom)

  top.div_round(bottom, :half_up) else never
}

pub fn add(a: Number, b: Number) -> Number? {
  claim is_exactly(result, a + b)

  Number.of(a + b)
}

pub fn subtract(a: Number, b: Number) -> Number? {
  claim is_exactly(result, a - b)

  Number.of(a - b)
}

pub fn multiply(a: Number, b: Number) -> Number? {
  claim is_exactly(result, product(a, b))

  Number.of(divide_rounding(try a.checked_mul(b), one))
}

pub fn divide(a: Number, b: Number) -> Number? {
  require b != 0
  claim is_exactly(result, quotient(a, b))

  Number.of(if b > 0 { divide_rounding(a * one, b) } else { divide_rounding(-a * one, -b) })
}

pub fn round(a: Number, places: Places) -> Number? {
  claim is_exactly(result, rounded(a, places))

  Number.of(divide_rounding(a, step(places)) * step(places))
}

// Whether no other number is nearer to the square root of `a`.
pub spec fn is_root(root: Int, a: Int) -> Bool {
  root >= 0 and (root == 0 or root * root - root < a * one) and a * one <= root * root + root
}

pub fn square_root(a: Number) -> Number {
  require a >= 0
  claim is_root(result, a)
  claim never panics
  claim terminates

  square = a * one
  var low: i128 = 0, high: i128 = 10_000_000_000_000_000_000
  while low < high {
    invariant 0 <= low <= high <= 10_000_000_000_000_000_000
    invariant (low == 0 or low * low - low < square) and square <= high * high + high
    decreases high - low

    middle = (low + high) / 2
    if square <= middle * middle + middle { high = middle } else { low = middle + 1 }
  }

  low
}

// The fewest places that can show this number.
pub fn places_in(a: Number) -> Places {
  claim a % step(result) == 0

  for places in 0..max_places {
    if a % step(places) == 0 { return places }
  }

  max_places
}

spec fn are_digits(text: [u8]) -> Bool {
  every byte in text { '0' <= byte <= '9' }
}

spec fn without_sign(text: [u8]) -> [u8] {
  if text.starts_with("-") or text.starts_with("+") { text[1..] } else { text }
}

spec fn with_sign_of(text: [u8], size: Int) -> Int {
  if text.starts_with("-") { -size } else { size }
}

spec fn exponent_in(text: [u8]) -> Int? {
  digits = without_sign(text)
  if digits.size == 0 or not are_digits(digits) { return none }
  with_sign_of(text, value_of_digits(digits, 10))
}

// A count of units that needn't be whole.
pub spec data Fraction { top: Int, bottom: Int }

// Some digits times a power of ten. pow10 gives 1 for a negative power.
spec fn scaled(digits: [u8], power: Int) -> Fraction {
  Fraction { top: value_of_digits(digits, 10) * pow10(power), bottom: pow10(-power) }
}

spec fn unsigned_value(text: [u8]) -> Fraction? {
  end = text.find_where(byte => byte == 'e' or byte == 'E') else text.size
  exponent = if end == text.size { 0 } else { try exponent_in(text[end + 1..]) }
  (whole, after_point) = text[..end].cut('.')
  fraction = after_point else []
  if whole.size + fraction.size == 0 or not are_digits(whole + fraction) { return none }
  scaled(whole + fraction, exponent - fraction.size + max_places)
}

// The exact value that a text spells, however large or fine. It's none unless the text is digits
// with an optional sign, point and exponent.
pub spec fn exact_value(text: [u8]) -> Fraction? {
  size = try unsigned_value(without_sign(text))
  Fraction { top: with_sign_of(text, size.top), bottom: size.bottom }
}

// What a text's exact value rounds to, or none if it has no value or that's too large.
pub spec fn nearest_to(text: [u8]) -> Int? {
  exact = try exact_value(text)
  units = nearest(exact.top, exact.bottom)
  if fits(units) { units } else { none }
}

spec fn spells(text: [u8], units: Int) -> Bool {
  exact_value(text) is some(exact) and exact.top == units * exact.bottom
}

// Reads a number such as -12.5, .5 or +3e-2, with any spaces around it. Returns none for other
// text, and for a number that can't be held without losing a digit.
pub fn parse(text: Str) -> Number? {
  claim every a: Number { (result == a) == spells(text.bytes.trim(), a) }
  claim never panics
  claim terminates

  proof exact_is_nearest(text.bytes.trim())
  reading = try read(text.bytes.trim())
  if reading.is_exact { reading.units } else { none }
}

// Reads a number as `parse` does, but rounds it as a product is rounded. Returns none for other
// text, and if the result is too large.
pub fn convert(text: Str) -> Number? {
  claim result == nearest_to(text.bytes.trim())
  claim never panics
  claim terminates

  read(text.bytes.trim())?.units
}

// The number that's nearest to a text's value, and whether it's that very value.
data Reading { units: Number, is_exact: Bool }

spec fn is_reading_of(answer: Reading?, value: Fraction?) -> Bool {
  exact = value else return answer is none
  units = nearest(exact.top, exact.bottom)
  reading = answer else return not fits(units)
  reading.units == units and reading.is_exact == (units * exact.bottom == exact.top)
}

fn read(text: [u8]) -> Reading? {
  claim is_reading_of(result, exact_value(text))

  (is_negative, unsigned) = split_sign(text)
  size = try read_unsigned(unsigned)
  if is_negative { Reading { ..size, units: -size.units } } else { size }
}

fn split_sign(text: [u8]) -> (Bool, [u8]) {
  is_negative = text.starts_with("-")
  (is_negative, if is_negative or text.starts_with("+") { text[1..] } else { text })
}

fn read_unsigned(text: [u8]) -> Reading? {
  claim is_reading_of(result, unsigned_value(text))

  end = text.find_where(byte => byte is 'e' | 'E') else text.size
  exponent = if end == text.size { 0 } else { try read_exponent(text[end + 1..]) }
  (whole, after_point) = text[..end].cut('.')
  fraction = after_point else []
  if whole.is_empty() and fraction.is_empty() { return none }

  spec exact = if end == text.size { 0 } else { exponent_in(text[end + 1..]) else 0 }
  spec shift = max_places - fraction.size
  proof vast_powers_agree(whole + fraction, exponent + shift, exact + shift)
  read_digits(whole, fraction, whole.size + exponent + max_places)
}

// No text has nearly this many digits, so any larger exponent has the same effect as this one.
const vast_exponent = 1 << 60

fn read_exponent(text: [u8]) -> Int? {
  claim if exponent_in(text) is some(exact) {
    result is some(exponent) and exponent == max(-vast_exponent, min(exact, vast_exponent))
  } else {
    result is none
  }

  (is_negative, digits) = split_sign(text)
  if digits.is_empty() or not digits.all(byte => byte.is_digit()) { return none }
  size = min(digits.parse_digits(10) else vast_exponent, vast_exponent)
  if is_negative { -size } else { size }
}

// Reads the digits on both sides of a point as one run, whose first `kept` count whole units.
fn read_digits(whole: [u8], fraction: [u8], kept: Int) -> Reading? {
  spec digits = whole + fraction
  claim if are_digits(digits) {
    is_reading_of(result, scaled(digits, kept - digits.size))
  } else {
    result is none
  }

  count = whole.size + fraction.size
  var units: Number = 0, rounds_up = false, is_exact = true
  for at in 0..count {
    invariant is_cut(value_of_digits(digits[..at], 10), at - kept, units, rounds_up, is_exact)

    value = try digit(if at < whole.size { whole[at] } else { fraction[at - whole.size] })
    if at < kept {
      proof large_start_overflows(digits, at + 1, kept - count)
      units = try Number.of(units * 10 + value)
    } else {
      if at == kept { rounds_up = value >= 5 }
      if value != 0 { is_exact = false }
    }
  }

  if kept > count { units = try with_zeros(units, kept - count) }
  Reading { units: try Number.of(if rounds_up { units + 1 } else { units }), is_exact }
}

// What's left of a whole number without its last `dropped` digits, and what those came to.
spec fn is_cut(all: Int, dropped: Int, units: Int, rounds_up: Bool, is_exact: Bool) -> Bool {
  rest = all - units * pow10(dropped)
  0 <= rest < pow10(dropped)
    and rounds_up == (2 * rest >= pow10(dropped))
    and is_exact == (rest == 0)
}

// It takes a few steps at most, however many zeros there are.
fn with_zeros(a: Number, zeros: Int) -> Number? {
  require a >= 0, zeros >= 0
  claim is_exactly(result, a * pow10(zeros))

  var units = a, left = zeros
  while units != 0 and left > 0 {
    invariant units >= 0 and left >= 0 and units * pow10(left) == a * pow10(zeros)
    decreases left

    added = min(left, max_places)
    proof pow10_of_sum(added, left - added)
    units = try Number.of(units * step(max_places - added))
    left -= added
  }

  units
}

fn digit(byte: u8) -> i128? {
  if byte is '0'..='9' { i128(byte - '0') } else { none }
}

// Writes every digit, with no zeros at the end of the fraction.
pub fn format(a: Number) -> Text {
  claim spells(result.bytes, a)

  sign = if a < 0 { "-" } else { "" }
  whole = Int(a.abs() / one)
  places = places_in(a)
  proof whole_reads_back(sign.bytes, whole)
  if places == 0 { return "{sign}{whole}" }

  fraction = Int(a.abs() % one / step(places))
  proof fraction_is_whole(a, places)
  proof padding_reads_back(fraction, places)
  proof parts_read_back(sign.bytes, decimal(whole), zero_padded(fraction, places))
  "{sign}{whole}.{fraction.zero_pad(places)}"
}

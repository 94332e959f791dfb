part of number

proof fn step_is_a_power(places: Places) {
  claim step(places) == pow10(max_places - places) and step(places) * pow10(places) == one
}

proof fn start_is_worth(digits: [u8], count: Int) {
  require 0 <= count <= digits.size
  decreases digits.size
  claim value_of_digits(digits[..count], 10) * pow10(digits.size - count)
    <= value_of_digits(digits, 10)

  if count < digits.size { start_is_worth(digits[..digits.size - 1], count) }
}

proof fn large_start_overflows(digits: [u8], count: Int, power: Int) {
  require 0 <= count <= digits.size, count <= digits.size + power

  spec exact = scaled(digits, power)
  claim fits(value_of_digits(digits[..count], 10)) or not fits(nearest(exact.top, exact.bottom))

  start_is_worth(digits, count)
  pow10_grows(-power, digits.size - count)
}

proof fn high_power_overflows(digits: [u8], power: Int) {
  require power >= 26

  spec exact = scaled(digits, power)
  claim exact.bottom == 1
  claim if value_of_digits(digits, 10) == 0 { exact.top == 0 } else { not fits(exact.top) }
}

proof fn low_power_vanishes(digits: [u8], power: Int) {
  require are_digits(digits), power < -digits.size

  spec exact = scaled(digits, power)
  claim exact.top == value_of_digits(digits, 10) and nearest(exact.top, exact.bottom) == 0
}

// Two powers that are both very high overflow alike, and two that are very low both give 0.
proof fn vast_powers_agree(digits: [u8], a: Int, b: Int) {
  require a == b or min(a, b) >= 26 or max(a, b) < -digits.size
  claim every answer: Reading? {
    if are_digits(digits) and is_reading_of(answer, scaled(digits, a)) {
      is_reading_of(answer, scaled(digits, b))
    }
  }

  if min(a, b) >= 26 {
    high_power_overflows(digits, a)
    high_power_overflows(digits, b)
  } else if a != b and are_digits(digits) {
    low_power_vanishes(digits, a)
    low_power_vanishes(digits, b)
  }
}

proof fn whole_is_nearest(units: Int, bottom: Int) {
  require bottom > 0
  claim nearest(units * bottom, bottom) == units
}

proof fn exact_is_nearest(text: [u8]) {
  claim every a: Number {
    if spells(text, a) { nearest_to(text) is some(units) and units == a }
  } by {
    if exact_value(text) is some(exact) { whole_is_nearest(a, exact.bottom) }
  }
}

proof fn fraction_is_whole(a: Number, places: Places) {
  require a % step(places) == 0

  spec fraction = a.abs() % one / step(places)
  claim fraction * step(places) == a.abs() % one and 0 <= fraction < pow10(places)
}

proof fn padding_reads_back(n: Int, places: Places) {
  require places >= 1, 0 <= n < pow10(places), n < one

  spec digits = zero_padded(n, places)
  claim digits.size == places and are_digits(digits) and value_of_digits(digits, 10) == n
}

proof fn whole_reads_back(sign: [u8], whole: Int) {
  require sign == "" or sign == "-", 0 <= whole <= Int.max_value()
  claim are_digits(decimal(whole))
    and decimal(whole).size > 0
    and value_of_digits(decimal(whole), 10) == whole
  claim spells(sign + decimal(whole), with_sign_of(sign, whole * one))
}

proof fn joined_digits(a: [u8], b: [u8]) {
  decreases b.size
  claim value_of_digits(a + b, 10)
    == value_of_digits(a, 10) * pow10(b.size) + value_of_digits(b, 10)

  if b.size > 0 { joined_digits(a, b[..b.size - 1]) }
}

proof fn parts_read_back(sign: [u8], whole: [u8], fraction: [u8]) {
  require sign == "" or sign == "-", are_digits(whole), whole.size > 0
  require are_digits(fraction), fraction.size <= max_places

  spec units =
    value_of_digits(whole, 10) * one + value_of_digits(fraction, 10) * step(fraction.size)
  claim spells(sign + whole + "." + fraction, with_sign_of(sign, units))

  joined_digits(whole, fraction)
  step_is_a_power(fraction.size)
}

part of number

proof fn step_is_a_power(places: Places) {
  claim step(places) == pow10(max_places - places) and step(places) * pow10(places) == one
}

proof fn more_digits_are_more(digits: [u8], count: Int) {
  require 0 <= count <= digits.size
  claim value_of_digits(digits[..count], 10) <= value_of_digits(digits, 10)
}

proof fn one_more_place(fraction: [u8]) {
  require 1 <= fraction.size <= max_places

  spec last = fraction.size - 1
  claim fraction_units(fraction)
    == fraction_units(fraction[..last]) + digit_of(fraction[last]) * step(fraction.size)

  step_is_a_power(fraction.size)
}

proof fn fraction_is_whole(a: Number, places: Places) {
  require a % step(places) == 0

  spec fraction = a.abs() % one / step(places)
  claim fraction * step(places) == a.abs() % one and 0 <= fraction < pow10(places)
}

proof fn padding_reads_back(n: Int, places: Places) {
  require places >= 1, 0 <= n < pow10(places), n < one

  spec digits = zero_padded(n, places)
  claim digits.size == places and are_digits(digits) and fraction_units(digits) == n * step(places)

  step_is_a_power(places)
}

proof fn whole_reads_back(sign: [u8], whole: Int) {
  require sign == "" or sign == "-", 0 <= whole <= Int.max_value()
  claim are_digits(decimal(whole))
    and decimal(whole).size > 0
    and value_of_digits(decimal(whole), 10) == whole
  claim units_in(sign + decimal(whole)) is some(units)
    and units == if sign == "" { whole * one } else { -whole * one }
}

proof fn parts_read_back(sign: [u8], whole: [u8], fraction: [u8]) {
  require sign == "" or sign == "-", are_digits(whole), whole.size > 0
  claim if unsigned_units(whole, fraction) is some(units) {
    units_in(sign + whole + "." + fraction) is some(signed)
      and signed == if sign == "" { units } else { -units }
  }
}

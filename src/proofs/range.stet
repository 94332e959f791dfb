part of range

proof fn finer_step(a: Int, coarse: Places, fine: Places) {
  require coarse <= fine, a % step(coarse) == 0
  claim a % step(fine) == 0
}

proof fn places_of_sum(a: Int, a_places: Places, b: Int, b_places: Places) {
  require a % step(a_places) == 0, b % step(b_places) == 0
  claim (a + b) % step(max(a_places, b_places)) == 0

  finer_step(a, a_places, max(a_places, b_places))
  finer_step(b, b_places, max(a_places, b_places))
}

proof fn places_of_product(a: Int, a_places: Places, b: Int, b_places: Places) {
  require a % step(a_places) == 0, b % step(b_places) == 0, a_places + b_places <= max_places
  claim product(a, b) % step(a_places + b_places) == 0
  claim product(a, b) != 0 or a == 0 or b == 0

  steps = (a / step(a_places)) * (b / step(b_places))
  prove step(a_places) * step(b_places) == step(a_places + b_places) * number.one
  prove a * b == steps * (step(a_places) * step(b_places))
  prove product(a, b) == steps * step(a_places + b_places)
}

// Rounding never swaps the order of two fractions.
proof fn nearest_keeps_order(top: Int, bottom: Int, next_top: Int, next_bottom: Int) {
  require bottom > 0, next_bottom > 0, top * next_bottom <= next_top * bottom
  claim nearest(top, bottom) <= nearest(next_top, next_bottom)

  if top >= 0 {
    floor_keeps_order(2 * top + bottom, 2 * bottom, 2 * next_top + next_bottom, 2 * next_bottom)
  } else if next_top < 0 {
    floor_keeps_order(next_bottom - 2 * next_top, 2 * next_bottom, bottom - 2 * top, 2 * bottom)
  }
}

proof fn floor_keeps_order(top: Int, bottom: Int, next_top: Int, next_bottom: Int) {
  require top >= 0, bottom > 0, next_bottom > 0, top * next_bottom <= next_top * bottom
  claim top / bottom <= next_top / next_bottom

  whole = top / bottom
  prove whole * bottom * next_bottom <= top * next_bottom
}

proof fn product_is_between_corners(
  a_low: Int,
  a: Int,
  a_high: Int,
  b_low: Int,
  b: Int,
  b_high: Int,
  low: Int,
  high: Int,
) {
  require a_low <= a <= a_high, b_low <= b <= b_high
  require low <= product(a_low, b_low) <= high, low <= product(a_low, b_high) <= high
  require low <= product(a_high, b_low) <= high, low <= product(a_high, b_high) <= high
  claim low <= product(a, b) <= high
}

proof fn quotient_is_between_corners(
  a_low: Int,
  a: Int,
  a_high: Int,
  b_low: Int,
  b: Int,
  b_high: Int,
  low: Int,
  high: Int,
) {
  require a_low <= a <= a_high, 0 < b_low <= b <= b_high
  require low <= quotient(a_low, b_low), low <= quotient(a_low, b_high)
  require quotient(a_high, b_low) <= high, quotient(a_high, b_high) <= high
  claim low <= quotient(a, b) <= high

  nearest_keeps_order(a_low * number.one, if a_low < 0 { b_low } else { b_high }, a * number.one, b)
  nearest_keeps_order(
    a * number.one,
    b,
    a_high * number.one,
    if a_high < 0 { b_high } else { b_low },
  )
}

proof fn rounding_keeps_order(a: Int, b: Int, places: Places) {
  require a <= b
  claim rounded(a, places) <= rounded(b, places)
}

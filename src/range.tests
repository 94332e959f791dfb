// The claims say that no result is left out, which `all` would satisfy. These tests show that the
// ranges are also narrow enough to be useful.
import ./helpers { number_in }

fn span(low: Str, high: Str) -> Range {
  Range { ..just(number_in(low)).union(just(number_in(high))), has_zero: true }
}

fn ends_of(estimate: Estimate) -> Text {
  if estimate.may_overflow { return "may overflow" }
  "{number.format(estimate.range.low)} to {number.format(estimate.range.high)}"
}

test "sums, products and rounding go by the corners" {
  expect ends_of(span("-1", "2").plus(span("0.5", "3"))) == "-0.5 to 5"
  expect ends_of(span("-1", "2").times(span("-4", "3"))) == "-8 to 6"
  expect ends_of(span("-1.25", "2.5").round(1)) == "-1.3 to 2.5"
  expect ends_of(span("0", "10000000").times(span("0", "10000000"))) == "may overflow"
  expect ends_of(all.plus(just(1))) == "may overflow" and ends_of(all.round(0)) == "may overflow"
}

test "a divisor's places limit the quotient" {
  expect ends_of(span("0", "120").over(span("-0.01", "4"))) == "-12000 to 12000"
  expect ends_of(span("0", "120").over(span("0", "4.5"))) == "0 to 1200"
  expect ends_of(span("0", "120").over(span("0", "4.000000000001"))) == "may overflow"
}

test "taking out zero moves an end to the next member" {
  expect span("0", "4.25").intersection(nonzero).low == number_in("0.01")
  expect zero.intersection(nonzero).is_empty()
}

test "a product is only known not to be zero if it needs no rounding" {
  tiny = span("-0.0000001", "1").intersection(nonzero)
  expect tiny.times(tiny).range.has(0)
  expect not tiny.times(span("-1", "1").intersection(nonzero)).range.has(0)
}

test "roots and absolute values" {
  expect span("-3", "2").abs().low == 0 and span("-3", "2").abs().high == number_in("3")
  expect span("-4", "9").square_root().high == number_in("3")
    and span("-4", "-1").square_root().is_empty()
}

test "nothing comes of an empty range" {
  expect all.plus(empty) == no_result and empty.times(all) == no_result
  expect all.over(zero) == no_result
}

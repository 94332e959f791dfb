fn of(text: Str) -> Number { parse(text) else panic("{text} isn't a number") }

fn shown(answer: Number?) -> Text {
  if answer is some(a) { format(a) } else { "none" }
}

fn reread(text: Str) -> Text { shown(parse(text)) }

test reread {
  "0"                           => "0"
  "-0.0"                        => "0"
  " +012.50 "                   => "12.5"
  ".5"                          => "0.5"
  "5."                          => "5"
  "-0.000000000001"             => "-0.000000000001"
  "1.0000000000010000"          => "1.000000000001"
  "99999999999999.999999999999" => "99999999999999.999999999999"
  "100000000000000"             => "none"
  "0.0000000000001"             => "none"
  ""                            => "none"
  "-"                           => "none"
  "."                           => "none"
  "--1"                         => "none"
  "1.2.3"                       => "none"
  "1,5"                         => "none"
  "1e3"                         => "none"
  "12 mph"                      => "none"
}

test "what's written reads back" (a: Number) { expect parse(format(a)) == a }

test "sums are exact, up to the largest number" {
  expect shown(add(of("0.1"), of("0.2"))) == "0.3"
  expect shown(subtract(of("0.1"), of("0.3"))) == "-0.2"
  expect add(largest, 1) is none and subtract(-largest, 1) is none
}

test "products and quotients round once, with halves going away from zero" {
  expect shown(multiply(of("0.123456"), of("0.123456"))) == "0.015241383936"
  expect multiply(1, of("0.5")) == 1 and multiply(-1, of("0.5")) == -1
  expect multiply(1, of("0.49")) == 0
  expect shown(divide(of("2"), of("-3"))) == "-0.666666666667"
  expect multiply(largest, one) == largest and divide(largest, one) == largest
  expect multiply(largest, largest) is none and divide(of("100"), 1) is none
}

test "rounding and square roots" {
  expect shown(round(of("-2.345"), 2)) == "-2.35" and shown(round(of("2.5"), 0)) == "3"
  expect round(largest, 0) is none
  expect format(square_root(of("2"))) == "1.414213562373"
  expect format(square_root(of("3"))) == "1.732050807569"
  expect format(square_root(of("6.25"))) == "2.5" and square_root(0) == 0
  expect format(square_root(largest)) == "10000000"
}

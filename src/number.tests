import ./helpers { number_in, shown }

fn reread(text: Str) -> Text { shown(parse(text)) }

test reread {
  "0"                           => "0"
  "-0.0"                        => "0"
  " +012.50 "                   => "12.5"
  ".5"                          => "0.5"
  "5."                          => "5"
  "-0.000000000001"             => "-0.000000000001"
  "1.0000000000010000"          => "1.000000000001"
  "99999999999999.999999999999" => "99999999999999.999999999999"
  "100000000000000"             => "none"
  "0.0000000000001"             => "none"
  ""                            => "none"
  "-"                           => "none"
  "."                           => "none"
  "--1"                         => "none"
  "1.2.3"                       => "none"
  "1,5"                         => "none"
  "1e3"                         => "1000"
  "-1400E-2"                    => "-14"
  "10e-13"                      => "0.000000000001"
  "1.5e-12"                     => "none"
  "1.00000000000000001"         => "none"
  "1e14"                        => "none"
  "0e-99999999999999999999"     => "0"
  "7e-99999999999999999999"     => "none"
  "12 mph"                      => "none"
}

fn converted(text: Str) -> Text { shown(convert(text)) }

test converted {
  " +012.50 "                          => "12.5"
  "13.916666666666666"                 => "13.916666666667"
  "1.5E-3"                             => "0.0015"
  "1.e2"                               => "100"
  ".5e+1"                              => "5"
  "4e-13"                              => "0"
  "-5e-13"                             => "-0.000000000001"
  "5e-14"                              => "0"
  "0.00000000000049999"                => "0"
  "-0.9999999999995"                   => "-1"
  "99999999999999.9999999999994999"    => "99999999999999.999999999999"
  "99999999999999.9999999999995"       => "none"
  "-9.9e13"                            => "-99000000000000"
  "1e14"                               => "none"
  "123456789012345678901234567890e-20" => "1234567890.123456789012"
  "1e000000000000000000000000000002"   => "100"
  "0e99999999999999999999"             => "0"
  "1e99999999999999999999"             => "none"
  "7e-99999999999999999999"            => "0"
  "1e9223372036854775807"              => "none"
  "1e-9223372036854775808"             => "0"
  "0e99999999999999999999x"            => "none"
  "1e"                                 => "none"
  "1e+"                                => "none"
  "1e+-1"                              => "none"
  "e5"                                 => "none"
  ".e5"                                => "none"
  "1e1.5"                              => "none"
  "1e1e1"                              => "none"
  "1 e1"                               => "none"
  "1e 1"                               => "none"
  "NaN"                                => "none"
  "inf"                                => "none"
}

test "an exponent makes up for any number of zeros" {
  zeros = "0".repeat(100_000)
  expect converted("0.{zeros}25e100001") == "2.5" and converted("25{zeros}e-100001") == "2.5"
}

test "a text is rounded as a product is" (a: Number, places: Places) {
  expect convert("{format(a)}e-{places}") == multiply(a, step(places))
}

test "what's written reads back" (a: Number) { expect parse(format(a)) == a }

test "sums are exact, up to the largest number" {
  expect shown(add(number_in("0.1"), number_in("0.2"))) == "0.3"
  expect shown(subtract(number_in("0.1"), number_in("0.3"))) == "-0.2"
  expect add(largest, 1) is none and subtract(-largest, 1) is none
}

test "products and quotients round once, with halves going away from zero" {
  expect shown(multiply(number_in("0.123456"), number_in("0.123456"))) == "0.015241383936"
  expect multiply(1, number_in("0.5")) == 1 and multiply(-1, number_in("0.5")) == -1
  expect multiply(1, number_in("0.49")) == 0
  expect shown(divide(number_in("2"), number_in("-3"))) == "-0.666666666667"
  expect multiply(largest, one) == largest and divide(largest, one) == largest
  expect multiply(largest, largest) is none and divide(number_in("100"), 1) is none
}

test "rounding and square roots" {
  expect shown(round(number_in("-2.345"), 2)) == "-2.35"
    and shown(round(number_in("2.5"), 0)) == "3"
  expect round(largest, 0) is none
  expect format(square_root(number_in("2"))) == "1.414213562373"
  expect format(square_root(number_in("3"))) == "1.732050807569"
  expect format(square_root(number_in("6.25"))) == "2.5" and square_root(0) == 0
  expect format(square_root(largest)) == "10000000"
}

import ./helpers { number_in, shown }

fn numbers_in(text: Str) -> List<Number> { text.words().map(word => number_in(word)) }

// An overflow is shown as "none".
fn total_of(text: Str) -> Text { shown(total(numbers_in(text))) }

test total_of {
  "0.52 0.47"                           => "0.99"
  "9e13 9e13 -9e13"                     => "90000000000000"
  "9e13 8e13"                           => "none"
  "-99999999999999.999999999999 -1e-12" => "none"
}

fn mean_of(text: Str) -> Text { shown(mean(numbers_in(text))) }

test mean_of {
  "0.71 0.74 0.78" => "0.743333333333"
  "9e13 8e13"      => "85000000000000"
  "1e-12 0"        => "0.000000000001"
  "-1e-12 0"       => "-0.000000000001"
  "-1e-12 0 0"     => "0"
}

fn deviation_of(text: Str) -> Text { shown(deviation(numbers_in(text))) }

test deviation_of {
  "0.3 0.3"        => "0"
  "0.71 0.74 0.78" => "0.035118845843"
  "9e13 8e13"      => "7071067811865.475244008444"
  "7e13 -7e13"     => "98994949366116.653416118211"
  "7.1e13 -7.1e13" => "none"
  "0 0 0 1e-12"    => "0.000000000001"  // Exactly a half.
  "0 0 0 0 1e-12"  => "0"
  "50000000000000.000000000001 50000000000000.000000000003 50000000000000.000000000005" =>
    "0.000000000002"
}

test "three numbers that are evenly spaced deviate by that space" (middle: Number, space: Number) {
  if Number.of(middle - space) is some(first) and Number.of(middle + space) is some(last) {
    expect deviation([last, first, middle]) == space.abs()
    expect mean([last, first, middle]) == middle
  }
}

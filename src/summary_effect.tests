import ./helpers { cell }

// For groups of 1 to 10 rows of a column that has these values.
fn described(function: Function, stored: Str) -> Text {
  var operand = bounds.nothing
  for word in stored.words() { operand = operand.union(bounds.just(cell(word))) }
  effect = of(function, operand, Sizes { least: 1, most: 10 })
  if effect.risks.overflow { "may overflow" } else { effect.bounds.describe() }
}

test described {
  :count_rows, "null"   => "1 to 10 in steps of 1"
  :count, "null"        => "0 to 10 in steps of 1"
  :min, "-1 0.5"        => "-1 to 0.5 in steps of 0.1 but not 0, or NULL"
  :sum, "null"          => "NULL"
  :sum, "0.5 2"         => "0.5 to 20 in steps of 0.1, or NULL"
  :sum, "-1 0.5"        => "-10 to 5 in steps of 0.1, or NULL"
  :sum, "-3 -2"         => "-30 to -2 in steps of 1, or NULL"
  :sum, "1e13"          => "may overflow"
  :avg, "-9e13 9e13"    => "-90000000000000 to 90000000000000, or NULL"
  :stddev, "0.3 0.78"   => "0 to 0.48, or NULL"
  :stddev, "-9e13 9e13" => "may overflow"
}

test most_joined {
  []                                => 1
  [6, 10]                           => 60
  [1_000_000_000, 1_000_000_000, 1_000_000_000] => largest_count
  [1_000_000_000, 1_000_000_000, 0] => 0
}

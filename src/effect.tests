fn column_of(cells: [Str]) -> Bounds {
  var column = bounds.nothing
  for cell in cells {
    value: Value = if number.parse(cell) is some(a) { :number(a) } else { :text(cell) }
    column = column.union(bounds.just(value))
  }

  column
}

fn division(dividends: [Str], divisors: [Str]) -> Risks {
  of_binary(:arithmetic(:divide), column_of(dividends), column_of(divisors)).risks
}

test "an operator has only the risks that its operands allow" {
  expect division(["1"], ["-2", "2"]).is_empty()
  expect division(["1"], ["0", "2"]) == Risks { division_by_zero: true }
  expect division(["1000"], ["0.000000000001"]) == Risks { overflow: true }
  expect of_unary(:square_root, column_of(["0", "4"])).risks.is_empty()
  expect of_unary(:square_root, column_of(["-1", "4"])).risks == Risks { negative_root: true }
  expect of_unary(:to_number, bounds.just(:text("12"))).risks.is_empty()
  expect of_unary(:to_number, column_of(["n/a"])).risks == Risks { not_a_number: true }
}

test "NULLIF only takes out zero if that's all it can be given" {
  times = column_of(["0", "2"])
  expect of_binary(:null_if, times, column_of(["0"])).bounds.describe()
    == "1 to 2 in steps of 1, or NULL"
  expect of_binary(:null_if, times, times).bounds.numbers.has(0)
}

import ./helpers { number_in }

fn of(text: Str) -> Value { :number(number_in(text)) }

fn describe_column(values: List<Value>) -> Text {
  var columns: List<Bounds> = [nothing]
  for value in values { widen(edit columns, [value]) }
  columns[0].describe()
}

test "a column's bounds are no wider than its values call for" {
  expect describe_column([]) == "no values"
  expect describe_column([of("2.5"), of("2.5")]) == "2.5"
  expect describe_column([of("4.5"), of("-1"), :null, of("0.25")])
    == "-1 to 4.5 in steps of 0.01 but not 0, or NULL"
  expect describe_column([of("1"), of("-1"), of("0")]) == "-1 to 1 in steps of 1"
  expect describe_column([:text("31"), :text("n/a"), :text(" 55.5")])
    == "text that reads as 31 to 55.5 in steps of 0.1, or text that isn't a number"
}

test "a row that's out of range, in another form or of another width isn't covered" {
  columns = [just(of("1")).union(just(of("3")))]
  expect covers(columns, [of("2")])
  for value in [of("4"), of("2.5"), :null, :text("2")] { expect not covers(columns, [value]) }
  expect not covers(columns, [of("2"), of("2")])
}

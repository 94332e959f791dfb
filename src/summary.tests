import ./helpers { cell }

// Each summary of some values, in the order that the functions are declared.
fn summaries_of(text: Str) -> Text {
  values = text.words().map(word => cell(word))
  Function.all.map(function => function.apply(values)?.literal() else "overflow").join(" ")
}

test summaries_of {
  ""             => "0 0 NULL NULL NULL NULL NULL"
  "null null"    => "2 0 NULL NULL NULL NULL NULL"
  "null 0.6"     => "2 1 0.6 0.6 0.6 0.6 NULL"
  "10 null -2 4" => "4 3 -2 10 12 4 6"
  "9e13 9e13"    => "2 2 90000000000000 90000000000000 overflow 90000000000000 0"
  "9e13 -9e13"   => "2 2 -90000000000000 90000000000000 0 0 overflow"
}

test "MIN and MAX compare text by its bytes" {
  values: Row = [:text("9"), :null, :text("10"), :text("a"), :text("Z")]
  expect Function.min.apply(values) == Value.text("10")
  expect Function.max.apply(values) == Value.text("a")
}

test "a failure has the row that the operand failed on, and an overflow has none" {
  inverse = Expr.binary(:arithmetic(:divide), :constant(cell("9e13")), :column(0))
  total = Summary { function: :sum, operand: inverse }
  expect total.evaluate([[cell("1")], [cell("1")]]) fails Failure { fault: :overflow, row: none }
  expect total.evaluate([[cell("1")], [cell("0")]]) fails failure
    and failure == (Failure { fault: :division_by_zero, row: [cell("0")] })
}

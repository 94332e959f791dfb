import ./expr { Comparison }
import ./helpers { cell }

fn lines_in(text: Str) -> List<Row> {
  text.split(',')
    .filter(line => not line.is_blank())
    .map(line => line.words().map(word => cell(word)))
}

// A line has x and then any keys. This selects the keys, COUNT(*) and SUM(x).
fn totals(key_count: Size) -> Grouping {
  Grouping {
    width: 1,
    keys: List.filled(key_count, Expr.column(0)),
    summaries: [
      Summary { function: :count_rows, operand: :constant(:null) },
      Summary { function: :sum, operand: :column(0) },
    ],
    outputs: List.filled_by(key_count + 2, slot => Expr.column(slot)),
  }
}

test "groups come in the order of their first rows, and NULL equals NULL" {
  expect totals(1).answer(lines_in("1 9, 2 null, 4 3, 8 null, 16 9"))
    == lines_in("9 2 17, null 2 10, 3 1 4")
  expect totals(2).answer(lines_in("1 0 null, 2 null 0, 4 0 null"))
    == lines_in("0 null 2 5, null 0 1 2")
}

test "without keys there's one group, even of no rows" {
  expect totals(0).answer(lines_in("1, 2")) == lines_in("2 3")
  expect totals(0).answer([]) == lines_in("0 null")
  expect totals(1).answer([]).is_empty()
}

test "HAVING keeps a summary from a group that it would fail on" {
  lines = "9e13 1, 9e13 1, 5 2"
  expect totals(1).answer(lines_in(lines)) fails failed
    and failed == (FailedGroup { fault: :overflow, step: :compute(:column(2)), key: [cell("1")] })
  is_single = Condition.compare(Comparison { equal: true }, :column(1), :constant(cell("1")))
  expect Grouping { ..totals(1), having: [is_single] }.answer(lines_in(lines)) == lines_in("2 1 5")
}

test "a line has just the summarized cells and the keys, and a failure in a summary gives it back" {
  inverse = Expr.binary(:arithmetic(:divide), :constant(cell("1")), :column(2))
  grouping = Grouping {
    width: 4,
    keys: [:column(0)],
    summaries: [Summary { function: :max, operand: inverse }],
    outputs: [:column(1)],
  }

  expect grouping.inputs() == [:column(2), :column(0)]
  expect grouping.answer(lines_in("4 7, 2 7")) == lines_in("0.5")
  expect grouping.answer(lines_in("4 7, 0 8")) fails failed and failed.line == lines_in("0 8")[0]
}

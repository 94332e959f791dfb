part of group_risks

spec fn Review.slots(self, key: [Value], rows: [Row]) -> [Value?] {
  outcomes(key, @grouping.summaries, rows)
}

spec fn Review.cells(self, key: [Value], rows: [Row]) -> [Value] {
  as_row(key, @grouping.summaries, rows)
}

spec fn all_hold(known: Facts, rows: [Row]) -> Bool {
  every row in rows { hold(known, row) }
}

spec fn Review.covers(self, key: [Value], rows: [Row]) -> Bool {
  is_group(@grouping, @sizes.most, key, rows)
    and @sizes.least <= rows.size
    and all_hold(@stored, rows)
    and hold(@unfiltered, @cells(key, rows))
    and if all_pass(@filters, rows) { hold(@filtered, @cells(key, rows)) }
}

// Whether the rulings are true of a group, and warn of it if it gets behind the guards and fails.
spec fn Review.judge(
  self,
  rulings: [Ruling],
  behind: [Guard],
  key: [Value],
  rows: [Row],
  is_failure: Bool,
) -> Bool {
  is_reached = all_pass(@filters, rows) and let_through(behind, @cells(key, rows))
  if @covers(key, rows) {
    all_true(rulings, @grouping, key, rows)
      and if is_reached and is_failure { any_warns(rulings, @grouping, key, rows) }
  }
}

spec fn Review.judge_all(
  self,
  found: [List<Ruling>],
  key: [Value],
  rows: [Row],
  is_failure: Bool,
) -> Bool {
  if @covers(key, rows) {
    (every rulings in found { all_true(rulings, @grouping, key, rows) })
      and if all_pass(@filters, rows) and is_failure {
        any rulings in found { any_warns(rulings, @grouping, key, rows) }
      }
  }
}

spec fn any_output_fails(outputs: [Expr], slots: [Value?]) -> Bool {
  any output in outputs { value_in(output, slots) is none }
}

proof fn Review.agrees_on(self, expr: Expr) {
  claim every key: Row, rows: List<Row> {
    if value_in(expr, @slots(key, rows)) is some(value) {
      value_of(expr, @cells(key, rows)) == value
    }
  } by {
    group.same_value(expr, @slots(key, rows), @cells(key, rows))
  }
}

proof fn Review.agrees_on_condition(self, condition: Condition) {
  claim every key: Row, rows: List<Row> {
    if truth_in(condition, @slots(key, rows)) is some(truth) {
      truth_of(condition, @cells(key, rows)) == truth
    }
  } by {
    group.same_truth(condition, @slots(key, rows), @cells(key, rows))
  }
}

fn whole(n: Int) -> Value { :number(i128(n) * number.one) }

fn arithmetic(operator: Arithmetic, a: Expr, b: Expr) -> Expr {
  :binary(:arithmetic(operator), a, b)
}

fn speed() -> Expr { arithmetic(:divide, :column(0), :column(1)) }

fn time_is_positive() -> Condition {
  :compare(Comparison { greater: true }, :column(1), :constant(whole(0)))
}

test "each kind of fault is reported" {
  expect speed().evaluate([whole(6), whole(2)]) == whole(3)
  expect speed().evaluate([whole(6), whole(0)]) fails :division_by_zero
  expect speed().evaluate([whole(600), :number(1)]) fails :overflow
  expect Expr.unary(:to_number, :column(0)).evaluate([:text(" 7 ")]) == whole(7)
  expect Expr.unary(:to_number, :column(0)).evaluate([:text("n/a")]) fails :not_a_number
  expect Expr.unary(:square_root, :column(0)).evaluate([whole(-1)]) fails :negative_root
}

test "arithmetic on NULL gives NULL, even over zero" {
  expect speed().evaluate([:null, whole(0)]) == :null
  expect speed().evaluate([whole(1), :null]) == :null
}

test "a branch that isn't taken isn't worked out" {
  row = [whole(6), whole(0)]
  expect Expr.choice(time_is_positive(), speed(), :constant(:null)).evaluate(row) == :null
  expect Expr.fallback(:column(0), speed()).evaluate(row) == whole(6)
  expect Condition.either(:has_form(:not_null, :column(0)), :has_form(:null, speed())).passes(row)
}

test "a guard that meets NULL keeps the rest of an AND from running" {
  risky = Condition.has_form(:null, :unary(:to_number, :column(0)))
  expect not Condition.both(time_is_positive(), risky).passes([:text("n/a"), :null])
}

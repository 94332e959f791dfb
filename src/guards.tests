import ./bounds { Bounds }
import ./expr { Comparison }
import ./number
import ./range { Range }

fn is_above(a: Expr, b: Expr) -> Guard {
  Guard { condition: :compare(Comparison { greater: true }, a, b), has_passed: true }
}

fn zero() -> Expr { :constant(:number(0)) }

// Of 1 / column 0, when it's a whole number from `low` to 9, and so is column 1.
fn needed_for_inverse(guards: [Guard], low: i128) -> List<Guard>? {
  var stored = facts.none_yet()
  numbers = Range { low: low * number.one, high: 9 * number.one, places: 0, has_zero: true }
  for at in 0..2 { stored.add(:column(at), Bounds { numbers }) }
  inverse = Expr.binary(:arithmetic(:divide), :constant(:number(number.one)), :column(0))
  needed(guards, stored, inverse, :division_by_zero)
}

test "only the guards that matter are named, wherever they are" {
  chain = [is_above(:column(1), zero()), is_above(:column(0), :column(1))]
  others = List.filled(each(0..9), is_above(:column(2), zero()))
  guards = others + [chain[0]] + others + [chain[1]] + others
  expect needed_for_inverse(guards, -9) == some(copy chain[..])
  expect needed_for_inverse(guards, 0) == some(copy chain[1..])
  expect needed_for_inverse(guards, 1) is some([])
  expect needed_for_inverse(others + [chain[1]], -9) is none
}

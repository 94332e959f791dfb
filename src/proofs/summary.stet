part of summary

proof fn same_answer(function: Function, a: [Value], b: [Value]) {
  require is_permutation(a, b)
  claim exact_answer(function, a) == exact_answer(function, b)

  permutation_size(a, b)
  permutation_has_same_items(a, b)
  prove extreme_of(a, :less) == extreme_of(b, :less)
  prove extreme_of(a, :greater) == extreme_of(b, :greater)
  prove a.count(value => value is not :null) == b.count(value => value is not :null)
  prove is_permutation(numbers_in(a), numbers_in(b)) by {
    permutation_filter(a, b, value => value is :number(_))
    permutation_map(
      a.filter(value => value is :number(_)),
      b.filter(value => value is :number(_)),
      value => units_of(value),
    )
    numbers_are_filtered(a)
    numbers_are_filtered(b)
  }

  statistics.order_is_ignored(numbers_in(a), numbers_in(b))
}

spec fn units_of(value: Value) -> Number {
  if value is :number(a) { a } else { 0 }
}

proof fn numbers_are_filtered(values: [Value]) {
  claim numbers_in(values)
    == values.filter(value => value is :number(_)).map(value => units_of(value))
}

part of summary_effect

proof fn total_has_places(numbers: [Number], members: Range) {
  require are_in(numbers, members)
  claim numbers.sum() % step(members.places) == 0
  decreases numbers.size

  if numbers.size > 0 { total_has_places(numbers[..numbers.size - 1], members) }
}

proof fn total_is_bounded(numbers: [Number], members: Range, most: Int) {
  require 0 < numbers.size <= most, are_in(numbers, members)
  claim min(members.low, members.low * most) <= numbers.sum()
  claim numbers.sum() <= max(members.high, members.high * most)
}

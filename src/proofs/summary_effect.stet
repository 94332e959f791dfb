part of summary_effect

proof fn total_has_places(numbers: [Number], members: Range) {
  require are_in(numbers, members)
  claim numbers.sum() % step(members.places) == 0
  decreases numbers.size

  if numbers.last() is some(last) {
    earlier = numbers[..numbers.size - 1]
    total_has_places(earlier, members)
    range.places_of_sum(earlier.sum(), members.places, last, members.places)
  }
}

proof fn total_is_bounded(numbers: [Number], members: Range, most: Int) {
  require 0 < numbers.size <= most, are_in(numbers, members)
  claim min(members.low, members.low * most) <= numbers.sum()
  claim numbers.sum() <= max(members.high, members.high * most)

  sum_bounds(numbers, a => a, members.low, members.high)
}

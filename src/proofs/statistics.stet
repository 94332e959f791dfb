part of statistics

proof fn squares_keep_order(a: Int, b: Int, scale: Int) {
  require 0 <= a <= b, scale > 0
  claim square(a) * scale <= square(b) * scale
}

proof fn lower_root_is_not_nearest(low: Int, root: Int, top: Int, bottom: Int) {
  require bottom > 0, low < root, is_nearest_root(root, top, bottom)
  claim not is_nearest_root(low, top, bottom)
}

proof fn half_is_nearest(doubled: Int, fourfold: Int, top: Int, bottom: Int) {
  require bottom > 0, fourfold * bottom <= 4 * top < (fourfold + 1) * bottom
  require doubled >= 0, square(doubled) <= fourfold < square(doubled + 1)
  claim rounded_root(top, bottom) == (doubled + 1) / 2

  root = (doubled + 1) / 2
  squares_keep_order(doubled + 1, 2 * root + 1, bottom)
  other = rounded_root(top, bottom)
  if other != root {
    lower_root_is_not_nearest(min(root, other), max(root, other), top, bottom)
  }
}

proof fn distance_is_bounded(numbers: [Number], at: Int, low: Int, high: Int) {
  require 0 <= at < numbers.size, every a in numbers { low <= a <= high }

  spec farthest = (numbers.size - 1) * (high - low)
  claim square(numbers.size * numbers[at] - numbers.sum()) <= square(farthest)

  others = numbers.without(at)
  sum_bounds(others, a => a, low, high)
  distance = numbers.size * numbers[at] - numbers.sum()
  squares_keep_order(max(distance, -distance), farthest, 1)
}

pub proof fn spread_is_bounded(numbers: [Number], low: Int, high: Int) {
  require numbers.size > 1, every a in numbers { low <= a <= high }
  claim 0 <= spread(numbers) <= high - low

  (count, width) = (numbers.size, high - low)
  prove every at, a in numbers {
    0 <= square(numbers.size * a - numbers.sum()) <= square((count - 1) * width)
  } by {
    distance_is_bounded(numbers, at, low, high)
  }

  root_is_bounded(scatter(numbers), count, width)
}

proof fn root_is_bounded(top: Int, count: Int, width: Int) {
  require count > 1, width >= 0, top <= square((count - 1) * width) * count
  claim 0 <= rounded_root(top, square(count) * (count - 1)) <= width

  bottom = square(count) * (count - 1)
  prove bottom > 0
  prove square(2 * width + 1) * bottom > 4 * square(width) * bottom
}

pub proof fn order_is_ignored(a: [Number], b: [Number]) {
  require is_permutation(a, b)
  claim a.size == b.size and a.sum() == b.sum() and spread(a) == spread(b)
}

pub proof fn mean_is_bounded(numbers: [Number], low: Int, high: Int) {
  require numbers.size > 0, every a in numbers { low <= a <= high }
  claim low <= nearest(numbers.sum(), numbers.size) <= high

  // The total is between the count's multiples of the two ends.
  sum_bounds(numbers, a => a, low, high)
}

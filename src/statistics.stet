// The total, the mean and the spread of some numbers. Each is exact until its one rounding, so the
// order of the numbers can't matter.
part proofs/statistics

import big { Integer }
import ./number { Number, is_exactly, nearest }

// An i128 holds the sum of any trillion numbers, which is more than fit in memory.
fn exact_total(numbers: [Number]) -> i128 {
  claim result == numbers.sum()

  var sum: i128 = 0
  for a in numbers { sum += a }
  sum
}

pub fn total(numbers: [Number]) -> Number? {
  claim is_exactly(result, numbers.sum())

  Number.of(exact_total(numbers))
}

pub fn mean(numbers: [Number]) -> Number {
  require numbers.size > 0
  claim result == nearest(numbers.sum(), numbers.size)

  number.divide_rounding(exact_total(numbers), numbers.size)
}

spec fn square(n: Int) -> Int { n * n }

// The squares of the distances from the exact mean, added up. Each distance is multiplied by the
// count, which makes it whole.
spec fn scatter(numbers: [Number]) -> Int {
  numbers.sum(a => square(numbers.size * a - numbers.sum()))
}

// Whether `root` is the whole number that's nearest to the square root of a fraction. Halves go up.
spec fn is_nearest_root(root: Int, top: Int, bottom: Int) -> Bool {
  root >= 0
    and (root == 0 or square(2 * root - 1) * bottom <= 4 * top)
    and 4 * top < square(2 * root + 1) * bottom
}

spec fn rounded_root(top: Int, bottom: Int) -> Int {
  claim if bottom > 0 { is_nearest_root(result, top, bottom) }
  decreases top

  if top <= 0 { return 0 }
  below = rounded_root(top - 1, bottom)
  if is_nearest_root(below, top, bottom) { below } else { below + 1 }
}

// The sample standard deviation, with n - 1, rounded once.
pub spec fn spread(numbers: [Number]) -> Int {
  rounded_root(scatter(numbers), square(numbers.size) * (numbers.size - 1))
}

pub fn deviation(numbers: [Number]) -> Number? {
  require numbers.size > 1
  claim is_exactly(result, spread(numbers))

  (count, sum) = (numbers.size, exact_total(numbers))
  var squares = Integer.from_int(0)
  for at, a in numbers {
    invariant squares.value() == numbers[..at].sum(b => square(numbers.size * b - numbers.sum()))

    distance = Integer.from_i128(a * count - sum)
    squares = squares.add(distance.mul(distance))
  }

  divisor = Integer.from_i128(i128(count) * count).mul_int(count - 1)
  Number.of(try nearest_root(squares, divisor).to_i128())
}

fn nearest_root(top: Integer, bottom: Integer) -> Integer {
  proved require top.value() >= 0 and bottom.value() > 0
  claim result.value() == rounded_root(top.value(), bottom.value())

  // Twice the root, rounded down, says which side of a half the root is on.
  fourfold = top.mul_int(4).div_rem_floor(bottom) else never
  doubled = whole_root(fourfold.quotient)
  proof half_is_nearest(doubled.value(), fourfold.quotient.value(), top.value(), bottom.value())
  doubled.add_int(1).shr(1)
}

fn whole_root(n: Integer) -> Integer {
  claim result.value() >= 0 and square(result.value()) <= n.value() < square(result.value() + 1)

  // The library's root isn't proved, so it's checked.
  root = n.magnitude.sqrt().to_integer()
  rest = n.sub(root.mul(root))
  if rest.sign() < 0 or rest.compare(root.mul_int(2)) > 0 { panic("this isn't the square root") }
  root
}

part of statistics

proof fn squares_keep_order(a: Int, b: Int, scale: Int) {
  require 0 <= a <= b, scale > 0
  claim square(a) * scale <= square(b) * scale
}

proof fn lower_root_is_not_nearest(low: Int, root: Int, top: Int, bottom: Int) {
  require bottom > 0, low < root, is_nearest_root(root, top, bottom)
  claim not is_nearest_root(low, top, bottom)

  if low >= 0 { squares_keep_order(2 * low + 1, 2 * root - 1, bottom) }
}

proof fn half_is_nearest(doubled: Int, fourfold: Int, top: Int, bottom: Int) {
  require bottom > 0, fourfold * bottom <= 4 * top < (fourfold + 1) * bottom
  require doubled >= 0, square(doubled) <= fourfold < square(doubled + 1)
  claim rounded_root(top, bottom) == (doubled + 1) / 2

  root = (doubled + 1) / 2
  if root > 0 { squares_keep_order(2 * root - 1, doubled, bottom) }
  squares_keep_order(doubled + 1, 2 * root + 1, bottom)
  prove square(doubled) * bottom <= fourfold * bottom
  prove (fourfold + 1) * bottom <= square(doubled + 1) * bottom
  prove is_nearest_root(root, top, bottom)
  other = rounded_root(top, bottom)
  if other != root {
    lower_root_is_not_nearest(min(root, other), max(root, other), top, bottom)
  }
}

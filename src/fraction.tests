test "a fraction's order doesn't depend on its terms, however large" (a: i8, b: u8, c: i8, d: u8) {
  scale: i128 = each(1, -7, 100_000_000_000_000_000_000_000_000_003)
  first = ratio(scale * a, scale * (Int(b) + 1))
  second = ratio(scale * c, scale * (Int(d) + 1))
  expect first.is_less(second) == (Int(a) * (Int(d) + 1) < Int(c) * (Int(b) + 1))
  expect first.equals(ratio(a, Int(b) + 1))
}

test "fractions that no float could tell apart are told apart" {
  huge: i128 = 1_000_000_000_000_000_000_000_000_000_000
  (lower, higher) = (ratio(huge - 1, huge), ratio(huge, huge + 1))
  expect lower.is_less(higher) and not lower.equals(higher)
  expect lesser(higher, lower) == lower and greater(higher, lower) == higher
  expect higher.is_less(whole(1))
}

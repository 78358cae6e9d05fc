fn expect_as_big(a: Integer, b: Integer) {
  (x, y) = (Whole(a), Whole(b))
  expect x.to_integer() == a and x.is_below(y) == (a.compare(b) < 0)
  expect x.plus(y) == Whole(a.add(b)) and x.minus(y) == Whole(a.sub(b))

  var sum = copy x
  sum.add_product(x, y)
  expect sum == Whole(a.add(a.mul(b)))
  if a.div_rem_truncated(b) is some(division) { expect x.divided_by(y) == Whole(division.quotient) }
}

test "it agrees with big integers" (a: i128, b: i128) {
  expect_as_big(Integer.from_i128(a), Integer.from_i128(b))
}

test "it agrees with them on both sides of an Int's limits" {
  limit = i128(1) << 63
  values = [-limit - 1, -limit, -2, -1, 0, 1, 2, limit - 1, limit]
  for a in values {
    for b in values { expect_as_big(Integer.from_i128(a), Integer.from_i128(b)) }
  }
}

fn fraction(numerator: i128, denominator: i128) -> Fraction {
  Fraction { numerator: :small(numerator), denominator: :small(denominator) }
}

test "a determinant is exact on both sides of the switch to big integers" {
  n = i128(each(1, narrow_limit, narrow_limit + 1, Int.max_value()))
  u = Vector { x: -n, y: n, z: n }
  v = Vector { x: n, y: -n, z: n }
  w = Vector { x: n, y: n, z: -n }
  expect determinant(u, v, w).to_integer() == Integer.from_i128(n).pow(3).mul_int(4)
  expect determinant(v, u, w).sign() == -1
  expect determinant(u, v, u).sign() == 0
}

test "fractions are ordered whatever the signs of their parts" {
  expect fraction(1, 3).compare(fraction(1, 2)) == -1
  expect fraction(-1, -2).compare(fraction(1, 3)) == 1
  expect fraction(2, 4).compare(fraction(-1, -2)) == 0
}

test "fractions that differ by less than 2^-250 are told apart" {
  n = i128.max_value()
  expect fraction(n - 2, n - 1).compare(fraction(n - 1, n)) == -1
}

test "a squared area is exact on both sides of the switch to big integers" {
  n = i128(1) << each(0..=64)
  u = Vector { x: n, y: n, z: 0 }
  v = Vector { x: -n, y: n, z: n }
  expect squared_area(u, v).to_integer() == Integer.from_i128(n).pow(4).mul_int(6)
  expect squared_area(u, u).sign() == 0
}

test "squared areas that differ by one part in 2^126 are told apart" {
  n = i128(1) << 63
  u = Vector { x: n, y: 0, z: 1 }
  expect squared_area(u, Vector { x: 0, y: n, z: 0 })
      .compare(squared_area(u, Vector { x: 0, y: n, z: 1 }))
    == -1
}

test "it agrees with wider arithmetic, and dividing undoes multiplying" (a: Int, b: Int) {
  product = Residue(a).times(Residue(b))
  expect product.value == (i128(a) * b).floor_mod(prime)
  expect Residue(a).minus(Residue(b)).value == (i128(a) - b).floor_mod(prime)
  expect Residue(b).is_zero() or product.divided_by(Residue(b)) == Residue(a)
}

// The arithmetic that finding a determinant needs of a matrix's entries.

// Multiplication commutes, and a product is only 0 if a factor is.
pub trait Ring: Owned + Copy + Equal {
  from_int(n: Int) -> Self uses nothing
  is_zero(self) -> Bool uses nothing

  // Whether it divides 1.
  is_unit(self) -> Bool uses nothing

  // How many terms it has. This only affects the order of the pivots.
  length(self) -> Size uses nothing
  minus(take self, other: Self) -> Self uses nothing
  times(self, other: Self) -> Self uses nothing

  // If it isn't a multiple of the divisor, the result could be anything.
  divided_by(take self, divisor: Self) -> Self uses nothing
}

pub fn sum_of<R: Ring>(take first: R, second: R) -> R { first.minus(R.from_int(0).minus(second)) }

// Polynomials in t and 1/t, with integer coefficients of any size.
import big { Integer }
import ./elimination { Ring }
import ./polynomial { has_no_zero_end }

// The coefficient at position i is that of t to the power i - origin. The list is padded with zeros
// as far as the power 0, and no further. So a power is never more than a list's size, and sums of
// powers can't overflow.
pub type Laurent { coefficients: List<Integer>, origin: Int }
  claim 0 <= @origin <= @coefficients.size

// The coefficients start with the constant.
pub fn Laurent.new(coefficients: [Int]) -> Laurent {
  trimmed(coefficients.map(n => Integer.from_int(n)), 0)
}

fn trimmed(take coefficients: List<Integer>, origin: Int) -> Laurent {
  proved require 0 <= origin <= coefficients.size

  first = coefficients.find_where(n => not n.is_zero()) else origin
  last = coefficients.find_last_where(n => not n.is_zero()) else (origin - 1)
  start = min(first, origin)
  coefficients.truncate(max(last + 1, origin))
  coefficients.remove_range(0, start)
  Laurent { coefficients, origin: origin - start }
}

fn zeros(count: Size) -> List<Integer> { List.filled(count, Integer.from_int(0)) }

// Returns the coefficients from the lowest power that it has to the highest.
pub fn Laurent.span(self) -> [Integer] {
  claim has_no_zero_end(result)

  (start, end) = @ends()
  @coefficients[start..end]
}

fn Laurent.ends(self) -> (Int, Int) {
  first = @coefficients.find_where(n => not n.is_zero()) else return (0, 0)
  last = @coefficients.find_last_where(n => not n.is_zero()) else return (0, 0)
  (first, last + 1)
}

pub Laurent is Ring {
  fn from_int(n: Int) -> Laurent { Laurent([n]) }

  fn is_zero(self) -> Bool { @span().is_empty() }

  fn is_unit(self) -> Bool { @span() is [only] and only.magnitude.to_u64() == 1 }

  fn length(self) -> Size { @span().size }

  fn minus(take self, other: Laurent) -> Laurent {
    origin = max(@origin, other.origin)
    offset = origin - other.origin
    var difference = zeros(origin - @origin)
    difference.append(take @coefficients)
    difference.grow_to(offset + other.coefficients.size, Integer.from_int(0))
    for at, n in other.coefficients {
      if not n.is_zero() { difference[offset + at] = difference[offset + at].sub(n) }
    }

    trimmed(difference, origin)
  }

  fn times(self, other: Laurent) -> Laurent {
    var product = zeros(@coefficients.size + other.coefficients.size)
    (start, end) = other.ends()
    for at, n in @coefficients {
      add_multiple(edit product[at + start..], n, other.coefficients[start..end])
    }

    trimmed(product, @origin + other.origin)
  }

  fn divided_by(take self, divisor: Laurent) -> Laurent {
    (start, end) = divisor.ends()
    if start == end { return self }  // Only 0 is a multiple of 0.
    lowest = divisor.coefficients[start]

    // Each coefficient in turn is replaced by the quotient's, and takes its share out of the rest.
    var quotient = zeros(divisor.origin)
    origin = @origin + start
    quotient.append(take @coefficients)
    count = quotient.size
    quotient.grow_by(end, Integer.from_int(0))
    for at in 0..count {
      if quotient[at].is_zero() { continue }
      division = quotient[at].div_rem_truncated(lowest) else never
      add_multiple(
        edit quotient[at + 1..],
        division.quotient.neg(),
        divisor.coefficients[start + 1..end],
      )
      quotient[at] = division.quotient
    }

    trimmed(quotient, origin)
  }
}

fn add_multiple(edit sums: [Integer], factor: Integer, added: [Integer]) {
  proved require added.size <= sums.size

  if factor.is_zero() { return }
  for at, n in added {
    if not n.is_zero() { sums[at] = sums[at].add(factor.mul(n)) }
  }
}

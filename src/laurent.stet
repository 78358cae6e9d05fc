// Polynomials in t and 1/t, with integer coefficients of any size.
import big { Integer }
import ./polynomial { has_no_zero_end }
import ./ring { Ring }
import ./whole { Whole }

// The coefficients start with that of the lowest power, which is 0 if there are none. Each twist of
// a rope can multiply an entry by t, so a high power mustn't take more room than a low one.
pub type Laurent { coefficients: List<Whole>, lowest: Whole }
  claim @coefficients.size == 0
    or (@coefficients[0].value() != 0 and @coefficients[@coefficients.size - 1].value() != 0)

// The coefficients start with the constant.
pub fn Laurent.new(coefficients: [Int]) -> Laurent {
  trimmed(coefficients.map(n => Whole.small(n)), :small(0))
}

fn trimmed(take coefficients: List<Whole>, lowest: Whole) -> Laurent {
  last = coefficients.find_last_where(n => not n.is_zero()) else -1
  coefficients.truncate(last + 1)
  first = coefficients.find_where(n => not n.is_zero())
    else return Laurent { coefficients: [], lowest: :small(0) }

  coefficients.remove_range(0, first)
  Laurent { coefficients, lowest: lowest.plus(:small(first)) }
}

// Adds zeros until there are at least that many coefficients, and returns the count as a size.
fn pad_to(edit coefficients: List<Whole>, count: Whole) -> Size {
  proved require count.value() >= 0

  claim result == count.value() and result <= coefficients.size

  while Whole.small(coefficients.size).is_below(count) {
    decreases Int.max_value() - coefficients.size

    coefficients.push(Whole.small(0))
  }

  count.to_int() else never
}

// Returns the coefficients from the lowest power that it has to the highest.
pub fn Laurent.span(self) -> List<Integer> {
  claim has_no_zero_end(result)

  @coefficients.map(n => n.to_integer())
}

pub Laurent is Ring {
  fn from_int(n: Int) -> Laurent { Laurent([n]) }

  fn is_zero(self) -> Bool { @coefficients.is_empty() }

  fn is_unit(self) -> Bool { @coefficients is [:small(1 | -1)] }

  fn length(self) -> Size { @coefficients.size }

  fn minus(take self, other: Laurent) -> Laurent {
    if other.is_zero() { return self }
    own = if @is_zero() { other.lowest } else { @lowest }
    lowest = if own.is_below(other.lowest) { own } else { other.lowest }

    var difference = List<Whole>()
    _ = pad_to(edit difference, own.minus(lowest))
    difference.append(take @coefficients)
    offset = pad_to(edit difference, other.lowest.minus(lowest))
    difference.grow_to(offset + other.coefficients.size, Whole.small(0))
    for at, n in other.coefficients {
      if not n.is_zero() { difference[offset + at] = difference[offset + at].minus(n) }
    }

    trimmed(difference, lowest)
  }

  fn times(self, other: Laurent) -> Laurent {
    var product = List.filled(@coefficients.size + other.coefficients.size, Whole.small(0))
    for at, n in @coefficients { add_multiple(edit product[at..], n, other.coefficients) }
    trimmed(product, @lowest.plus(other.lowest))
  }

  fn divided_by(take self, divisor: Laurent) -> Laurent {
    first = divisor.coefficients.first() else return self  // Only 0 is a multiple of 0.
    others = divisor.coefficients[1..]
    lowest = @lowest.minus(divisor.lowest)

    // Each coefficient in turn is replaced by the quotient's, and takes its share out of the rest.
    // The last ones would only come to 0, so they're left out.
    var quotient = take @coefficients
    quotient.truncate(max(quotient.size - others.size, 0))
    for at in 0..quotient.size {
      if quotient[at].is_zero() { continue }
      share = quotient[at].divided_by(first)
      reached = others.first_items(quotient.size - at - 1)
      add_multiple(edit quotient[at + 1..], Whole.small(0).minus(share), reached)
      quotient[at] = share
    }

    trimmed(quotient, lowest)
  }
}

fn add_multiple(edit sums: [Whole], factor: Whole, added: [Whole]) {
  proved require added.size <= sums.size

  if factor.is_zero() { return }
  for at, n in added {
    if not n.is_zero() { sums[at].add_product(factor, n) }
  }
}

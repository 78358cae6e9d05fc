// Integers of any size, for the coefficients and powers of polynomials. Those are kept by the
// million and nearly all fit in an Int, so one takes much less room than a `Number`.
import big { Integer }

// It's only large if it doesn't fit in an Int, so `==` compares values.
pub type Whole = small(Int) | large(Box<Integer>)

pub spec fn Whole.value(self) -> Int {
  match self {
    :small(n) => n
    :large(n) => n.value.value()
  }
}

fn Whole.new(take n: Integer) -> Whole {
  claim result.value() == (old n).value()

  if n.to_int() is some(fitting) { :small(fitting) } else { :large(Box.of(n)) }
}

pub fn Whole.to_integer(self) -> Integer {
  claim result.value() == @value()

  match self {
    :small(n) => Integer.from_int(n)
    :large(n) => n.value
  }
}

// Unlike `to_integer`, this doesn't copy a large one.
fn Whole.lend(self, work: fn(Integer) -> Integer) -> Integer {
  match self {
    :small(n) => work(Integer.from_int(n))
    :large(n) => work(n.value)
  }
}

pub fn Whole.to_int(self) -> Int? {
  claim (result is not none) == (Int.min_value() <= @value() <= Int.max_value())
  claim if result is some(n) { n == @value() }

  match self {
    :small(n) => n
    :large(n) => n.value.to_int()
  }
}

pub fn Whole.is_zero(self) -> Bool {
  claim result == (@value() == 0)

  @to_int() == 0
}

pub fn Whole.is_below(self, other: Whole) -> Bool {
  claim result == (@value() < other.value())

  if self is :small(a) and other is :small(b) { return a < b }
  @to_integer().compare(other.to_integer()) < 0
}

pub fn Whole.plus(self, other: Whole) -> Whole {
  claim result.value() == @value() + other.value()

  if self is :small(a) and other is :small(b) and a.checked_add(b) is some(n) { return :small(n) }
  Whole(@lend(a => other.lend(b => a.add(b))))
}

pub fn Whole.minus(self, other: Whole) -> Whole {
  claim result.value() == @value() - other.value()

  if self is :small(a) and other is :small(b) and a.checked_sub(b) is some(n) { return :small(n) }
  Whole(@lend(a => other.lend(b => a.sub(b))))
}

pub fn Whole.add_product(edit self, first: Whole, second: Whole) {
  claim @value() == (old self).value() + first.value() * second.value()

  if self is :small(sum) and first is :small(a) and second is :small(b) {
    if Int.of(sum + i128(a) * b) is some(n) {
      self = :small(n)
      return
    }
  }

  @add(product(first, second))
}

fn product(first: Whole, second: Whole) -> Integer {
  claim result.value() == first.value() * second.value()

  if first is :small(a) and second is :small(b) { return Integer.from_i128(i128(a) * b) }
  first.lend(a => second.lend(b => a.mul(b)))
}

// One that stays large keeps its box, which saves an allocation.
fn Whole.add(edit self, added: Integer) {
  claim @value() == (old self).value() + added.value()

  sum = @lend(n => n.add(added))
  if sum.to_int() is none and edit self is :large(n) { n.value = sum } else { self = Whole(sum) }
}

// It rounds toward 0.
pub fn Whole.divided_by(self, divisor: Whole) -> Whole {
  proved require divisor.value() != 0

  if self is :small(a) and divisor is :small(b) and a.checked_div(b) is some(n) { return :small(n) }
  division = @to_integer().div_rem_truncated(divisor.to_integer()) else never
  Whole(division.quotient)
}

// Arithmetic that never rounds or overflows. Every geometric decision in the package comes down to
// the sign of a determinant, or to the order of two fractions of determinants or two squared areas.
import big { Integer }

// Six products of three numbers of this size add up to less than 2^127.
const narrow_limit = 1 << 41

// It's wide enough for the difference of any two points.
pub data Vector { x: i128, y: i128, z: i128 }

// An integer of any size, which only allocates when it might not fit in an i128.
pub type Number = small(i128) | large(Integer)

// The denominator may be negative.
pub data Fraction { numerator: Number, denominator: Number }

// Returns the signed volume of the box that three vectors span, which is positive if they're
// right-handed and 0 if they're in one plane.
pub fn determinant(u: Vector, v: Vector, w: Vector) -> Number {
  claim result.value() == u.ideal().cross(v.ideal()).dot(w.ideal())

  if not (u.is_narrow() and v.is_narrow() and w.is_narrow()) {
    return :large(large_determinant(u, v, w))
  }

  x = u.y * v.z - u.z * v.y
  y = u.z * v.x - u.x * v.z
  z = u.x * v.y - u.y * v.x
  :small(x * w.x + y * w.y + z * w.z)
}

fn Vector.is_narrow(self) -> Bool {
  -narrow_limit <= @x <= narrow_limit
    and -narrow_limit <= @y <= narrow_limit
    and -narrow_limit <= @z <= narrow_limit
}

fn large_determinant(u: Vector, v: Vector, w: Vector) -> Integer {
  x = product(u.y, v.z).sub(product(u.z, v.y)).mul(Integer.from_i128(w.x))
  y = product(u.z, v.x).sub(product(u.x, v.z)).mul(Integer.from_i128(w.y))
  z = product(u.x, v.y).sub(product(u.y, v.x)).mul(Integer.from_i128(w.z))
  x.add(y).add(z)
}

fn product(a: i128, b: i128) -> Integer { Integer.from_i128(a).mul(Integer.from_i128(b)) }

// Returns the square of the area of the parallelogram that two vectors span. Unlike the area, it's
// a whole number.
pub fn squared_area(u: Vector, v: Vector) -> Number {
  spec normal = u.ideal().cross(v.ideal())

  claim result.value() == normal.dot(normal)

  x = minor(u.y, v.z, u.z, v.y)
  y = minor(u.z, v.x, u.x, v.z)
  z = minor(u.x, v.y, u.y, v.x)
  x.times(x).plus(y.times(y)).plus(z.times(z))
}

fn minor(a: i128, b: i128, c: i128, d: i128) -> Number {
  claim result.value() == a * b - c * d

  Number.small(a).times(:small(b)).minus(Number.small(c).times(:small(d)))
}

// Returns -1, 0 or 1.
pub fn Number.sign(self) -> Int {
  claim result == sign_of(@value())

  @compare(:small(0))
}

// Returns -1, 0 or 1, as this fraction is less than, equal to or greater than the other. Neither
// denominator may be 0.
pub fn Fraction.compare(self, other: Fraction) -> Int {
  spec a = @numerator.value()
  spec b = @denominator.value()
  spec c = other.numerator.value()
  spec d = other.denominator.value()

  // a/b - c/d is (ad - cb) / bd.
  claim result == sign_of(a * d - c * b) * sign_of(b) * sign_of(d)

  order = @numerator.times(other.denominator).compare(other.numerator.times(@denominator))
  order * @denominator.sign() * other.denominator.sign()
}

// Returns -1, 0 or 1, as this number is less than, equal to or greater than the other.
pub fn Number.compare(self, other: Number) -> Int {
  claim result == sign_of(@value() - other.value())

  if self is :small(a) and other is :small(b) { return Int(a > b) - Int(a < b) }
  @to_integer().compare(other.to_integer())
}

fn Number.plus(self, other: Number) -> Number {
  claim result.value() == @value() + other.value()

  if self is :small(a) and other is :small(b) and a.checked_add(b) is some(n) { return :small(n) }
  :large(@to_integer().add(other.to_integer()))
}

fn Number.minus(self, other: Number) -> Number {
  claim result.value() == @value() - other.value()

  if self is :small(a) and other is :small(b) and a.checked_sub(b) is some(n) { return :small(n) }
  :large(@to_integer().sub(other.to_integer()))
}

fn Number.times(self, other: Number) -> Number {
  claim result.value() == @value() * other.value()

  if self is :small(a) and other is :small(b) and a.checked_mul(b) is some(n) { return :small(n) }
  :large(@to_integer().mul(other.to_integer()))
}

fn Number.to_integer(self) -> Integer {
  claim result.value() == @value()

  match self {
    :small(n) => Integer.from_i128(n)
    :large(n) => n
  }
}

// Claims are written in terms of the definitions below, whose integers have no limit.

pub spec fn sign_of(n: Int) -> Int {
  if n < 0 { -1 } else if n == 0 { 0 } else { 1 }
}

pub spec fn Number.value(self) -> Int {
  match self {
    :small(n) => n
    :large(n) => n.value()
  }
}

// A vector as mathematics has it.
pub spec data Ideal { x: Int, y: Int, z: Int }

pub spec fn Vector.ideal(self) -> Ideal { Ideal { x: @x, y: @y, z: @z } }

pub spec fn Ideal.is_zero(self) -> Bool { @x == 0 and @y == 0 and @z == 0 }

pub spec fn Ideal.minus(self, other: Ideal) -> Ideal {
  Ideal { x: @x - other.x, y: @y - other.y, z: @z - other.z }
}

pub spec fn Ideal.times(self, n: Int) -> Ideal { Ideal { x: n * @x, y: n * @y, z: n * @z } }

pub spec fn Ideal.dot(self, other: Ideal) -> Int { @x * other.x + @y * other.y + @z * other.z }

pub spec fn Ideal.cross(self, other: Ideal) -> Ideal {
  Ideal {
    x: @y * other.z - @z * other.y,
    y: @z * other.x - @x * other.z,
    z: @x * other.y - @y * other.x,
  }
}

// Boxes whose sides are parallel to the axes.
import ./space { Point }

// It includes its faces.
pub data Bounds { low: Point, high: Point }

pub fn Bounds.around(a: Point, b: Point) -> Bounds {
  Bounds { low: lowest(a, b), high: highest(a, b) }
}

pub fn Bounds.union(self, other: Bounds) -> Bounds {
  Bounds { low: lowest(@low, other.low), high: highest(@high, other.high) }
}

pub fn Bounds.overlaps(self, other: Bounds) -> Bool {
  is_at_most(@low, other.high) and is_at_most(other.low, @high)
}

// Returns boxes that cover whatever part of this one is outside the other.
pub fn Bounds.parts_outside(self, other: Bounds?) -> List<Bounds> {
  claim every box: Bounds {
    if box.has_a_point() and box.overlaps(self) {
      (other is some(known) and box.overlaps(known)) or any part in result { box.overlaps(part) }
    }
  }

  Bounds { low, high } = other else return [self]
  var parts = List<Bounds>()
  if @low.x < low.x {
    parts.push(Bounds { ..self, high: Point { ..@high, x: low.x } })
  }

  if @low.y < low.y {
    parts.push(Bounds { ..self, high: Point { ..@high, y: low.y } })
  }

  if @low.z < low.z {
    parts.push(Bounds { ..self, high: Point { ..@high, z: low.z } })
  }

  if @high.x > high.x {
    parts.push(Bounds { ..self, low: Point { ..@low, x: high.x } })
  }

  if @high.y > high.y {
    parts.push(Bounds { ..self, low: Point { ..@low, y: high.y } })
  }

  if @high.z > high.z {
    parts.push(Bounds { ..self, low: Point { ..@low, z: high.z } })
  }

  parts
}

pub spec fn Bounds.has_a_point(self) -> Bool { is_at_most(@low, @high) }

pub spec fn Bounds.encloses(self, other: Bounds) -> Bool {
  is_at_most(@low, other.low) and is_at_most(other.high, @high)
}

fn is_at_most(a: Point, b: Point) -> Bool { (a.x <= b.x) & (a.y <= b.y) & (a.z <= b.z) }

fn lowest(a: Point, b: Point) -> Point { Point(min(a.x, b.x), min(a.y, b.y), min(a.z, b.z)) }

fn highest(a: Point, b: Point) -> Point { Point(max(a.x, b.x), max(a.y, b.y), max(a.z, b.z)) }

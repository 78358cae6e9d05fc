// A slow model of links with small coordinates, which compares every pair of edges.
import knots { EdgeId, Point }
import ./hulls { hulls_meet }

// An edge, and the one that follows it.
pub data Side { id: EdgeId, next: EdgeId, from: Point, to: Point }

pub fn sides_of(loops: [List<Point>]) -> List<Side> {
  var sides = List<Side>()
  for loop_index, points in loops {
    ids = List
      .filled_by(points.size, vertex => EdgeId { loop_index, vertex })
      .filter(id => points[id.vertex] != points[(id.vertex + 1) % points.size])
    for at, id in ids {
      next = ids[(at + 1) % ids.size]
      sides.push(Side { id, next, from: points[id.vertex], to: points[next.vertex] })
    }
  }

  sides
}

// Sides that are joined touch only if the far end of one is on the other.
pub fn Side.touches(self, other: Side) -> Bool {
  (own, others) = ([@from, @to], [other.from, other.to])
  if @id == other.id { return false }
  if @next == other.id {
    return hulls_meet([@from], others) or hulls_meet([other.to], own)
  }

  if other.next == @id {
    return hulls_meet([@to], others) or hulls_meet([other.from], own)
  }

  hulls_meet(own, others)
}

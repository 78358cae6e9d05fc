// A link's crossing diagram, and what can be read from it.
import random
import ./edges { edges_of }
import ./projection { Ambiguity, Crossing, Pass, Projection, project }
import ./space { Point }
import ./view { View }

// A picture in which no vertex lines up with another strand, and just two edges meet at a crossing.
pub type Diagram {
  pub readonly view: View,
  // They're in no particular order.
  pub readonly crossings: List<Crossing>,
  // For each loop, the crossings that it goes through, in order from its first vertex. This is the
  // diagram's Gauss code.
  pub readonly passes: List<List<Pass>>,
}

pub fn draw(loops: [List<Point>], view: View) -> Diagram fails Ambiguity {
  Projection { crossings, passes } = project(edges_of(loops), loops.size, view)
  Diagram { view, crossings, passes }
}

// Tries a fixed series of views until one is clear. If no strands touch, the ambiguous directions
// lie on finitely many curves, so a finer grid of directions has a smaller share of them.
//
// The views keep well away from the axes and diagonals. Along those, a lattice hides its own
// vertices, and every link of a hanging chain crosses every other.
pub fn draw_from_clear_view(loops: [List<Point>]) -> Diagram {
  var rng = random.new(0), grid = 1 << 16
  loop {
    view = View(grid + rng.below(grid), 3 * grid + rng.below(grid), 7 * grid + rng.below(grid))
    return draw(loops, view) catch _ {
      // The grid stops at the finest whose views fit in an Int.
      grid = min(4 * grid, 1 << 60)
      continue
    }
  }
}

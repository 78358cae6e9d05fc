// Finds out how closed loops in space are tangled. Every answer is exact, for any Int coordinates.

pub module

import ./src/edges
import ./src/space

pub type Point = space.Point
pub type EdgeId = edges.EdgeId
pub type Refusal = edges.Refusal

// Closed loops that touch neither themselves nor each other. Each runs through its vertices in
// order, and then back to the first.
pub type Link { pub readonly loops: List<List<Point>> }

// A vertex may be given several times in a row, and a loop may end with its first vertex again.
pub fn Link.new(take loops: List<List<Point>>) -> Link fails Refusal {
  edges.validate(loops)
  Link { loops }
}

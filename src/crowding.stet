// Judges whether simplifying a loop has made its polynomial any easier to find. It may not have:
// the smooth turns of a coil keep to their own lanes, but once they're triangles they all cross
// each other. Only speed depends on this.
import ./bounds_tree { BoundsTree }
import ./diagram { first_view }
import ./edges { edges_of }
import ./space { Point }

// One edge in this many has its crossings counted.
const stride = 17

// About how much work it is to look at one vertex of the given loop.
const work_per_given_vertex = 8.0

// A smooth loop's crossings are in better order, so the given loop is less work until it has this
// many times the crossings of the simplified one.
const break_even_ratio = 1.5

pub fn simplifying_helped(given: List<Point>, simpler: List<Point>) -> Bool {
  crossings = estimated_crossings(simpler, F64.infinity())

  // The work on each crossing grows with how many there are to an edge. If that comes to little,
  // it would take longer just to look at the given loop.
  work = crossings * crossings / F64(simpler.size)
  if work < work_per_given_vertex * F64(given.size) { return true }

  enough = break_even_ratio * crossings
  estimated_crossings(given, enough) >= enough
}

// It stops counting once it has enough.
fn estimated_crossings(points: List<Point>, enough: F64) -> F64 {
  segments = edges_of([points]).map(edge => edge.segment)
  boxes = first_view.shadow_boxes(segments)
  tree = BoundsTree(boxes)
  var estimate = 0.0
  for at, edge in tree.items() {
    if estimate >= enough { break }
    if at % stride != 0 { continue }

    // Each crossing is shared by two edges.
    others = tree.overlapping(boxes[edge])
    count = others.count(other => first_view.shows_crossing(segments[edge], segments[other]))
    estimate += F64(count) * F64(stride) / 2.0
  }

  estimate
}

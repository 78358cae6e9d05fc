// Finds out how closed loops in space are tangled. Every answer is exact, for any Int coordinates.

pub module

// Importers' releases prove this again, so run slow/importer.sh after changing a proof.
must not panic

import ./src/alexander { polynomial_is_one }
import ./src/crowding { simplifying_helped }
import ./src/cutting { simplifies_to }
import ./src/diagram
import ./src/edges
import ./src/loops { is_link, one_loop_is_link, respects_target, reversing_keeps_link }
import ./src/picture { is_clear }
import ./src/polynomial
import ./src/projection
import ./src/simplify
import ./src/space
import ./src/target { simplified_to }
import ./src/view

pub type Point = space.Point
pub type EdgeId = edges.EdgeId
pub type Refusal = edges.Refusal
pub type View = view.View
pub type Diagram = diagram.Diagram
pub type Linking = diagram.Linking
pub type Polynomial = polynomial.Polynomial
pub type Crossing = projection.Crossing
pub type Pass = projection.Pass
pub type Ambiguity = projection.Ambiguity

// Closed loops that touch neither themselves nor each other. Each runs through its vertices in
// order, and then back to the first.
pub type Link { pub readonly loops: List<List<Point>> }
  claim is_link(@loops)

// What its polynomial shows about a loop. There's no `unknotted`, because the polynomial can't show
// that: Conway's knot has the same one as a circle.
pub type Verdict = knotted | inconclusive

// A vertex may be given several times in a row, and a loop may end with its first vertex again.
pub fn Link.new(take loops: List<List<Point>>) -> Link fails Refusal {
  // Loops are accepted, as they are, exactly if each has three different vertices and no two
  // strands touch. A refusal names a real fault.
  claim succeeds == is_link(old loops)
  claim if succeeds { result.loops == old loops }
  claim if fails refusal { refusal.is_true_of(old loops) }
  claim terminates

  edges.validate(loops)
  Link { loops }
}

// Returns the same link with one loop running the other way.
pub fn Link.reversed(self, loop_index: Int) -> Link {
  require 0 <= loop_index < @loops.size

  claim result.loops == @loops.with_item_at(loop_index, @loops[loop_index].reversed())

  var loops = @loops
  loops[loop_index].reverse()
  proof reversing_keeps_link(@loops, loops, loop_index)
  Link { loops }
}

// Removes vertices whose corner triangle no strand pierces or touches, until there are no more or
// their loop is a triangle. The loops keep their indexes, and the other vertices keep their order.
pub fn Link.simplified(self) -> Link {
  // The result comes from cutting corners one at a time, each while no strand met its triangle.
  claim simplifies_to(@loops, result.loops)
  claim result.loops.size == @loops.size
  claim terminates

  Link { loops: simplify.simplified(@loops) }
}

// Drops repeated vertices, and then removes others one at a time until each loop is down to the
// target, always the one whose corner triangle has the smallest area. A vertex stays for as long as
// a strand pierces or touches its triangle, so a tangled loop can end with more than the target.
pub fn Link.simplified_to(self, target: Int) -> Link {
  require target >= 3

  // The result comes from cutting corners one at a time, each while no strand met its triangle.
  claim simplifies_to(@loops, result.loops)
  claim result.loops.size == @loops.size
  claim terminates

  // Each loop keeps some of its own vertices, in order and without repeats. That's all of them if
  // it was within the target, and otherwise at least the target.
  claim every index in 0..@loops.size {
    respects_target(@loops[index], result.loops[index], target)
  }

  Link { loops: simplified_to(@loops, target) }
}

// Finds a view with no ambiguous crossings, and returns its diagram. The same loops always get the
// same view.
pub fn Link.diagram(self) -> Diagram {
  // The view is clear, and each crossing is listed once, with its sign and the nearer edge on top.
  // Each loop's passes are in the order that it comes to them.
  claim result.shows(@loops)

  diagram.draw_from_clear_view(@loops)
}

// Returns the diagram for a view of your own, unless that view is ambiguous.
pub fn Link.diagram_from(self, direction: View) -> Diagram fails Ambiguity {
  // A view is accepted exactly if it's clear, and a refusal names a real ambiguity.
  claim succeeds == is_clear(@loops, direction)
  claim if succeeds { result.view == direction and result.shows(@loops) }
  claim if fails ambiguity { ambiguity.is_true_of(@loops, direction) }
  claim terminates

  diagram.draw(@loops, direction)
}

// Returns the Alexander polynomial of one loop by itself. There's no need to simplify first.
pub fn Link.alexander_polynomial(self, loop_index: Int) -> Polynomial {
  require 0 <= loop_index < @loops.size

  // It's the polynomial of a true diagram of this loop by itself, simplified or as it is.
  claim any diagram.Diagram.alexander_polynomial returned found { result == found }
  claim before diagram.Diagram.alexander_polynomial(drawn, _) {
    shows_alone(drawn, @loops[loop_index])
  }

  @diagram_alone(loop_index).alexander_polynomial(0)
}

// A loop is knotted if its polynomial isn't 1. For a large knot, this is much faster than asking
// for the polynomial.
pub fn Link.verdict(self, loop_index: Int) -> Verdict {
  require 0 <= loop_index < @loops.size

  claim any polynomial_is_one returned is_one { (result == :knotted) == not is_one }

  // What's judged is a true diagram of this loop by itself, simplified or as it is.
  claim before polynomial_is_one(passes, crossings, _) {
    any judged: Diagram {
      shows_alone(judged, @loops[loop_index])
        and judged.passes == [passes]
        and judged.crossings == crossings
    }
  }

  alone = @diagram_alone(loop_index)
  if polynomial_is_one(alone.passes[0], alone.crossings) { :inconclusive } else { :knotted }
}

// Draws one loop without the others, after simplifying it if that helps.
fn Link.diagram_alone(self, loop_index: Int) -> Diagram {
  proved require 0 <= loop_index < @loops.size

  claim shows_alone(result, @loops[loop_index]) and result.passes.size == 1

  alone: List<List<Point>> = [@loops[loop_index]]
  proof one_loop_is_link(@loops, alone, loop_index)
  given = Link { loops: alone }
  simpler = given.simplified()
  if simplifying_helped(given.loops[0], simpler.loops[0]) {
    simpler.diagram()
  } else {
    given.diagram()
  }
}

spec fn shows_alone(drawn: Diagram, points: List<Point>) -> Bool {
  drawn.shows([points])
    or any simpler: List<List<Point>> { simplifies_to([points], simpler) and drawn.shows(simpler) }
}

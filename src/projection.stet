// Finds where edges cross in a view, and the order in which each loop comes to its crossings.
part projection_proofs

import ./edges { Edge, EdgeId, are_edges_of, edges_of, link_has_apart_edges }
import ./loops { is_link }
import ./overpasses { Overpass, are_true, find_overpasses, have_no_repeat, hides_start, is_settled }
import ./passes { are_passes_of, are_well_formed, has_no_triple, is_triple, passes_of }
import ./picture {
  are_crossings_of, comes_sooner, has_pair, is_between, is_clear, is_gauss_code, is_start_hidden,
  is_triple_crossing, seem_to_cross,
}
import ./space { Point }
import ./view { View, crossing_is_mutual, triple_crossing_is_a_tie }

// The sign is 1 if the lower strand goes from right to left as you travel along the upper one, and
// otherwise -1.
pub data Crossing { over: EdgeId, under: EdgeId, sign: Int }

internal spec fn Crossing.is_in_range(self, loop_count: Int) -> Bool {
  0 <= @over.loop_index < loop_count and 0 <= @under.loop_index < loop_count and -1 <= @sign <= 1
}

// One of the two times that a strand goes through a crossing, which is given by its index.
pub data Pass { crossing: Int, is_over: Bool }

// Why a view gives no diagram. In `hidden_vertex`, the first edge's start lines up with the second.
pub type Ambiguity = hidden_vertex(EdgeId, EdgeId) | triple_crossing(EdgeId, EdgeId, EdgeId)

Ambiguity is Shown {
  fn text(self) -> Text {
    match self {
      :hidden_vertex(a, b) => "in this view, the start of {a} lines up with {b}"
      :triple_crossing(a, b, c) => "in this view, {a}, {b} and {c} cross at one point"
    }
  }
}

pub spec fn Ambiguity.is_true_of(self, loops: [List<Point>], view: View) -> Bool {
  match self {
    :hidden_vertex(a, b) => is_start_hidden(loops, view, a, b)
    :triple_crossing(a, b, c) => is_triple_crossing(loops, view, a, b, c)
  }
}

// There's a list of passes for each loop.
pub data Projection { crossings: List<Crossing>, passes: List<List<Pass>> }

pub fn project(loops: [List<Point>], view: View) -> Projection fails Ambiguity {
  claim if succeeds { are_well_formed(result.passes, result.crossings.size) }
  claim if succeeds { result.passes.size == loops.size }
  claim if succeeds {
    every crossing in result.crossings { crossing.is_in_range(loops.size) }
  }

  claim if succeeds { is_clear(loops, view) }
  claim if succeeds and is_link(loops) { are_crossings_of(result.crossings, loops, view) }
  claim if succeeds { is_gauss_code(result.passes, result.crossings, loops, view) }
  claim if fails ambiguity { ambiguity.is_true_of(loops, view) }

  edges = edges_of(loops)
  overpasses = find_overpasses(edges, view)
  crossings = overpasses.map(each => Crossing {
    over: edges[each.over].id,
    under: edges[each.under].id,
    sign: each.sign,
  })

  proof if is_link(loops) {
    overpasses_are_the_crossings(crossings, overpasses, edges, loops, view)
  }

  passes = passes_of(overpasses, edges, loops.size, view)
  proof no_crossing_is_triple(overpasses, edges, loops, view)
  proof passes_are_the_code(passes, crossings, overpasses, edges, loops, view)
  Projection { crossings, passes }
}

// Finds where edges cross in a view, and the order in which each loop comes to its crossings.
import ./bounds_tree { BoundsTree }
import ./edges { Edge, EdgeId }
import ./view { View, twist }

// The sign is 1 if the lower strand goes from right to left as you travel along the upper one, and
// otherwise -1.
pub data Crossing { over: EdgeId, under: EdgeId, sign: Int }

// One of the two times that a strand goes through a crossing, which is given by its index.
pub data Pass { crossing: Int, is_over: Bool }

// Why a view gives no diagram. In `hidden_vertex`, the first edge's start lines up with the second.
pub type Ambiguity = hidden_vertex(EdgeId, EdgeId) | triple_crossing(EdgeId, EdgeId, EdgeId)

Ambiguity is Shown {
  fn text(self) -> Text {
    match self {
      :hidden_vertex(a, b) => "in this view, the start of {a} lines up with {b}"
      :triple_crossing(a, b, c) => "in this view, {a}, {b} and {c} cross at one point"
    }
  }
}

// There's a list of passes for each loop.
pub data Projection { crossings: List<Crossing>, passes: List<List<Pass>> }

// A pass, with the positions of the edge that makes it and of the edge that it crosses.
type Encounter { edge: Int, other: Int, pass: Pass }

// No two of the edges may touch in space.
pub fn project(edges: [Edge], loop_count: Size, view: View) -> Projection fails Ambiguity {
  var crossings = List<Crossing>(), encounters = List<Encounter>()
  tree = BoundsTree(view.shadow_boxes(edges.map(edge => edge.segment)))
  for i in tree.items() {
    for j in tree.partners(i) {
      refuse_hidden_start(edges, i, j, view)
      refuse_hidden_start(edges, j, i, view)
      (first, second) = (edges[i].segment, edges[j].segment)
      if not view.shows_crossing(first, second) { continue }

      (over, under) = if view.is_over(first, second) { (i, j) } else { (j, i) }
      crossing = crossings.size
      sign = twist(first, second)
      crossings.push(Crossing { over: edges[over].id, under: edges[under].id, sign })
      encounters.push(Encounter {
        edge: over,
        other: under,
        pass: Pass { crossing, is_over: true },
      })

      encounters.push(Encounter {
        edge: under,
        other: over,
        pass: Pass { crossing, is_over: false },
      })
    }
  }

  encounters.sort_by_int(encounter => encounter.edge)
  var passes = List.filled(loop_count, List<Pass>())
  for run in encounters.chunks_by(encounter => encounter.edge) {
    edge = edges[run[0].edge]
    passes[edge.id.loop_index].append(passes_along(edge, run, edges, view))
  }

  Projection { crossings, passes }
}

// Every vertex starts some edge, so this also catches edges that seem to overlap, and an edge
// that's seen end on, whose start lines up with the next edge.
fn refuse_hidden_start(edges: [Edge], edge: Int, other: Int, view: View) fails Ambiguity {
  if edges[other].next != edge and view.lines_up(edges[edge].segment.from, edges[other].segment) {
    fail :hidden_vertex(edges[edge].id, edges[other].id)
  }
}

// Puts one edge's encounters in order from its start to its end.
fn passes_along(edge: Edge, encounters: [Encounter], edges: [Edge], view: View) -> List<Pass> {
  places = encounters.map(each => view.place_along(edge.segment, edges[each.other].segment))
  var order = List.filled_by(encounters.size, at => at)
  order.sort_with((a, b) => places[a].compare(places[b]) < 0)
  for at in 1..order.size {
    (a, b) = (order[at - 1], order[at])
    if places[a].compare(places[b]) == 0 {
      (second, third) = (edges[encounters[a].other], edges[encounters[b].other])
      fail Ambiguity.triple_crossing(edge.id, second.id, third.id)
    }
  }

  order.map(at => encounters[at].pass)
}

// Finds the pairs of edges that cross in a view.
import ./bounds_tree { BoundsTree, are_distinct }
import ./edges { Edge, are_apart, pair_is_apart }
import ./projection { Ambiguity }
import ./touching { Joints }
import ./view {
  View, crossing_is_mutual, far_segments_seem_apart, hands_are_opposite, one_passes_over, twist,
}
import ./winding { crossing_sign, sign_is_mutual }

// A crossing whose edges are given by their positions.
pub data Overpass { over: Int, under: Int, sign: Int }

pub fn find_overpasses(edges: [Edge], view: View) -> List<Overpass> fails Ambiguity {
  claim if fails ambiguity { names_hidden_start(ambiguity, edges, view) }
  claim if succeeds { are_true(result, edges, view) and have_no_repeat(result) }
  claim if succeeds {
    every i in 0..edges.size { is_settled(result, edges, view, i) }
  }

  tree = BoundsTree(view.shadow_boxes(edges.map(edge => edge.segment)))
  items = tree.items()
  var found = List<Overpass>()
  for at, i in items {
    invariant every overpass in found { items[..at].has(overpass.lesser()) }
    invariant every done in items[..at] { is_settled(found, edges, view, done) }

    partners = tree.partners(i)
    prove every j in i + 1..edges.size {
      partners.has(j) or are_settled(found, edges, view, i, j)
    } by {
      far_segments_seem_apart(view, edges[i].segment, edges[j].segment)
      far_segments_seem_apart(view, edges[j].segment, edges[i].segment)
    }

    add_overpasses(edit found, edges, view, i, partners)
  }

  found
}

fn add_overpasses(edit found: List<Overpass>, edges: [Edge], view: View, i: Int, partners: [Int])
    fails Ambiguity {
  proved require 0 <= i < edges.size and every j in partners { i < j < edges.size }
  proved require every j in i + 1..edges.size {
    partners.has(j) or are_settled(found, edges, view, i, j)
  }

  proved require are_distinct(partners) and every overpass in found { overpass.lesser() != i }
  proved require are_true(found, edges, view) and have_no_repeat(found)

  claim if fails ambiguity { names_hidden_start(ambiguity, edges, view) }
  claim if succeeds { is_settled(found, edges, view, i) }
  claim are_true(found, edges, view) and have_no_repeat(found)
  claim (old found).is_prefix_of(found)
  claim every at in old found.size..found.size { found[at].lesser() == i }

  for at, j in partners {
    invariant every new in old found.size..found.size {
      found[new].lesser() == i and partners[..at].has(found[new].greater())
    }

    if overpass_between(edges, view, i, j) is some(overpass) { found.push(overpass) }
  }
}

fn overpass_between(edges: [Edge], view: View, i: Int, j: Int) -> Overpass? fails Ambiguity {
  require 0 <= i < j < edges.size

  claim fails == (hides_start(edges, view, i, j) or hides_start(edges, view, j, i))
  claim if fails ambiguity { names_hidden_start(ambiguity, edges, view) }
  claim if succeeds and result is none { not view.crosses(edges[i].segment, edges[j].segment) }
  claim if succeeds and result is some(overpass) {
    overpass.joins(i, j) and overpass.is_true(edges, view)
  }

  refuse_hidden_start(edges, i, j, view)
  refuse_hidden_start(edges, j, i, view)
  (first, second) = (edges[i].segment, edges[j].segment)
  if not view.shows_crossing(first, second) { return none }

  proof crossing_is_mutual(view, first, second)
  proof if are_apart(edges) {
    joints = Joints { first_leads: edges[i].next == j, second_leads: edges[j].next == i }
    one_passes_over(view, first, second, joints)
    hands_are_opposite(view, first, second)
    sign_is_mutual(view, first, second)
  }

  (over, under) = if view.is_over(first, second) { (i, j) } else { (j, i) }
  Overpass { over, under, sign: twist(first, second) }
}

// Every vertex starts some edge, so this also catches edges that seem to overlap, and an edge
// that's seen end on, whose start lines up with the next edge.
fn refuse_hidden_start(edges: [Edge], edge: Int, other: Int, view: View) fails Ambiguity {
  require 0 <= edge < edges.size, 0 <= other < edges.size, edge != other

  claim fails == hides_start(edges, view, edge, other)
  claim if fails ambiguity { names_hidden_start(ambiguity, edges, view) }

  if edges[other].next != edge and view.lines_up(edges[edge].segment.from, edges[other].segment) {
    fail :hidden_vertex(edges[edge].id, edges[other].id)
  }
}

pub spec fn hides_start(edges: [Edge], view: View, edge: Int, other: Int) -> Bool {
  require 0 <= edge < edges.size, 0 <= other < edges.size

  edges[other].next != edge and view.hides(edges[other].segment, edges[edge].segment.from)
}

pub spec fn names_hidden_start(ambiguity: Ambiguity, edges: [Edge], view: View) -> Bool {
  opaque
  :hidden_vertex(a, b) = ambiguity else return false
  any i in 0..edges.size {
    any j in 0..edges.size {
      i != j and edges[i].id == a and edges[j].id == b and hides_start(edges, view, i, j)
    }
  }
}

// Whether an edge has been compared with all the later ones.
pub spec fn is_settled(found: [Overpass], edges: [Edge], view: View, i: Int) -> Bool {
  i >= 0 and every j in i + 1..edges.size { are_settled(found, edges, view, i, j) }
}

pub spec fn are_settled(found: [Overpass], edges: [Edge], view: View, i: Int, j: Int) -> Bool {
  require 0 <= i < edges.size, 0 <= j < edges.size

  not hides_start(edges, view, i, j)
    and not hides_start(edges, view, j, i)
    and (not view.crosses(edges[i].segment, edges[j].segment)
      or any overpass in found { overpass.joins(i, j) })
}

pub spec fn are_true(found: [Overpass], edges: [Edge], view: View) -> Bool {
  every overpass in found { overpass.is_true(edges, view) }
}

pub spec fn Overpass.is_true(self, edges: [Edge], view: View) -> Bool {
  if not (0 <= @over < edges.size and 0 <= @under < edges.size and -1 <= @sign <= 1) {
    return false
  }

  (over, under) = (edges[@over].segment, edges[@under].segment)
  if @over == @under or not view.crosses(over, under) or not view.crosses(under, over) {
    return false
  }

  not are_apart(edges)
    or (view.passes_over(over, under)
      and @sign == view.hand(over, under)
      and @sign == crossing_sign(view, over, under))
}

pub spec fn have_no_repeat(found: [Overpass]) -> Bool {
  every j in 0..found.size {
    every i in 0..j { not found[i].joins(found[j].lesser(), found[j].greater()) }
  }
}

pub spec fn Overpass.joins(self, lesser: Int, greater: Int) -> Bool {
  @lesser() == lesser and @greater() == greater
}

spec fn Overpass.lesser(self) -> Int { min(@over, @under) }

spec fn Overpass.greater(self) -> Int { max(@over, @under) }

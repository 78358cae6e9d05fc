// A link's crossing diagram, and what can be read from it.
import big { Integer }
import random
import sha256 { Sha256 }
import ./alexander { polynomial_of }
import ./coloring { count_colorings }
import ./linking { total_is_even }
import ./loops { is_link }
import ./passes { are_well_formed }
import ./picture { are_crossings_of, is_clear, is_gauss_code }
import ./polynomial { Polynomial }
import ./projection { Ambiguity, Crossing, Pass, Projection, project }
import ./space { Point }
import ./totals { crossings_add_up, loops_are_seen_clearly, signed_total }
import ./view { View }

// This view and the later ones keep well away from the axes and diagonals. Along those, a lattice
// hides its own vertices, and every link of a hanging chain crosses every other.
internal const first_view = View(104_940, 245_614, 465_503)

// A picture in which no vertex lines up with another strand, and just two edges meet at a crossing.
pub type Diagram {
  pub readonly view: View,
  // They're in no particular order.
  pub readonly crossings: List<Crossing>,
  // For each loop, the crossings that it goes through, in order from its first vertex. This is the
  // diagram's Gauss code.
  pub readonly passes: List<List<Pass>>,
  // The sum of the signs for each pair of loops that cross, with the lesser index first.
  totals: Map<(Int, Int), Int>,
}
  claim are_well_formed(@passes, @crossings.size)
  claim every _, total in @totals { total % 2 == 0 }
  claim every pair, _ in @totals { 0 <= pair.0 < pair.1 < @passes.size }
  claim every pair: (Int, Int) {
    if pair.0 < pair.1 {
      (@totals.get(pair) else 0) == signed_total(@crossings, pair.0, pair.1)
    }
  }

// Whether its view of the loops is clear, and it lists just that view's crossings and passes.
pub spec fn Diagram.shows(self, loops: [List<Point>]) -> Bool {
  @passes.size == loops.size
    and is_clear(loops, @view)
    and are_crossings_of(@crossings, loops, @view)
    and is_gauss_code(@passes, @crossings, loops, @view)
}

// Two loops' indexes, and their linking number.
pub data Linking { first: Int, second: Int, number: Int }

spec fn Linking.is_before(self, other: Linking) -> Bool {
  @first < other.first or (@first == other.first and @second < other.second)
}

pub fn draw(loops: [List<Point>], view: View) -> Diagram fails Ambiguity {
  proved require is_link(loops)

  claim if succeeds { result.view == view and result.shows(loops) }
  claim if fails ambiguity { ambiguity.is_true_of(loops, view) }

  Projection { crossings, passes } = project(loops, view)
  totals = sign_totals(crossings, loops.size)
  prove every pair, total in totals { total % 2 == 0 } by {
    (a, b) = pair
    crossings_add_up(crossings, loops, view, a, b)
    loops_are_seen_clearly(loops, view, a, b)
    total_is_even(view, loops[a], loops[b])
  }

  Diagram { view, totals, crossings, passes }
}

pub fn draw_from_clear_view(loops: [List<Point>]) -> Diagram {
  proved require is_link(loops)

  claim result.shows(loops)

  draw(loops, first_view) catch _ { search_views(loops, seed_from(loops)) }
}

// If a series of views could be foreseen, a small link could be built to spoil hundreds of them. So
// the series depends on every vertex, by a hash that can't be steered.
fn seed_from(loops: [List<Point>]) -> u64 {
  var hash = Sha256()
  for points in loops {
    for Point { x, y, z } in points {
      for coordinate in [x, y, z] { hash.add(u64.wrap(coordinate).le_bytes()) }
    }
  }

  hash.digest().load_le64(0)
}

// Tries a series of views until one is clear. If no strands touch, the ambiguous directions lie on
// finitely many curves, so a finer grid of directions has a smaller share of them.
fn search_views(loops: [List<Point>], seed: u64) -> Diagram {
  proved require is_link(loops)

  claim result.shows(loops)

  var rng = random.new(seed), grid = 1 << 18
  loop {
    view = View(grid + rng.below(grid), 3 * grid + rng.below(grid), 7 * grid + rng.below(grid))
    return draw(loops, view) catch _ {
      // The grid stops at the finest whose views fit in an Int.
      grid = min(4 * grid, 1 << 60)
      continue
    }
  }
}

// Returns how many times one loop winds round another. Any number but 0 shows that they can't be
// pulled apart, but 0 doesn't show that they can.
pub fn Diagram.linking_number(self, first: Int, second: Int) -> Int {
  require 0 <= first < @passes.size, 0 <= second < @passes.size, first != second

  claim 2 * result == signed_total(@crossings, first, second)
  claim 2 * result == signed_total(@crossings, second, first)

  (@totals.get(pair_of(first, second)) else 0) / 2
}

// Lists every pair of loops whose linking number isn't 0, in order, with the lesser index first.
pub fn Diagram.linking_numbers(self) -> List<Linking> {
  claim every pair in result {
    pair.number != 0 and 2 * pair.number == signed_total(@crossings, pair.first, pair.second)
  }

  claim every second in 0..@passes.size {
    every first in 0..second {
      signed_total(@crossings, first, second) == 0
        or any pair in result { pair.first == first and pair.second == second }
    }
  }

  claim every pair in result { 0 <= pair.first < pair.second < @passes.size }
  claim every j in 0..result.size {
    every i in 0..j { result[i].is_before(result[j]) }
  }

  pairs = @totals.keys().sorted()
  prove every second in 0..@passes.size {
    every first in 0..second {
      signed_total(@crossings, first, second) == 0 or pairs.has((first, second))
    }
  }

  linkings = pairs.map(((first, second)) => Linking {
    first,
    second,
    number: @linking_number(first, second),
  })

  prove every j in 0..linkings.size {
    every i in 0..j { linkings[i].is_before(linkings[j]) }
  }

  linkings.filter(linking => linking.number != 0)
}

// Returns the number of ways to give each arc one of three colors, so that the three at a crossing
// are all alike or all different. It includes those that use one color. It's a power of 3, which
// for 40 separate rings is already too large for an Int.
pub fn Diagram.coloring_count(self) -> Integer { count_colorings(@passes, @crossings.size) }

// Returns the Alexander polynomial of one loop by itself. Crossings with other loops don't count.
pub fn Diagram.alexander_polynomial(self, loop_index: Int) -> Polynomial {
  require 0 <= loop_index < @passes.size

  claim terminates

  polynomial_of(@passes[loop_index], @crossings)
}

// Only the claims use the number of loops.
fn sign_totals(crossings: [Crossing], _loop_count: Size) -> Map<(Int, Int), Int> {
  proved require every crossing in crossings { crossing.is_in_range(_loop_count) }

  claim every pair, _ in result { 0 <= pair.0 < pair.1 < _loop_count }
  claim every pair: (Int, Int) {
    if pair.0 < pair.1 {
      (result.get(pair) else 0) == signed_total(crossings, pair.0, pair.1)
    }
  }

  var totals = Map<(Int, Int), Int>()
  for at, crossing in crossings {
    invariant every pair, total in totals {
      0 <= pair.0 < pair.1 < _loop_count and -at <= total <= at
    }

    (over, under) = (crossing.over.loop_index, crossing.under.loop_index)
    if over != under {
      totals.get_or_insert(pair_of(over, under), 0) += crossing.sign
    }
  }

  totals
}

fn pair_of(a: Int, b: Int) -> (Int, Int) { (min(a, b), max(a, b)) }

// Every link is a closed braid, and a braid's invariants can be read from its word, with no
// geometry. That makes a model which shares nothing with the package.
import big { Integer }
import knots { Diagram, Link, Point, View }
import random

// Swaps the strands in lanes `lane` and `lane + 1`. The sign is the crossing's.
pub data Swap { lane: Int, sign: Int }

pub data Braid { lanes: Int, swaps: List<Swap> }

// In a word, as in the tables of knots, n swaps lanes n - 1 and n, and -n undoes that.
pub fn Braid.new(lanes: Int, word: [Int]) -> Braid {
  Braid { lanes, swaps: word.map(n => Swap { lane: n.abs() - 1, sign: n.sign() }) }
}

pub fn random_braid(edit rng: random.Rng) -> Braid {
  lanes = 2 + rng.below(4)
  Braid(
    lanes,
    List.filled_by(rng.below(16), _ => (1 + rng.below(lanes - 1)) * (2 * rng.below(2) - 1)),
  )
}

// It has about `length` swaps. Its loop may not be knotted.
pub fn random_one_loop_braid(edit rng: random.Rng, lanes: Int, length: Int) -> Braid {
  loop {
    size = length + rng.below(lanes)
    braid =
      Braid(lanes, List.filled_by(size, _ => (1 + rng.below(lanes - 1)) * (2 * rng.below(2) - 1)))
    if braid.cycles().size == 1 { return braid }
  }
}

// The strands run along y, with a lane at each even x, and come back in nested arches on the right.
pub fn Braid.loops(self) -> List<List<Point>> {
  @cycles().map(cycle => cycle.flat_map(lane => @strand(lane)))
}

fn Braid.strand(self, start: Int) -> List<Point> {
  var lane = start, points: List<Point> = [Point(2 * start, 0, 0)]
  for row, swap in @swaps {
    next = swap.lane_after(lane)
    points.push(Point(lane + next, 2 * row + 1, (next - lane) * swap.sign))
    points.push(Point(2 * next, 2 * row + 2, 0))
    lane = next
  }

  margin = @lanes - lane
  (left, right, top) = (2 * lane, 2 * @lanes + margin, 2 * @swaps.size + margin)
  for (x, y) in [(left, top), (right, top), (right, -margin), (left, -margin)] {
    points.push(Point(x, y, 0))
  }

  points
}

fn Swap.lane_after(self, lane: Int) -> Int {
  if lane == @lane { lane + 1 } else if lane == @lane + 1 { lane - 1 } else { lane }
}

// For each loop, the lanes in which its strands start.
fn Braid.cycles(self) -> List<List<Int>> {
  var cycles = List<List<Int>>(), seen = Set<Int>()
  for start in 0..@lanes {
    var cycle = List<Int>(), lane = start
    while not seen.has(lane) {
      seen.add(lane)
      cycle.push(lane)
      for swap in @swaps { lane = swap.lane_after(lane) }
    }

    if not cycle.is_empty() { cycles.push(cycle) }
  }

  cycles
}

// Adds up only the swaps in which the first loop goes over the second.
pub fn Braid.linking_number(self, first: Int, second: Int) -> Int {
  var owners = List.filled(@lanes, 0), total = 0
  for index, cycle in @cycles() {
    for lane in cycle { owners[lane] = index }
  }

  for Swap { lane, sign } in @swaps {
    (over, under) = if sign > 0 { (lane, lane + 1) } else { (lane + 1, lane) }
    if owners[over] == first and owners[under] == second { total += sign }
    owners.swap(lane, lane + 1)
  }

  total
}

// Tries every way to color the lanes, and counts those that come out as they went in.
pub fn Braid.coloring_count(self) -> Int {
  var count = 0
  for digits in 0..3.pow(@lanes) {
    start = List.filled_by(@lanes, lane => digits / 3.pow(lane) % 3)
    var colors = copy start
    for Swap { lane, sign } in @swaps {
      (over, under) = if sign > 0 { (lane, lane + 1) } else { (lane + 1, lane) }
      if colors[under] != colors[over] { colors[under] = 3 - colors[under] - colors[over] }
      colors.swap(lane, lane + 1)
    }

    count += Int(colors == start)
  }

  count
}

// Returns the Alexander polynomial of a braid that closes into one loop, from its Burau matrix. It
// works with a value of t so large that the coefficients are the digits of a determinant.
pub fn Braid.coefficients(self) -> List<Integer> {
  (zero, one) = (Integer.from_int(0), Integer.from_int(1))
  t = one.shl(@swaps.size + 8)

  // Every swap is multiplied by t, which keeps the matrix whole.
  var rows =
    List.filled_by(@lanes, row => List.filled_by(@lanes, at => Integer.from_int(Int(at == row))))
  for Swap { lane, sign } in @swaps {
    (over, under, kept) = if sign > 0 { (lane, lane + 1, t.mul(t)) } else { (lane + 1, lane, one) }
    mixed =
      List.filled_by(@lanes, at => rows[under][at].mul(kept).add(rows[over][at].mul(t.sub(kept))))
    rows = rows.map(row => row.map(n => n.mul(t)))
    rows[under] = mixed
    rows.swap(lane, lane + 1)
  }

  for at in 0..@lanes { rows[at][at] = rows[at][at].sub(t.pow(@swaps.size)) }
  var rest = expansion(rows[1..].map(row => copy row[1..])), digits = List<Integer>(), sum = zero
  while not rest.is_zero() {
    higher = rest.add(t.shr(1)).shr(@swaps.size + 8)
    digit = rest.sub(higher.mul(t))
    if not (digit.is_zero() and digits.is_empty()) { digits.push(digit) }
    (rest, sum) = (higher, sum.add(digit))
  }

  digits.map(digit => digit.mul(sum))
}

// Finds a determinant by expanding along the first row.
fn expansion(rows: [List<Integer>]) -> Integer {
  first = rows.first() else return Integer.from_int(1)
  var total = Integer.from_int(0)
  for at, n in reverse first {
    total = n.mul(expansion(rows[1..].map(row => row[..at] + row[at + 1..]))).sub(total)
  }

  total
}

// Shears, stretches and moves the loops, which changes no invariant. The sizes range from a few
// units, where many vertices line up, to most of an Int.
pub fn distorted(loops: [List<Point>], edit rng: random.Rng) -> List<List<Point>> {
  var sheared = copy loops
  for _ in 0..rng.below(4) {
    slope = rng.below(3) - 1
    sheared = sheared.map(points => points.map(p => Point(p.y, p.z, p.x + slope * p.y)))
  }

  scale = [1, 1, 1_000_003, (1 << 39) + 1, (1 << 54) - 1][rng.below(5)]
  shift = rng.below(2) << 62
  sheared.map(
    points => points.map(p => Point(p.x * scale + shift, p.y * scale - shift, p.z * scale))
  )
}

// Returns the diagram that the package picks, and any that it gives for some coarse views. Most of
// those are ambiguous, so one that's wrongly accepted is likely to give wrong numbers.
pub fn several_diagrams(link: Link, edit rng: random.Rng) -> List<Diagram> {
  var diagrams: List<Diagram> = [link.diagram()]
  for reach in [1, 2, 3, 5, 8, 13, 40] {
    view = View(rng.between(-reach, reach), rng.between(-reach, reach), rng.between(-reach, reach))
    diagrams.push(link.diagram_from(view) catch _ { continue })
  }

  diagrams
}

// The shapes and the calls whose work test/growth.sh counts.
import knots { Link, Point }
import random
import ../bench/links { chain, curtain, noose, polymer, rope, winding, zigzag }

const shape_count = 23

fn shape(number: Int, size: Size) -> List<List<Point>> {
  match number {
    0 => [rope(size)]
    1 => chain(size / 4)
    2 => curtain(size / 3)
    3 => [polymer(size, 1_000_000)]
    4 => [noose(size)]
    5 => shuffled(chain(size / 4))
    6 => [zigzag(size / 2)]
    else => [winding(size, number - 2)]
  }
}

// The order of these loops gives no hint of which are near each other.
fn shuffled(take loops: List<List<Point>>) -> List<List<Point>> {
  var rng = random.new(0)
  rng.shuffle(edit loops)
  loops
}

fn simplifying_keeps_invariants(loops: [List<Point>]) -> Bool {
  link = Link(loops)
  (before, after) = (link.diagram(), link.simplified().diagram())
  after.coloring_count() == before.coloring_count()
    and after.linking_numbers() == before.linking_numbers()
}

test "simplifying keeps the invariants of each shape" {
  expect simplifying_keeps_invariants(shape(each(0..shape_count), 200))
}

fn target_keeps_linking(loops: [List<Point>]) -> Bool {
  link = Link(loops)
  link.simplified_to(3).diagram().linking_numbers() == link.diagram().linking_numbers()
}

test "the lowest target keeps the linking numbers of each shape" {
  expect target_keeps_linking(shape(each(0..shape_count), 200))
}

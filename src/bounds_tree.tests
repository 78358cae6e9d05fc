import random

fn random_box(edit rng: random.Rng) -> Bounds {
  low = Point(rng.below(30), rng.below(30), rng.below(30))
  Bounds { low, high: Point(low.x + rng.below(9), low.y + rng.below(9), low.z + rng.below(9)) }
}

test "it finds the pairs that comparing them all does, as boxes are moved and removed" {
  size = each(0, 1, 8, 9, 16, 17, 100, 300)
  var rng = random.new(size)
  boxes = List.filled_by(size, _ => random_box(edit rng))
  var tree = BoundsTree(boxes), model = boxes.map(bounds => some(bounds))
  for _ in 0..4 {
    var found = List<(Int, Int)>(), expected = List<(Int, Int)>()
    for i in tree.items() {
      for j in tree.partners(i) { found.push((i, j)) }
    }

    for i in 0..size {
      for j in i + 1..size {
        if model[i] is some(a) and model[j] is some(b) and a.overlaps(b) { expected.push((i, j)) }
      }
    }

    expect found.sorted() == expected

    for _ in 0..size / 2 {
      item = rng.below(size)
      model[item] = if rng.chance(0.5) { random_box(edit rng) } else { none }
      tree.set(item, model[item])
    }
  }
}

test "find goes through just the items that overlap" {
  tree = BoundsTree(List.filled_by(50, x => Bounds.around(Point(x, 0, 0), Point(x, 1, 1))))
  wanted = Bounds.around(Point(20, 0, 0), Point(29, 0, 0))
  var items = List<Int>(), from = 0
  while tree.find(wanted, from) is some(found) {
    items.push(found.item)
    from = found.rank + 1
  }

  expect items.sorted() == List.filled_by(10, at => 20 + at)
}

test "near boxes are grouped into the same leaf" {
  boxes =
    List.filled_by(16, at => Bounds.around(Point(at % 2 * 99, 0, 0), Point(at % 2 * 99, 1, 1)))
  expect BoundsTree(boxes).items()[..leaf_size].all(item => item % 2 == 0)
}

test "an order that loses an item is noticed" {
  expect has_each_position_once([2, 0, 1])
  expect not has_each_position_once([2, 0, each(-1, 0, 3)])
}

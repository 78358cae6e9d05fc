import knots { Link }
import ../tests/shapes { sliver, square }

test "the search goes on past any number of ambiguous views" {
  var loops: List<List<Point>> = [square()], spoiled = List<View>()
  for round in 1..=30 {
    view = search_views(Link(loops).loops, 0).view
    expect not spoiled.has(view)
    spoiled.push(view)
    loops.push(sliver(-10 * round, view))
  }
}

test "the series of views depends on each coordinate" {
  var loops: List<List<Point>> = [square(), square()]
  seed = seed_from(loops)
  edit point = loops[each(0..2)][each(0..4)]
  point = each(Point { ..point, x: 9 }, Point { ..point, y: 9 }, Point { ..point, z: 9 })
  expect seed_from(loops) != seed
}

import ./space { Point }

fn wedge(width: Int, height: Int) -> Triangle {
  Triangle { a: Point(0, 0, 0), b: Point(width, 0, 0), c: Point(0, 0, height) }
}

fn Ranking.take_all(edit self) -> List<Int> {
  var corners = List<Int>()
  while @take_smallest() is some(corner) { corners.push(corner) }
  corners
}

test "corners come out by area, and then by vertex" {
  var ranking = Ranking(5)
  ranking.add(0, 1, wedge(Int.max_value(), Int.min_value()))
  ranking.add(1, 2, wedge(2, 3))
  ranking.add(2, 3, wedge(Int.max_value(), Int.max_value()))
  ranking.add(3, 4, wedge(100, 0))
  ranking.add(4, 0, wedge(-6, 1))
  expect ranking.take_all() == [3, 4, 1, 2, 0]
}

test "a corner that's added again comes out once, in its latest place" {
  var ranking = Ranking(3)
  for corner in 0..3 { ranking.add(corner, corner, wedge(1, 2 + corner)) }
  ranking.add(0, 0, wedge(1, 9))
  ranking.add(1, 1, wedge(1, 3))
  ranking.add(2, 2, wedge(1, 1))
  expect ranking.take_all() == [2, 1, 0]
}

type Unknown = Int where 0 <= it < 6

test "it agrees with trying every value of every unknown" (drawn: List<[Unknown; 3]>) {
  triples: List<[Int; 3]> = drawn.map(triple => [Int(triple[0]), triple[1], triple[2]])
  var solutions = 0
  for digits in 0..3.pow(6) {
    solutions += Int(triples.all(triple => triple.sum(at => digits / 3.pow(at)) % 3 == 0))
  }

  expect 3.pow(free_unknowns(6, triples)) == solutions
}

test "a triple of one unknown says nothing" {
  expect free_unknowns(1, [[0, 0, 0]]) == 1
  expect free_unknowns(0, []) == 0
}

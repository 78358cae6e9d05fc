import knots { Link }
import ../bench/links { hoop, noose, polymer, rope, snarl }

fn helps(points: List<Point>) -> Bool {
  simplifying_helped(points, Link([points]).simplified().loops[0])
}

test "simplifying helps a slack rope, but not a hoop" {
  expect helps(rope(1_000)) and helps(noose(1_000)) and helps(polymer(3_000, 1_000_000))
  expect not helps(hoop(41, 2))
}

test "an estimate is near a crowded diagram's count, unless it has enough sooner" {
  points = if each(true, false) { hoop(61, 2, 12) } else { snarl(300, 1_000_000) }
  count = F64(Link([points]).diagram().crossings.size)
  expect 0.7 * count < estimated_crossings(points, F64.infinity()) < 1.3 * count
  expect 0.1 * count <= estimated_crossings(points, 0.1 * count) < 0.5 * count
}

# Reviews

## 2027-01-08, at add95c4
I found one bug, in speed, and no wrong answer or unexpected panic.

### Bug: a row of simple knots takes minutes one way round, and seconds the other
**Input.** One loop of 912 vertices, with 130 trefoils tied one after another.

```stet
n = 130
knot = [(8, 8, 9), (2, 2, 2), (9, 0, 3), (8, 8, 6), (1, 3, 4), (9, 5, 4), (9, 8, 9)]
var points = List<Point>()
for j in 0..n {
  for (x, y, z) in knot { points.push(Point(x + 10 * j, y, z)) }
}

points.push(Point(10 * n, 8, 20))
points.push(Point(0, 8, 20))
polynomial = Link([points]).alexander_polynomial(0)
```
**The right answer** is (1 - t + t^2)^130, in a few seconds. The package finds it in 1.6 s after `reversed(0)`, from just as many crossings (713). README.md warns that time depends on how tangled a loop is, but these are the same loop.

**The program** took 235 s. Its coefficients were right.

| n | Seconds as given | Reversed | With x and z swapped |
|-:|-:|-:|-:|
| 50 | 1.6 | 0.05 | 0.04 |
| 100 | 74 | 0.5 | 0.6 |
| 130 | 235 | 1.6 | 1.8 |

`diagram().alexander_polynomial(0)` is slow too: 54 s for n = 100. So is a smooth rope with 100 trefoils and only 300 crossings, which took 65 s, or 0.45 s reversed.

### For the owner to decide
README.md or NOTES.md names the first four, and I count none of them as a bug.
- **A target can be missed by far, and only the result's size shows it.** Two strands of 100,000 vertices in a closed double helix keep 41,264 between them at a target of 200. This is the open question in NOTES.md.
- **A target is slow on a coil round straight strands.** `winding(400_000, 12)`, from bench/links.stet, took 71 s to reach 1,000 vertices, and 0.9 s with no target.
- **`inconclusive` can take minutes.** A loop that follows a random walk and comes back close beside it took 12 s at 200,000 vertices. At 600,000, I stopped it after 200 s.
- **A confined ring's polynomial is far slower than a free walk's.** A ring of 3,000 random steps of about 1, kept within a radius of 6, took 56 s. The polynomial's ticket asked for under ten seconds for "a closed random walk of 3,000 vertices". Was that meant to cover these?
- **Coloring a dense melt is slow.** 1,000 random rings of 100 vertices, with 2.5 million crossings, took 90 s, or 30 s if simplified first. README.md gives 4 s for a single walk with as many crossings.

### What I tried
- About 42,000 random links of one to three loops, against a model in Python that shares no code with the package. It checked the exact vertices that a target leaves, that simplifying leaves no clear corner, linking numbers, coloring counts, polynomials (at a random value modulo a large prime), determinants and verdicts. The invariants were also compared after both kinds of simplifying, and from a second view. All agreed.
- Those links included crowded grids full of ties, nearly flat loops, straight runs, repeats, coordinates near 2^40 and across every Int, views at the ends of Int, and loops sheared along the package's first view. They had about 10,000 knotted loops.
- No loops, an empty loop, one point three times, three points in a line, the view (0, 0, 0), and targets of 2 and the largest Int.
- Times on large torus knots, supercoils, springs, filled lattices, chain mail, rings on a rod, nested circles and flat spirals, some of them also on a slant. A spiral of 2,000 turns and 200,000 vertices took 43 s to simplify, which is the limit on long, close, slanted edges that the owner has accepted.
- Each thing that README.md calls proved, against its claims and their definitions. None says more than its claims do.

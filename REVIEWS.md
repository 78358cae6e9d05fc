# Reviews

## 2027-01-08, at add95c4
I found one bug, in speed, and no wrong answer or unexpected panic.

### Bug: a row of simple knots takes minutes one way round, and seconds the other
**Input.** One loop of 912 vertices, with 130 trefoils tied one after another.

```stet
n = 130
knot = [(8, 8, 9), (2, 2, 2), (9, 0, 3), (8, 8, 6), (1, 3, 4), (9, 5, 4), (9, 8, 9)]
var points = List<Point>()
for j in 0..n {
  for (x, y, z) in knot { points.push(Point(x + 10 * j, y, z)) }
}

points.push(Point(10 * n, 8, 20))
points.push(Point(0, 8, 20))
polynomial = Link([points]).alexander_polynomial(0)
```
**The right answer** is (1 - t + t^2)^130, in a few seconds. The package finds it in 1.6 s after `reversed(0)`, from just as many crossings (713). README.md warns that time depends on how tangled a loop is, but these are the same loop.

**The program** took 235 s. Its coefficients were right.

| n | Seconds as given | Reversed | With x and z swapped |
|-:|-:|-:|-:|
| 50 | 1.6 | 0.05 | 0.04 |
| 100 | 74 | 0.5 | 0.6 |
| 130 | 235 | 1.6 | 1.8 |

`diagram().alexander_polynomial(0)` is slow too: 54 s for n = 100. So is a smooth rope with 100 trefoils and only 300 crossings, which took 65 s, or 0.45 s reversed.

### For the owner to decide
README.md or NOTES.md names the first four, and I count none of them as a bug.
- **A target can be missed by far, and only the result's size shows it.** Two strands of 100,000 vertices in a closed double helix keep 41,264 between them at a target of 200. This is the open question in NOTES.md.
- **A target is slow on a coil round straight strands.** `winding(400_000, 12)`, from bench/links.stet, took 71 s to reach 1,000 vertices, and 0.9 s with no target.
- **`inconclusive` can take minutes.** A loop that follows a random walk and comes back close beside it took 12 s at 200,000 vertices. At 600,000, I stopped it after 200 s.
- **A confined ring's polynomial is far slower than a free walk's.** A ring of 3,000 random steps of about 1, kept within a radius of 6, took 56 s. The polynomial's ticket asked for under ten seconds for "a closed random walk of 3,000 vertices". Was that meant to cover these?
- **Coloring a dense melt is slow.** 1,000 random rings of 100 vertices, with 2.5 million crossings, took 90 s, or 30 s if simplified first. README.md gives 4 s for a single walk with as many crossings.

### What I tried
- About 42,000 random links of one to three loops, against a model in Python that shares no code with the package. It checked the exact vertices that a target leaves, that simplifying leaves no clear corner, linking numbers, coloring counts, polynomials (at a random value modulo a large prime), determinants and verdicts. The invariants were also compared after both kinds of simplifying, and from a second view. All agreed.
- Those links included crowded grids full of ties, nearly flat loops, straight runs, repeats, coordinates near 2^40 and across every Int, views at the ends of Int, and loops sheared along the package's first view. They had about 10,000 knotted loops.
- No loops, an empty loop, one point three times, three points in a line, the view (0, 0, 0), and targets of 2 and the largest Int.
- Times on large torus knots, supercoils, springs, filled lattices, chain mail, rings on a rod, nested circles and flat spirals, some of them also on a slant. A spiral of 2,000 turns and 200,000 vertices took 43 s to simplify, which is the limit on long, close, slanted edges that the owner has accepted.
- Each thing that README.md calls proved, against its claims and their definitions. None says more than its claims do.

## 2027-01-08, a second review, at f00ae0f
I looked where the review above didn't. I found two more bugs in speed, and no wrong answer or panic. The code hasn't changed since that review, so its bug is still open. The times in the two tables were taken with nothing else running.

### Bug: a target takes minutes on a flat zigzag that's not tangled at all
**Input.** One loop of 50,000 vertices, which zigzags along the x axis and comes back beside itself.

```stet
n = 25_000
out = List.filled_by(n, x => Point(x, x % 2, 0))
back = List.filled_by(n, x => Point(x, x % 2 + 1, 0)).reversed()
coarse = Link([out + back]).simplified_to(200)
```
**The right answer** is a loop of 200 vertices, in about a second. README.md gives 6 s for a trefoil that's twenty times the size. Neither of its warnings fits. The edges that are given are all short, and no corner is ever blocked and tried again (I counted, in a scratch copy, for n up to 1,000).

**The program** took 129 s to return its 200 vertices. The time grows with the square of the size.

| Vertices | Seconds with the target | With no target |
|-:|-:|-:|
| 10,000 | 6 | 0.05 |
| 20,000 | 21 | 0.1 |
| 50,000 | 129 | 0.2 |

With `+ 2` in place of `+ 1`, the first row takes 0.05 s. So it does if the loop is scaled up and its vertices are moved a little at random. But the zigzag isn't a lone case. I made loops of 30,000 vertices from two strands that each repeat a short random pattern on a grid, flat or not, and dozens of them took from 4 to over 30 s, against 0.2 s at most with no target.

### Bug: a link takes minutes over a coil's polynomial, and its own diagram takes a second
**Input.** A smooth rope of 24,060 vertices, coiled 401 times into a hoop. It's the torus knot (401, 2).

```stet
fn whole(x: F64) -> Int { (x * 1e6).round().to_int() else panic("too large") }

p = 401
points = List.filled_by(60 * p, at => {
  t = tau * F64(at) / F64(60 * p)
  (radius, angle) = (2.0 + (2.0 * t).cos(), F64(p) * t)
  Point(whole(radius * angle.cos()), whole(radius * angle.sin()), whole((2.0 * t).sin()))
})

polynomial = Link([points]).alexander_polynomial(0)
```
**The right answer** is the 401 coefficients 1,-1,1,…,1, in a few seconds. `link.diagram().alexander_polynomial(0)` finds them in 1.1 s, including the drawing. README.md says that the time depends on how tangled a loop is once it's simplified, but nothing there suggests that the link's call could be 130 times slower than not simplifying at all.

**The program** took 144 s. Its coefficients were right.

| p | Seconds from the link | From its diagram | Crossings as given | After `simplified()` |
|-:|-:|-:|-:|-:|
| 101 | 0.5 | 0.04 | 3,416 | 12,546 |
| 201 | 7 | 0.2 | 13,426 | 49,527 |
| 301 | 40 | 0.3 | 30,000 | 107,017 |
| 401 | 144 | 1.1 | 53,220 | 189,918 |

The torus knot (101, 30), with 6,060 vertices, takes 13 s against 0.4 s. This isn't the first review's bug over again, since there the diagram was slow too.

### For the owner to decide
- **A diagram's polynomial is slow on a twisted ring that isn't knotted.** A ring twisted 40,000 times, like a rubber band, has 480,000 vertices and 80,000 crossings. Its diagram took 82 s to give the polynomial 1, and the link took 1.3 s. README.md gives no times for a diagram's polynomial, so I don't count this as a bug. But with the coil above, it means that neither call is always the quick one.
- **`knotted` can be slow too.** README.md only warns of `inconclusive`. The verdict on the coil above, with p = 1,001 and 60,060 vertices, took 48 s with other jobs running.

### What I tried
All but the two bugs' own runs went through a new program that added the package with `stet add`.
- 1,000 knots whose polynomials are known by formula: pretzel knots (some with the polynomial 1), torus knots, two-bridge knots, sums of up to 25 knots, and cables of cables. Each had its axes swapped or mirrored, its direction and its first vertex picked at random, and about 300 were scaled to the ends of Int. The link, its diagram and a random view after a target all gave the right polynomial, and the verdicts and coloring counts agreed with it.
- 500 closed braids of up to 50 strands and about 1,000 crossings, built to have many colorings. The counts matched those worked out from the word, and neither kind of simplifying changed them or a linking number.
- 500 random walks simplified twice, and to a target in two stages. The vertices were the same as from doing it once.
- Times on a million separate rings, 30,000 rings on a hoop, a million vertices that are nearly all repeats, long straight runs and staircases, twist knots of 5,000 crossings, and the verdicts of six more walks of 100,000 vertices. None took over 12 s. Another trefoil of a million vertices came down to 1,000 within 15 s, at six scales from 10^4 to 3 × 10^18.
- slow/importer.sh, which the gate doesn't run. Its release, its answers and `stet prove deps` all passed.

As the issue asked, I didn't go through what README.md calls proved again.

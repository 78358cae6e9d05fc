# knots
A Stet package that finds out how closed loops in space are tangled. It projects them to a crossing diagram, computes linking numbers and three-coloring counts, tells knots apart by their Alexander polynomials, and removes vertices without passing one strand through another. A coordinate can be any `Int`, and nothing is rounded.

Add it to your project with `stet add DIR local/knots`, where DIR is this folder. Your first release takes up to a minute longer, while it proves that the package's indexes and arithmetic can't fail.

```stet
import local/knots { Link, Point }

fn main() {
  link = Link([
    [Point(0, 0, 0), Point(4, 0, 0), Point(4, 4, 0), Point(0, 4, 0)],
    [Point(2, 1, -1), Point(2, 3, 1), Point(8, 2, 0)],
  ])

  diagram = link.simplified().diagram()
  Console.print("{diagram.linking_number(0, 1)}")  // 1, so they can't be pulled apart
  Console.print("{diagram.coloring_count()}")      // 3
  Console.print("{link.verdict(0)}")               // inconclusive
}
```
demo/main.stet is a longer example, with a knot. Build it with `stet build demo/main.stet -o tmp/demo`, and run `tmp/demo`.

## Which knot is it?
This tallies some rings by their match, with keys such as `3_1`, `4_1` and `3_1#3_1`.

```stet
import local/knots { Link, Point }

fn tally(rings: [List<Point>]) -> Map<Text, Int> {
  var counts = Map<Text, Int>()
  for ring in rings {
    polynomial = Link([ring]).alexander_polynomial(0)
    unmatched = if polynomial.coefficients.size > 1 { "another knot" } else { "inconclusive" }
    counts.increment(polynomial.matching_knot() else unmatched)
  }

  counts
}
```
**A match isn't proof.** Mirror images and larger knots share these polynomials. For example, a knot of eight crossings matches `3_1#3_1`. A circle's polynomial is 1, but so is that of real knots such as Conway's. So 1 has no match, and no loop is ever called unknotted, not even a triangle.

## Keeping the shape
`link.simplified()` goes as far as it can, and what's left looks nothing like the rope. To draw a link, or pass it to a coarser simulation, give a target instead.

```stet
coarse = link.simplified_to(200)  // 200 vertices a loop
```
Repeated vertices are dropped first. Then vertices go one at a time from the loops that are over the target, always the one whose triangle with its two neighbors has the smallest area. Areas are compared exactly, and a tie goes to the lower loop index, and then to the earlier vertex.

**A loop can end with more vertices than the target.** No strand is ever passed through another, so a vertex stays for as long as a strand pierces or touches its triangle, and the next smallest goes instead. A trefoil never gets below six, and a very tangled loop may keep thousands. Check `coarse.loops[i].size` if you need a hard limit.

## Calls
Each loop runs through its vertices in order, and then back to the first. Loops are known by their indexes, from 0. If your coordinates are floats, scale and round them first, finely enough that no strand moves through another.

| Call | What it does |
|-|-|
| `Link(loops)` | Checks the loops. It fails with a `Refusal` that names two edges that touch, or a loop with too few vertices. |
| `link.loops` | The vertices. |
| `link.simplified()` | Removes vertices whose corner triangle nothing pierces, until no more can go. |
| `link.simplified_to(target)` | Removes such vertices, smallest triangle first, until each loop is down to the target or no more can go. The target has to be at least 3. |
| `link.reversed(i)` | Makes one loop run the other way. |
| `link.alexander_polynomial(i)` | The `Polynomial` of that loop by itself, whatever other loops are there. There's no need to simplify first. |
| `link.verdict(i)` | Gives `:knotted` if that loop's polynomial isn't 1, and otherwise `:inconclusive`. For a large knot, it's far faster than the polynomial. |
| `link.diagram()` | Finds a view with no ambiguous crossings, and returns its diagram. |
| `link.diagram_from(View(x, y, z))` | Uses your own direction toward the viewer, or fails with an `Ambiguity`. |
| `diagram.view` | The direction that was used. |
| `diagram.crossings` | For each crossing, the edge that's `over`, the edge that's `under` and the `sign`. |
| `diagram.passes` | For each loop, the crossings that it goes over and under, in order (the Gauss code). |
| `diagram.linking_number(i, j)` | Half the total of the signed crossings between two loops. A 0 doesn't show that they can be pulled apart. |
| `diagram.linking_numbers()` | Every pair whose linking number isn't 0. |
| `diagram.coloring_count()` | The whole diagram's three-colorings, including those of one color, as a `big.Integer`. |
| `diagram.alexander_polynomial(i)` | The same polynomial as the link's, from any view. |
| `polynomial.coefficients` | Exact `big.Integer`s, lowest power first. They add up to 1, and neither end is 0. Polynomials can be compared with `==`, and print as in `1,-1,1`. |
| `polynomial.determinant()` | The absolute value at -1, as a `big.Integer`. |
| `polynomial.matching_knot()` | The name of the knot of three to seven crossings that has this polynomial, or none. The names are `3_1`, `4_1`, `5_1`, `5_2`, `6_1` to `6_3`, `7_1` to `7_7`, `3_1#3_1` and `3_1#4_1`. |

## Speed
These are seconds on one core, from bench/main.stet, which peaks at about 800 MB. The diagrams are of the loops as given. Simplifying first usually makes one far smaller.

| Link | Vertices | Crossings | Check | Simplify | Diagram | Colorings |
|-|-:|-:|-:|-:|-:|-:|
| A rope in a trefoil | 1,000,000 | 3 | 0.8 | 1.5 | 0.7 | 0 |
| A noose | 1,000,000 | 620,000 | 0.7 | 1.7 | 1.8 | 0.3 |
| A chain of 100,000 rings | 400,000 | 200,000 | 0.2 | 0.5 | 0.4 | 0.04 |
| A closed random walk | 1,000,000 | 2,600,000 | 1.3 | 3.5 | 5 | 4 |
| Random points in a cube | 1,000 | 120,000 | 0.02 | 0.01 | 0.2 | 2.5 |
| Long folds, along an axis | 10,000 | 0 | 0.01 | 0.02 | 0.01 | 0 |
| The same folds, on a slant | 10,000 | 0 | 2.7 | 12 | 1.2 | 0 |

Edges are compared whenever the boxes around them overlap. So if many long edges lie close together on a slant, as in the last row, time grows with the square of their number.

These are `link.simplified_to(1_000)`, from bench/targets.stet with the argument `all`.

| Link | Vertices | Vertices left | Seconds |
|-|-:|-:|-:|
| A rope in a trefoil | 1,000,000 | 1,000 | 6 |
| The same, with coordinates of about 10^18 | 1,000,000 | 1,000 | 14 |
| A noose | 1,000,000 | 1,000 | 1.8 |
| A closed random walk | 1,000,000 | 42,680 | 8 |
| A coil round three straight strands | 100,000 | 1,000 | 4 |

Whenever an edge moves, every corner that it was in the way of is tried again. So if one edge runs through thousands of turns, as in the last row, time can grow with the square of their number. That coil takes about a minute at 400,000 vertices.

Two strands that repeat a short pattern on a grid, with 50,000 vertices in all, nearly always come down to 200 in under a second (bench/strands.stet). The exception, about one pair in a thousand, is where one winds round the other, and so becomes such a coil once the other is straight. The last table has an example.

These are from bench/polynomials.stet, with the argument `all`. They're calls on a link, so they include simplifying.

| Link | Vertices | Call | Answer | Seconds |
|-|-:|-|-|-:|
| A rope in a trefoil | 1,000,000 | Polynomial | 3 coefficients | 1.6 |
| A closed random walk | 3,000 | Polynomial | 55 coefficients | 0.01 |
| A closed random walk | 10,000 | Polynomial | 89 coefficients | 0.02 |
| A closed random walk | 30,000 | Polynomial | 329 coefficients | 0.3 |
| A closed random walk | 100,000 | Verdict | Knotted | 0.3 |
| 1,000 closed random walks | 300 each | Verdicts | 630 knotted | 0.4 |
| Random points in a cube | 1,000 | Verdict | Knotted | 1.8 |

These are polynomials from bench/rows.stet, hoops.stet and bands.stet. A diagram's time includes drawing it. A link works from the simplified loop or the given one, whichever looks like less work.

| Loop | Vertices | Coefficients | From the link | From its diagram |
|-|-:|-:|-:|-:|
| A row of 130 trefoils, any way round | 912 | 261 | 0.01 | 0.01 |
| A rope coiled into a hoop, the torus knot (401, 2) | 24,060 | 401 | 0.5 | 0.4 |
| The hoop (101, 30) | 6,060 | 2,901 | 0.1 | 0.1 |
| A rubber band with 40,000 twists | 480,000 | 1 | 0.8 | 1.5 |

No size is refused, but a polynomial's time climbs steeply with how tangled the loop is once it's simplified, and varies tenfold among walks of one size. A verdict first works out one value of the polynomial modulo a prime, which nearly always settles a knot. If it doesn't, the verdict needs the whole polynomial, so `inconclusive` can be slow for a tangle that simplifying can't undo.

**A crowded loop is far slower than a free one,** as the first two rows below show. A confined ring's verdict is still quick. The other rows are slow loops of the kinds above. They're all from bench/limits.stet.

| Link | Call | Seconds | Its verdict |
|-|-|-:|-:|
| A ring of 3,000 random unit steps, kept within a radius of 6 | Polynomial, of 483 coefficients | 220 | 0.05 |
| 1,000 random rings of 100 vertices, packed closely enough for 2,500,000 crossings | Colorings | 85 | |
| A row of 130 copies of a much larger knot, one way round | Polynomial, of 1,041 coefficients | 19 | 0.07 |
| The hoop (401, 2) with ragged turns of a few edges each, as `simplified()` leaves it | Polynomial | 18 | 2.4 |
| The hoop (1001, 2), standing upright | Polynomial | 10 | 4.5 |
| A band with 40,000 twists, so tight that it has 1,100,000 crossings | Its diagram's polynomial | 5 | |
| Two strands on a grid, one winding round the other, with 50,000 vertices | `simplified_to(200)` | 31 | |

Rings that are packed more closely take longer still. Most rows of large knots take under a second, and the hoop (1001, 2) takes about 2 seconds if it lies flat. A band's diagram takes 5 to 10 seconds for each million crossings, while its link stays quick.

Coordinates that differ by more than about 2^40 need big integers, which are several times slower.

## What's proved and what's tested
Refusals, diagrams and linking numbers are proved right, and simplifying is proved never to pass one strand through another. **That a coloring count, a polynomial or a verdict is right is only tested**, though some steps toward each are proved. A determinant and a match are only as right as their polynomial.

The left column holds for all loops and coordinates.

| Proved | Where the proof stops |
|-|-|
| `Link(loops)` accepts loops exactly if each has at least three different vertices and no two strands touch. A refusal names a real fault. No `Link` has a touch, even after it's reversed or simplified. | "Touch" means sharing a rational point, which edges with integer ends do if they share any. |
| Simplifying, with a target or without, cuts corners one at a time, and only when no strand meets the corner's triangle. So it never passes one strand through another. | Such cuts keep linking numbers, coloring counts and polynomials by a theorem of knot theory, which is only tested here. It's also only tested that simplifying goes on until it reaches the target or no more corners can go. |
| With a target, each loop keeps its index, and its vertices are the caller's, unmoved, in order and without repeats. A loop that's within the target loses only its repeats, and no other is cut to fewer than the target. The arithmetic on areas is exact. | The order of the cuts is only tested: smallest triangle first, and how ties are settled. |
| No diagram has a vertex that lines up with another edge, or three edges that cross at one point. `diagram_from` refuses just the views that do, and names a real ambiguity. | |
| `crossings` has every pair of edges that cross, once, and no others. Each has the nearer edge over, and the right sign. `passes` has just the crossings that each loop goes through, in order. | |
| A linking number is exactly half the total of the signed crossings, and is the same from every view. Reversing a loop flips its linking numbers, and changes no others. `linking_numbers()` has every pair whose number isn't 0, once and in order, and no other. | |
| Colorings are counted by solving equations, and the solver counts their solutions exactly. | Making the equations from a diagram, and returning the solver's count, are only tested. So is getting the same count from every view. |
| A link's polynomials and verdicts come from a true diagram of the loop that you asked about, by itself, either simplified or as you gave it. No polynomial has a zero at either end. | Working out the coefficients from a diagram is only tested. That includes that they add up to 1, and don't change with the view, reversing, mirroring or a diagram's other loops. |
| A verdict is never `inconclusive` unless the whole polynomial was worked out, and came to 1. | A loop should only be called `knotted` if it is. That rests on tests that its polynomial isn't 1, and on a theorem of knot theory. |
| A determinant is the polynomial's absolute value at -1. | It's only tested that 3 divides it exactly if the loop by itself has more than three colorings. |
| A polynomial has a match exactly if the package's table has a knot with its coefficients, and the match is that knot's name. The polynomial 1 has none. | The table itself is only tested. |
| With valid arguments, no call panics or overflows. | A call panics if you give it a loop index that's out of range or a target below 3, or ask for a loop's linking number with itself. Stet's own libraries are trusted, and memory can run out. |
| Checking, simplifying and `diagram_from` always finish, and so do a diagram's polynomial and the solver for colorings. | Nothing is proved about how long they take. A link's `diagram`, `alexander_polynomial` and `verdict` search for a clear view, and that search isn't proved to end, as `stet add` warns. Nearly every view is clear, and those after the first come from a hash of the loops, so that a link can't be built to spoil them. The search is tested on links that try, and on 29 spoiled views in a row. |

The claims are in knots.stet, proved.stet, src/diagram.stet, src/exact.stet, src/mod3.stet, src/alexander.stet and src/polynomial.stet. The terms that they use are defined in src/loops.stet, src/cutting.stet and src/picture.stet.

The tests compare the package with models that share no code with it.
- Refusals, ambiguous views, Gauss codes and the corners that simplifying leaves are tested against a model that compares every pair of edges, on tangles crowded into small grids.
- The vertices that a target leaves are tested against a model that measures every corner afresh before each removal, on such tangles and on strands that repeat on a grid. The same tangles are tried at scales up to 2^60.
- Linking numbers, coloring counts, polynomials and verdicts are tested against those of closed braids, which are worked out from the braid's word, and against well-known knots. The numbers, counts and polynomials are tested from many views, and linking numbers also against Gauss's integral. Each of the 16 matches is tested on a braid of that knot.
- That simplifying keeps all three invariants is tested on random braids, crowded tangles and large random knots. With a target, it's tested on the first two.

test/growth.sh checks that work grows about in step with size, on ropes, chains and coils of up to 4,000 vertices. test/sizes.sh runs the third table's jobs, but for the walk of 30,000, under a time limit, and test/target.sh runs the first of the second table's. test/rows.sh, hoops.sh, bands.sh and strands.sh give ten seconds to each of many random loops of those kinds, and check their answers. `stet test --scripts` runs them all.

slow/importer.sh checks that a new program can add the package and be released. It takes over a minute, so `stet test` doesn't run it.

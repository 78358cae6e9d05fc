# knots
This Stet package finds out how closed loops in space are tangled. Simulated ropes, chains and long molecules can be linked or knotted in ways that no distance check reveals. Given their vertices, the package can show that two loops can't be pulled apart or that one is knotted, and suggest which knot it is. It can also remove vertices without passing one strand through another. A coordinate can be any `Int`, and nothing is rounded.

## Getting started
Add the package to your project with `stet add DIR local/knots`, where DIR is this folder. Your first release takes up to a minute longer, while it proves that the package's indexes and arithmetic can't fail.

A `Link` is a list of loops, which are known by their indexes, from 0. Each loop runs through its vertices in order, and then back to the first. Loops that touch themselves or each other are refused. If your coordinates are floats, scale and round them first, finely enough that no strand moves through another.

This program looks at two rings that are hooked together, and then at a knot.

```stet
import local/knots { Link, Point }

fn main() {
  rings = Link([
    [Point(0, 0, 0), Point(4, 0, 0), Point(4, 4, 0), Point(0, 4, 0)],
    [Point(2, 1, -1), Point(2, 3, 1), Point(8, 2, 0)],
  ])

  Console.print("linking number: {rings.simplified().diagram().linking_number(0, 1)}")

  corners = [(9, 8, 8), (2, 2, 2), (3, 0, 9), (6, 8, 8), (4, 3, 1), (4, 5, 9)]
  rope = Link([corners.map(((x, y, z)) => Point(x, y, z))])
  polynomial = rope.alexander_polynomial(0)
  Console.print("colorings: {rope.diagram().coloring_count()}")
  Console.print("polynomial: {polynomial}")
  Console.print("verdict: {rope.verdict(0)}")
  Console.print("match: {polynomial.matching_knot() else "none"}")
}
```
It prints this.

```text
linking number: 1
colorings: 9
polynomial: 1,-1,1
verdict: knotted
match: 3_1
```
- A **diagram** is a flat picture of the loops, which records the strand that's on top at each crossing.
- A **linking number** counts how many times one loop winds round another. Any number but 0 shows that they can't be pulled apart.
- A **coloring** gives each unbroken arc of the diagram one of three colors, so that the three at every crossing are all alike or all different. A single loop with more than three colorings is knotted.
- The **Alexander polynomial** tells knots apart. This one is 1 - t + t², which matches the trefoil, known in tables of knots as `3_1`.
- The **verdict** is `knotted` if the polynomial isn't 1, and otherwise `inconclusive`.

demo/main.stet is a longer example. Build it with `stet build demo/main.stet -o tmp/demo`, and run `tmp/demo`.

## Which knot is it?
This tallies some rings by their match, with keys such as `3_1`, `4_1` and `3_1#3_1`.

```stet
import local/knots { Link, Point }

fn tally(rings: [List<Point>]) -> Map<Text, Int> {
  var counts = Map<Text, Int>()
  for ring in rings {
    polynomial = Link([ring]).alexander_polynomial(0)
    unmatched = if polynomial.coefficients.size > 1 { "another knot" } else { "inconclusive" }
    counts.increment(polynomial.matching_knot() else unmatched)
  }

  counts
}
```
**A match isn't proof.** Mirror images and larger knots share these polynomials. For example, a knot of eight crossings matches `3_1#3_1`. A circle's polynomial is 1, but so is that of real knots such as Conway's. So 1 has no match, and no loop is ever called unknotted, not even a triangle.

## Keeping the shape
`link.simplified()` goes as far as it can, and what's left looks nothing like the rope. To draw a link, or pass it to a coarser simulation, give a target instead.

```stet
coarse = link.simplified_to(200)  // 200 vertices a loop
```
Repeated vertices are dropped first. Then vertices go one at a time from the loops that are over the target, always the one whose triangle with its two neighbors has the smallest area. Areas are compared exactly, and a tie goes to the lower loop index, and then to the earlier vertex.

**A loop can end with more vertices than the target.** No strand is ever passed through another, so a vertex stays for as long as a strand pierces or touches its triangle, and the next smallest goes instead. A trefoil never gets below six, and a very tangled loop may keep thousands. Check `coarse.loops[i].size` if you need a hard limit.

## Calls
| Call | What it does |
|-|-|
| `Link(loops)` | Checks the loops. It fails with a `Refusal` that names two edges that touch, or a loop with too few vertices. |
| `link.loops` | The vertices. |
| `link.simplified()` | Removes vertices whose corner triangle nothing pierces, until no more can go. |
| `link.simplified_to(target)` | Removes such vertices, smallest triangle first, until each loop is down to the target or no more can go. The target has to be at least 3. |
| `link.reversed(i)` | Makes one loop run the other way. |
| `link.alexander_polynomial(i)` | The `Polynomial` of that loop by itself, whatever other loops are there. There's no need to simplify first. |
| `link.verdict(i)` | Gives `:knotted` if that loop's polynomial isn't 1, and otherwise `:inconclusive`. For a large knot, it's far faster than the polynomial. |
| `link.diagram()` | Finds a view with no ambiguous crossings, and returns its diagram. |
| `link.diagram_from(View(x, y, z))` | Uses your own direction toward the viewer, or fails with an `Ambiguity`. |
| `diagram.view` | The direction that was used. |
| `diagram.crossings` | For each crossing, the edge that's `over`, the edge that's `under` and the `sign`. |
| `diagram.passes` | For each loop, the crossings that it goes over and under, in order (the Gauss code). |
| `diagram.linking_number(i, j)` | Half the total of the signed crossings between two loops. A 0 doesn't show that they can be pulled apart. |
| `diagram.linking_numbers()` | Every pair whose linking number isn't 0. |
| `diagram.coloring_count()` | The whole diagram's three-colorings, including those of one color, as a `big.Integer`. |
| `diagram.alexander_polynomial(i)` | The same polynomial as the link's, from any view. |
| `polynomial.coefficients` | Exact `big.Integer`s, lowest power first. They add up to 1, and neither end is 0. Polynomials can be compared with `==`, and print as in `1,-1,1`. |
| `polynomial.determinant()` | The absolute value at -1, as a `big.Integer`. |
| `polynomial.matching_knot()` | The name of the knot of three to seven crossings that has this polynomial, or none. The names are `3_1`, `4_1`, `5_1`, `5_2`, `6_1` to `6_3`, `7_1` to `7_7`, `3_1#3_1` and `3_1#4_1`. |

Two of these calls simplify for you. `link.alexander_polynomial(i)` and `link.verdict(i)` always simplify that loop by itself, and then work from the simplified loop or the given one, whichever looks like less work. `link.diagram()` and `link.diagram_from(view)` draw the loops as they are, and a diagram's calls never simplify. So call `simplified()` first if you only want linking numbers or colorings, since that usually makes the diagram far smaller.

## Speed
Most jobs take a few seconds or less. These times were measured on one core, and a slower machine took up to about twice as long.
- Checking, simplifying or drawing a smooth rope of a million vertices takes one or two seconds, and so does its polynomial. Bringing it down to a target of 1,000 takes 6.
- A closed random walk of a million vertices has 2,600,000 crossings, and needs about 800 MB. Checking, simplifying, drawing and counting its colorings take from 1 to 5 seconds each, and a target takes 8.
- The polynomial of a walk of 30,000 vertices takes 0.3 seconds, as does the verdict on one of 100,000.
- The polynomial of 130 trefoils in a row takes 0.01 seconds. That of a rope coiled 401 times into a hoop, or a rubber band with 40,000 twists, takes under two.

### Slow cases
No size is refused, but some shapes take far longer.

| Link | Call | Seconds |
|-|-|-:|
| A ring of 3,000 random unit steps, kept within a radius of 6 | Polynomial | 220 (verdict 0.05) |
| 1,000 random rings of 100 vertices, packed closely enough for 2,500,000 crossings | Colorings | 85 |
| A loop through 1,000 random points in a cube, with 120,000 crossings | Colorings | 2.5 (verdict 1.8) |
| A row of 130 copies of a large knot, one way round | Polynomial | 19 (verdict 0.07) |
| A hoop of 401 ragged turns of a few edges each, as `simplified()` leaves it | Polynomial | 18 (verdict 2.4) |
| A hoop of 1,001 turns, standing upright | Polynomial | 10 (verdict 4.5) |
| A band with 40,000 twists, so tight that it has 1,100,000 crossings | Its diagram's polynomial | 5 |
| A walk that comes back close beside itself, with 600,000 vertices | Verdict, which is `inconclusive` | 13 |
| Long folds on a slant, with 10,000 vertices | `simplified()` | 12 (checking 2.7, drawing 1.2) |
| A coil round three straight strands, with 400,000 vertices | `simplified_to(1_000)` | 60 (4 at 100,000 vertices) |
| Two strands on a grid, one winding round the other, with 50,000 vertices | `simplified_to(200)` | 31 |
| A zigzag that comes back by one long edge, with 25,000 vertices | `simplified_to(200)` | 6 |
| A smooth rope of a million vertices, with coordinates of about 10^18 | `simplified_to(1_000)` | 14 |

- **A crowded loop is far slower than a free one.** A polynomial's time climbs steeply with how tangled the loop is once it's simplified, and varies tenfold among walks of one size. A confined ring's verdict is still quick. The colorings of rings that are packed more closely take longer still.
- **It can matter which way round a loop is.** Most rows of large knots take under a second, and the hoop of 1,001 turns takes about 2 seconds if it lies flat.
- **Leave it to the link to simplify for a polynomial.** A hoop that you've already simplified is far slower than the smooth one. A band's diagram takes 5 to 10 seconds for each million crossings, while its link stays quick.
- **`inconclusive` can be slow.** A verdict first works out one value of the polynomial modulo a prime, which nearly always settles a knot. If it doesn't, the verdict needs the whole polynomial, which can take minutes for a tangle that simplifying can't undo. Another doubled walk of 600,000 vertices was stopped after 200 seconds.
- **Long edges that lie close together on a slant are slow.** Edges are compared whenever the boxes around them overlap, so time grows with the square of their number. The same folds take 0.02 seconds if they run along an axis.
- **A target is slow where one edge runs through thousands of turns.** Whenever an edge moves, every corner that it was in the way of is tried again, so time can grow with the square of their number. Two strands that repeat a short pattern on a grid nearly always take under a second. But in about one pair in a thousand, one winds round the other, and becomes such a coil once the other is straight.
- **Huge coordinates are several times slower.** Those that differ by more than about 2^40 need big integers.

## What's proved and what's tested
Refusals, diagrams and linking numbers are proved right, and simplifying is proved never to pass one strand through another. **That a coloring count, a polynomial or a verdict is right is only tested**, though some steps toward each are proved. A determinant and a match are only as right as their polynomial.

The left column holds for all loops and coordinates.

| Proved | Where the proof stops |
|-|-|
| `Link(loops)` accepts loops exactly if each has at least three different vertices and no two strands touch. A refusal names a real fault. No `Link` has a touch, even after it's reversed or simplified. | "Touch" means sharing a rational point, which edges with integer ends do if they share any. |
| Simplifying, with a target or without, cuts corners one at a time, and only when no strand meets the corner's triangle. So it never passes one strand through another. | Such cuts keep linking numbers, coloring counts and polynomials by a theorem of knot theory, which is only tested here. It's also only tested that simplifying goes on until it reaches the target or no more corners can go. |
| With a target, each loop keeps its index, and its vertices are the caller's, unmoved, in order and without repeats. A loop that's within the target loses only its repeats, and no other is cut to fewer than the target. The arithmetic on areas is exact. | The order of the cuts is only tested: smallest triangle first, and how ties are settled. |
| No diagram has a vertex that lines up with another edge, or three edges that cross at one point. `diagram_from` refuses just the views that do, and names a real ambiguity. | |
| `crossings` has every pair of edges that cross, once, and no others. Each has the nearer edge over, and the right sign. `passes` has just the crossings that each loop goes through, in order. | |
| A linking number is exactly half the total of the signed crossings, and is the same from every view. Reversing a loop flips its linking numbers, and changes no others. `linking_numbers()` has every pair whose number isn't 0, once and in order, and no other. | |
| Colorings are counted by solving equations, and the solver counts their solutions exactly. | Making the equations from a diagram, and returning the solver's count, are only tested. So is getting the same count from every view. |
| A link's polynomials and verdicts come from a true diagram of the loop that you asked about, by itself, either simplified or as you gave it. No polynomial has a zero at either end. | Working out the coefficients from a diagram is only tested. That includes that they add up to 1, and don't change with the view, reversing, mirroring or a diagram's other loops. |
| A verdict is never `inconclusive` unless the whole polynomial was worked out, and came to 1. | A loop should only be called `knotted` if it is. That rests on tests that its polynomial isn't 1, and on a theorem of knot theory. |
| A determinant is the polynomial's absolute value at -1. | It's only tested that 3 divides it exactly if the loop by itself has more than three colorings. |
| A polynomial has a match exactly if the package's table has a knot with its coefficients, and the match is that knot's name. The polynomial 1 has none. | The table itself is only tested. |
| With valid arguments, no call panics or overflows. | A call panics if you give it a loop index that's out of range or a target below 3, or ask for a loop's linking number with itself. Stet's own libraries are trusted, and memory can run out. |
| Checking, simplifying and `diagram_from` always finish, and so do a diagram's polynomial and the solver for colorings. | Nothing is proved about how long they take. A link's `diagram`, `alexander_polynomial` and `verdict` search for a clear view, and that search isn't proved to end, as `stet add` warns. Nearly every view is clear, and those after the first come from a hash of the loops, so that a link can't be built to spoil them. The search is tested on links that try, and on 29 spoiled views in a row. |

The claims about a link's calls are in knots.stet, those about a diagram's are in src/diagram.stet, and those about a polynomial's are in src/polynomial.stet. proved.stet has the laws that compare views and reversed loops. The claims about the solver for colorings are in src/mod3.stet, the one about `inconclusive` is in src/alexander.stet, and those about exact arithmetic are in src/exact.stet and src/whole.stet. Most other files in src/ have claims about their own steps, on which these rest.

The claims' main terms are defined in these files of src/.
- loops.stet, touching.stet and edges.stet say what a link, a touch and a true refusal are.
- cutting.stet and piercing.stet say when a corner may be cut, and loops.stet says what a target must leave.
- picture.stet, view.stet and projection.stet say what a clear view, a true diagram and a real ambiguity are.
- winding.stet and totals.stet give a crossing's sign, and the total of the signs.

The tests compare the package with models that share no code with it.
- Refusals, ambiguous views, Gauss codes and the corners that simplifying leaves are tested against a model that compares every pair of edges, on tangles crowded into small grids.
- The vertices that a target leaves are tested against a model that measures every corner afresh before each removal, on such tangles and on strands that repeat on a grid. The same tangles are tried at scales up to 2^60.
- Linking numbers, coloring counts, polynomials and verdicts are tested against those of closed braids, which are worked out from the braid's word, and against well-known knots. The numbers, counts and polynomials are tested from many views, and linking numbers also against Gauss's integral. Each of the 16 matches is tested on a braid of that knot.
- That simplifying keeps all three invariants is tested on random braids, crowded tangles and large random knots. With a target, it's tested on the first two.

## Working on the package
A change has to pass `stet prove --thorough` and `stet test --thorough --scripts`.

| Place | What it holds |
|-|-|
| knots.stet | The public calls. |
| src/ | The private modules, beside their own tests and proofs. |
| tests/ | The tests of the public calls, and their models. |
| test/ | The scripts. growth.sh checks that work grows about in step with size, on ropes, chains and coils of up to 4,000 vertices. readme.sh runs this page's first example. Each of the others runs a program from checks/ under a time limit. |
| checks/ | Programs that check and time the answers for large loops, including random rows of knots, hoops, bands and strands on a grid. |
| bench/ | The large shapes, and two programs that only measure, which no script runs. main.stet times checking, simplifying, drawing and coloring, and limits.stet times most of the slow cases. |
| slow/ | importer.sh, which checks that a new program can add the package and be released. It takes over a minute, so run it yourself after changing a proof. |

Each program in bench/ and checks/ runs the jobs that its arguments name, or all of its named jobs if it's given none. For example, run `stet build bench/limits.stet -o tmp/limits`, and then `tmp/limits upright band`.

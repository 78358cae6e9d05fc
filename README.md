# knots
A Stet package that finds out how closed loops in space are tangled. It projects them to a crossing diagram, computes linking numbers and three-coloring counts, and removes vertices without passing one strand through another. A coordinate can be any `Int`, and nothing is rounded.

Add it to your project with `stet add DIR local/knots`, where DIR is this folder.

```stet
import local/knots { Link, Point }

fn main() {
  link = Link([
    [Point(0, 0, 0), Point(4, 0, 0), Point(4, 4, 0), Point(0, 4, 0)],
    [Point(2, 1, -1), Point(2, 3, 1), Point(8, 2, 0)],
  ])

  diagram = link.simplified().diagram()
  Console.print("{diagram.linking_number(0, 1)}")  // 1, so they can't be pulled apart
  Console.print("{diagram.coloring_count()}")      // 3
  Console.print("{link.verdict(0)}")               // inconclusive
}
```
demo/main.stet is a longer example, with a knot. Build it with `stet build demo/main.stet -o tmp/demo`, and run `tmp/demo`.

## Calls
Each loop runs through its vertices in order, and then back to the first. Loops are known by their indexes, from 0. If your coordinates are floats, scale and round them first, finely enough that no strand moves through another.

| Call | What it does |
|-|-|
| `Link(loops)` | Checks the loops. It fails with a `Refusal` that names two edges that touch, or a loop with too few vertices. |
| `link.loops` | The vertices. |
| `link.simplified()` | Removes vertices whose corner triangle nothing pierces, until no more can go. |
| `link.reversed(i)` | Makes one loop run the other way. |
| `link.verdict(i)` | Gives `:knotted` if that loop by itself has more than three colorings, and otherwise `:inconclusive`. Many knots, such as the figure eight, are inconclusive. |
| `link.diagram()` | Finds a view with no ambiguous crossings, and returns its diagram. |
| `link.diagram_from(View(x, y, z))` | Uses your own direction toward the viewer, or fails with an `Ambiguity`. |
| `diagram.view` | The direction that was used. |
| `diagram.crossings` | For each crossing, the edge that's `over`, the edge that's `under` and the `sign`. |
| `diagram.passes` | For each loop, the crossings that it goes over and under, in order (the Gauss code). |
| `diagram.linking_number(i, j)` | Half the total of the signed crossings between two loops. A 0 doesn't show that they can be pulled apart. |
| `diagram.linking_numbers()` | Every pair whose linking number isn't 0. |
| `diagram.coloring_count()` | The whole diagram's three-colorings, including those of one color, as a `big.Integer`. |

## Speed
These are seconds on one core, from bench/main.stet, which peaks at about 800 MB. The diagrams are of the loops as given. Simplifying first usually makes one far smaller.

| Link | Vertices | Crossings | Check | Simplify | Diagram | Colorings |
|-|-:|-:|-:|-:|-:|-:|
| A rope in a trefoil | 1,000,000 | 3 | 0.8 | 1.5 | 0.7 | 0 |
| A chain of 100,000 rings | 400,000 | 200,000 | 0.2 | 0.5 | 0.4 | 0.04 |
| A closed random walk | 1,000,000 | 2,600,000 | 1.3 | 3.5 | 5 | 4 |
| Random points in a cube | 1,000 | 120,000 | 0.02 | 0.01 | 0.2 | 2.5 |

Coordinates that differ by more than about 2^40 need big integers, which are several times slower.

## What's proved and what's tested
These are proved for all coordinates. Each is about one pair of shapes.
- The determinants and fraction comparisons behind the geometry are exact.
- Two segments with a point in common are always found to touch. A segment with a point in common with a triangle is always found to meet it.
- Where two edges cross in a view, the test of which is over picks the one nearer the viewer.
- A crossing's sign is the same whichever edge is named first, and flips when one is reversed.

The rest is only tested.
- That a near miss isn't taken for a touch is tested against a model of convex hulls. Finding the pairs to compare, edges that double back and refusing ambiguous views have tests of their own.
- Linking numbers and coloring counts are tested from many views, against those of closed braids, which are worked out from the braid's word. Linking numbers are also tested against Gauss's integral, and coloring counts and verdicts against well-known knots.
- That reversing a loop flips its linking numbers is tested on random braids. That simplifying keeps both invariants is tested on those, and on tangles crowded into small grids.

A loop index that's out of range panics, as does asking for a loop's linking number with itself. That two loops' signed crossings have an even total is checked on every call.

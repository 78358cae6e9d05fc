# Notes

## Open questions
None.

## Rules that must always hold
1. Loops are refused if any two strands touch, and never for a near miss, however large the coordinates are.
2. No diagram has an ambiguous crossing.
3. A linking number is exact, and is the same from every view. So is a coloring count.
4. Reversing one loop flips the sign of its linking numbers, and changes no others.
5. Simplifying, with a target or without, never passes one strand through another, so it changes no linking number, coloring count or polynomial.
6. A loop is only called knotted if it is, and nothing calls or names it unknotted, not even a triangle.
7. A loop's polynomial is exact, never just probably right. It's the same from every view, after simplifying, reversing or mirroring, and whatever other loops are there.
8. A loop by itself has more than three three-colorings exactly if 3 divides its determinant.
9. A loop is `knotted` exactly if its polynomial isn't 1.
10. Simplifying to a target keeps the loops' indexes. Every vertex that's left is one of the caller's, unmoved and in its old order.
11. No loop is cut to fewer vertices than the target, and one that's already within it loses only its repeats.
12. Rule 5 outranks a target. A vertex waits for as long as a strand is in its triangle's way, and the next smallest goes. So a loop may end far over the target, with only its size to show it.

## Other rules
- A vertex may be repeated in a row, and a loop may end with its first vertex again. Neither is a touch. Coming back to a vertex later is one, and so is an edge that runs back along the one before it.
- A loop needs three vertices, apart from those repeats. A link may have no loops, and then has one coloring.
- Edge n of a loop starts at its vertex n, as the caller numbered them, repeats included.
- A loop that rises through one that's counterclockwise from above has linking number 1.
- A view is ambiguous if a vertex lines up with an edge that it isn't an end of, or three edges cross at one point.
- The same loops always get the same view, and it's never along an axis.
- A strand that only touches the rim of a corner's triangle keeps that corner from being cut.
- Simplifying leaves each loop at least three vertices, in their old order, though the first may go. Without a target, small corners are cut first. It needn't reach the fewest possible.
- With a target, repeats are dropped first and don't count. Where a loop ends with its first vertex again, the copy at the end goes.
- Then, in the loops that are still over the target, the vertex to go is the one whose triangle with its present neighbors is clear and has the smallest exact area. A tie goes to the lower loop index, and then to the vertex that's earlier in the caller's list.
- A target below 3 panics, even for a link with no loops.

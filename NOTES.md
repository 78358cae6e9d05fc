# Notes

## Open questions
None.

## Rules that must always hold
1. Loops are refused if any two strands touch, and never for a near miss, however large the coordinates are.
2. No diagram has an ambiguous crossing.
3. Linking numbers, coloring counts and polynomials are exact, never just probably right, and are the same from every view.
4. Reversing one loop flips the sign of its linking numbers, and changes no others.
5. A loop's polynomial is the same after reversing or mirroring, and whatever other loops are there.
6. A loop by itself has more than three three-colorings exactly if 3 divides its determinant.
7. A loop is called `knotted` exactly if its polynomial isn't 1, and so only if it really is knotted. Nothing calls or names a loop unknotted, not even a triangle.
8. Simplifying never passes one strand through another, so it changes no linking number, coloring count or polynomial. This outranks a target: a vertex waits for as long as a strand pierces or touches its triangle, and the next smallest goes. So a loop may end far over the target, with only its size to show it.
9. Simplifying keeps the loops' indexes. Every vertex that's left is one of the caller's, unmoved and in its old order, though the first may go.
10. No loop is cut to fewer than three vertices, or to fewer than the target. One that's already within the target loses only its repeats.

## Other rules
- A vertex may be repeated in a row, and a loop may end with its first vertex again. Neither is a touch, and neither counts toward the three vertices that a loop needs. Coming back to a vertex later is a touch, and so is an edge that runs back along the one before it.
- Where a loop ends with its first vertex again, simplifying drops the copy at the end.
- A link may have no loops, and then has one coloring. A target below 3 still panics.
- Edge n of a loop starts at its vertex n, as the caller numbered them, repeats included.
- A loop that rises through one that's counterclockwise from above has linking number 1.
- The same loops always get the same view, and it's never along an axis.
- Without a target, small corners are cut first. Simplifying needn't reach the fewest vertices possible.

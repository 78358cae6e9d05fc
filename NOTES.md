# Notes

## Open questions
- **What does it mean for a loop to "pass" the coloring test?** It could mean that the loop has a coloring with more than one color, or that the test found nothing. To be right either way, the package never declares any loop unknotted, not even a triangle. Its verdicts are `knotted` and `inconclusive`.

## Rules that must always hold
1. Loops are refused if any two strands touch, and never for a near miss, however large the coordinates are.
2. No diagram has an ambiguous crossing.
3. A linking number is exact, and is the same from every view. So is a coloring count.
4. Reversing one loop flips the sign of its linking numbers, and changes no others.
5. Simplifying never passes one strand through another, so it changes no linking number and no coloring count.
6. A loop is only called knotted if it is, and is never called unknotted.

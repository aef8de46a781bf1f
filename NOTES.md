# Notes

## Open questions about the spec
- Should cubes with no paint, or with four or more painted faces, be asked about? The spec names one, two and three. The sheet asks for exactly those, and the key also counts the rest, so that its totals add up.
- May tunnels intersect at the easiest grade? The spec allows either. Here they never do, so simple subtraction works there.
- Do two tunnels intersect if they only brush past each other, in neighboring layers? Here they don't: to intersect is to share a small cube.

## Rules that must always hold
1. Every tunnel goes straight and all the way through, and no other cube is missing.
2. Every tunnel shows as an opening of its own on a face that the picture shows.
3. What remains of the block is in one piece.
4. The answers are right, and they include the paint inside the tunnels.
5. Above the easiest grade, at least two tunnels intersect.
6. The key draws every layer, names every cube that simple subtraction counts more than once, and its corrected subtraction gives the number of cubes that remain.
7. A key belongs to its sheet: the same grade and seed always give the same block.

# Notes

## Open questions about the spec
- Should cubes with no paint, or with four or more painted faces, be asked about? The spec names one, two and three. The sheet asks for exactly those, and the key also counts the rest, so that its totals add up.
- May tunnels intersect at the easiest grade? The spec allows either. Here they never do, so simple subtraction works there.
- Do two tunnels intersect if they only brush past each other, in neighboring layers? Here they don't: to intersect is to share a small cube.
- Is the easy grade varied enough? It has only 612 blocks, with 20 sets of answers among them, and one set comes up for about one seed in seven. A side of 6 would add more, but would give easy seeds new blocks, so keys would stop matching sheets that are already printed.

## Rules that must always hold
1. Every tunnel goes straight and all the way through, and no other cube is missing.
2. Every tunnel shows as an opening of its own on a face that the picture shows.
3. What remains of the block is in one piece.
4. The answers are right, and they include the paint inside the tunnels.
5. Above the easiest grade, at least two tunnels intersect.
6. The key draws every layer, names every cube that simple subtraction counts more than once, and its corrected subtraction gives the number of cubes that remain.
7. A key belongs to its sheet: the same grade and seed always give the same block.

## Other rules
- The big block is always a cube, and a tunnel is always one small cube wide.
- Every puzzle has at least one tunnel in each of the three directions.
- Cubes hold together by whole faces. An edge or a corner isn't enough.
- Tunnels may brush past each other at any grade. They then open into each other, but share no cube.
- No question has 0 for its answer.
- Layers are numbered from the top, rows from the front and columns from the left, all from 1.
- The key letters the tunnels from A: those from the top, then the front, then the left.
- A seed is any whole number from 0 to 2^64 − 1. One that the program picks is below a million.
- Saving replaces files of the same name, which hold the same puzzle. The key is saved before the sheet, and their names are printed once both are saved.
- `--out` may lead through links to anywhere. A link under a page's own name is refused.
- `--print` can't be combined with `--out`.

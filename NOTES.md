# Notes

## Rules that must always hold
1. Every tunnel goes straight and all the way through, and no other cube is missing.
2. Every tunnel shows as an opening of its own on a face that the picture shows.
3. What remains of the block is in one piece. Cubes hold together by whole faces, so an edge or a corner isn't enough.
4. The answers are right, and they include the paint inside the tunnels.
5. Above the easiest grade, at least two tunnels intersect.
6. The key draws every layer, names every cube that simple subtraction counts more than once, and its corrected subtraction gives the number of cubes that remain.
7. A key belongs to its sheet, even one that an earlier release printed. The same grade and seed always give the same block, and the same counts, seed and swap, if there is one, always give the same round. Each of a round's problems, even one that's swapped in, is the puzzle that its grade and seed give alone, on its sheet, on its key, in the table and in the text.
8. No two problems in a round have the same four answers, even after a swap. Answers are compared question by question, whatever the problems' grades.
9. The students' file holds no answers and no part of a key, even unseen.
10. A swap changes no other problem, and no problem's number or grade.

## Other rules

### Puzzles
- A tunnel is always one small cube wide.
- Tunnels may brush past each other at any grade. They then open into each other, but share no cube, so they don't intersect.
- Layers are numbered from the top, rows from the front and columns from the left, all from 1.
- The key letters the tunnels from A: those from the top, then the front, then the left.
- The key also counts the cubes that no question asks about, so that its totals add up.

### Rounds
- A round's files are each complete in themselves, with no scripts.
- In a round, each sheet and key is drawn about 4% smaller than alone, to make room above it for "Problem 2 of 6".
- A swap is made after the round is chosen, so a puzzle that was passed over for the old problem's answers stays out. The new puzzle may have the old one's answers, or its very seed, and the round still shows the swap.
- Wherever a round's list and seed are shown, its swap follows them: in the text, above the table, and in both files' titles and names.
- If a swap's seed has more than ten digits, the table's page makes room for it, with a wider Seed column, and smaller type for the seeds and the caption.

### Options and saving
- The numbers in `--round` and `--swap` are written in digits, with no sign or spaces. Leading zeros are allowed, and never shown. If any option is given twice, the last one counts.
- A seed that the program picks is below a million.
- `--print` can't be combined with `--out`.
- The key is saved before the sheet, and their names are printed once both are saved.
- `--out` may lead through links to anywhere. A link under a page's own name is refused.

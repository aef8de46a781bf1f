# Notes

## Open questions about the spec
- Should a coach be able to swap in a puzzle that has the same four answers as another problem of the round? The ticket for `--swap` allows any seed, but rule 8 forbids it, and a swap may change no other problem. So for now that swap is refused. In a round with 20 easy problems, which has every set of easy answers, an easy problem can then only be swapped for one with its own answers.

## Rules that must always hold
1. Every tunnel goes straight and all the way through, and no other cube is missing.
2. Every tunnel shows as an opening of its own on a face that the picture shows.
3. What remains of the block is in one piece.
4. The answers are right, and they include the paint inside the tunnels.
5. Above the easiest grade, at least two tunnels intersect.
6. The key draws every layer, names every cube that simple subtraction counts more than once, and its corrected subtraction gives the number of cubes that remain.
7. A key belongs to its sheet: the same grade and seed always give the same block.
8. No two problems in a round have the same four answers, even after a swap.
9. The same counts, seed and swap, if there is one, always give the same round. Each problem, even one that's swapped in, is the puzzle that its grade and seed give alone, on its sheet, on its key, in the table and in the text.
10. The students' file holds no answers and no part of a key, even unseen.
11. A swap changes no other problem, and no problem's number or grade.

## Other rules
- The big block is always a cube, and a tunnel is always one small cube wide.
- Every puzzle has at least one tunnel in each of the three directions.
- Cubes hold together by whole faces. An edge or a corner isn't enough.
- Tunnels may brush past each other at any grade. They then open into each other, but share no cube, so they don't intersect.
- Only one, two and three painted faces are asked about. The key also counts the rest, so that its totals add up.
- The easy grade has only 612 blocks, with 20 sets of answers. It keeps them, since printed sheets must go on matching their keys.
- No question has 0 for its answer.
- Layers are numbered from the top, rows from the front and columns from the left, all from 1.
- The key letters the tunnels from A: those from the top, then the front, then the left.
- A puzzle's seed is any whole number from 0 to 2^64 − 1. One that the program picks is below a million.
- Saving replaces files of the same name, which hold the same puzzle or round. The key is saved before the sheet, and their names are printed once both are saved.
- `--out` may lead through links to anywhere. A link under a page's own name is refused.
- `--print` can't be combined with `--out`.
- A round's problems are numbered from 1: the easy ones, then medium, then hard. Each grade's puzzles are tried from seed 1000 × the round's seed, upward by one, until there are enough. One is passed over if its four answers equal those of an earlier problem of any grade, question by question.
- A count in `--round` is written in digits, with no sign. Leading zeros are allowed. If `--round` is given twice, the last one counts, as with any option.
- A round's files are HTML, each complete in itself, with no scripts. Printed on US Letter, each sheet, each key and the table to mark from take exactly one page.
- In a round, each sheet and key is drawn about 4% smaller than alone, to make room above it for "Problem 2 of 6". Every sheet has its own line for the student's name there.
- A swap is made after the round is chosen, so a puzzle that was passed over for the old problem's answers stays out. The new puzzle may have the old one's answers, or its very seed, and the round still shows the swap.
- `--swap` is PROBLEM:SEED in digits, with no sign or spaces. Leading zeros are allowed, and never shown. If it's given twice, the last one counts.
- Wherever a round's list and seed are shown, its swap follows them: in the text, above the table, and in both files' titles and names.
- If a swap's seed has more than ten digits, the table's page makes room for it, with a wider Seed column, and smaller type for the seeds and the caption.

# The Drilled and Painted Block

Makes counting puzzles for math teams. A big cube is drilled through from three directions, dipped in paint and taken apart. How many small cubes remain, and how many have one, two or three painted faces?

Each puzzle is two SVG pages, US Letter, which a browser can show and print:
- **The sheet** has the block with its openings, the four questions, and blank layers to work in.
- **The key** has the answers, every layer with each cube's painted faces, the totals by layer, and each place where simple subtraction counts a cube twice.

## Running it

    stet build && cp tmp/main tmp/drilled-block && cd tmp

    ./drilled-block                                    # a new medium puzzle, saved here
    ./drilled-block --grade hard --seed 4 --out club   # club/block-hard-4-sheet.svg and -key.svg
    ./drilled-block --grade hard --seed 4 --print key > key.svg
    ./drilled-block --grade hard --seed 4 --print answers   # hard, seed 4: 301 112 96 38

Both pages show their grade and seed, and those two always give the same puzzle again. A seed is any whole number from 0 to 2^64 − 1.

| Grade | Cubes along an edge | Tunnels | Cubes where tunnels cross |
|-|-|-|-|
| easy | 5 | 3 or 4 | none |
| medium | 5 or 6 | 4 or 5 | 1 to 3, each shared by two tunnels |
| hard | 6 or 7 | 6 to 8 | 4 to 6, of which 1 or 2 are shared by three |

It exits with 2 for a wrong option, and with 1 if it can't save or print a page. If it saves both pages but can't print their names, it exits with 1 too, and the pages stay.

## A practice round

    ./drilled-block --round easy:2,medium:3,hard:1 --seed 7

This saves two HTML files, which a browser prints on US Letter with one problem to a page:
- **`block-round-e2m3h1-7-sheet.html`** is for the students. It has each problem's sheet, with its number and a line for a name.
- **`block-round-e2m3h1-7-key.html`** is for the coach. It has a page with a table of all the answers, to mark from, and then each problem's key.

`--round`, or `-r`, lists GRADE:COUNT with commas and no spaces, in any order, with each grade once at most. A round has up to 30 problems, of which at most 20 are easy, and no two have the same four answers. Its seed is from 0 to 999999, and is picked for you if you leave it out. The same counts and seed always give the same round. Each problem shows its own grade and seed, which make that puzzle alone.

`--out`, `--print` and the exit codes work as for one puzzle, but `--grade` can't be used with `--round`.

    ./drilled-block --round easy:1,hard:1 --seed 7 --print answers

prints the answers in the order of the questions, and saves nothing:

    round easy:1,hard:1, seed 7
    1. easy, seed 7000: 105 19 59 25
    2. hard, seed 7000: 185 62 79 24

### Swapping one problem

    ./drilled-block --round easy:1,hard:1 --seed 7 --swap 2:4 --print answers

makes the same round, but its problem 2 is the puzzle of the same grade with seed 4:

    round easy:1,hard:1, seed 7, swap 2:4
    1. easy, seed 7000: 105 19 59 25
    2. hard, seed 4: 301 112 96 38

The problem keeps its number, and is replaced on its sheet, on its key and in the table too. Without `--print`, that round is saved as `block-round-e1m0h1-7-p2s4-key.html` and `-sheet.html`, beside the round that it came from.

`--swap` takes PROBLEM:SEED, where SEED is any puzzle's seed, from 0 to 2^64 − 1. It needs both `--round` and `--seed`, and a round takes one swap. If the round has no such problem, or another of its problems has the new puzzle's four answers, the program says so, saves nothing and exits with 2.

## What a coach should know

- **A second `--swap` replaces the first,** with no warning. Only one problem of a round can be swapped.
- **Rounds with the same seed share problems,** even if their counts differ, so give each new round a new seed. An easy block can still come back under another seed, since there are only 612 of them, with 20 sets of answers.
- **A student who has the program can get the answers** from the grade and seed that are printed on a sheet. That matters if a round is scored or taken home.
- **Saving again replaces files of the same name,** even ones that you have edited. Rename a file before you edit it.
- **A very wide font may not fit.** The pages ask for Helvetica or Arial, and leave room for DejaVu Sans, which often stands in for them. If your viewer chooses a font that's wider still, words may run past the margin.

## How sure you can be

**Proved,** for every puzzle:
- Every tunnel goes straight and all the way through, and no other cube is missing.
- Every tunnel has an opening of its own on the top, front or left face, with a whole ring of cubes around it. Each of those faces has at least one.
- The block has as many cubes along an edge, and as many tunnels, as the table above gives for its grade.
- The four answers are right, given that paint reaches every face that isn't against another cube. That includes the walls of the tunnels.
- Every cube that tunnels share is listed once, with the right tunnels, and no other cube is listed. The corrected subtraction gives the number of cubes that remain.
- A puzzle has the grade and seed that it was made from, and depends on nothing else.

**Checked on every run:** the program draws blocks at random until one passes these checks. It's proved that no puzzle can be made from a block that breaks one.
- The block is in one piece.
- Its crossings are as in the table, so tunnels intersect in every medium and hard puzzle, and in no easy one.
- No question has 0 for its answer.

**Proved,** for every round, with or without a swap:
- No two problems have the same four answers.
- It has as many problems of each grade as its counts say, easiest first, and each is the puzzle that its grade and seed give alone.
- It depends on nothing but its counts, its seed and its swap.
- Before any swap, each grade's puzzles are taken in order from seed 1000 × the round's seed. One is skipped only if an earlier problem has its answers.
- A swap replaces one problem with the puzzle of the same grade and the new seed, and changes no other. A well-formed swap is refused only if the round has no such problem, or another problem has the new puzzle's answers.

The proofs stop at the blocks, their numbers and the choice of a round. They don't show that your options are read correctly, or that the results are drawn, put into words or saved correctly. So it's only tested that the students' file holds no answers. What's proved is that making it never calls the code that lists the four answers, draws a key or draws the coach's table.

**Only tested:**
- That the program soon finds a block that passes its checks, and enough different problems for a round.
- The pictures. Tests read the SVG of each whole page, and check that a square is dark just where a tunnel opens, that the edges are numbered the right way, and that only the key letters the openings. One solves a saved sheet from its picture alone, and compares the saved key's answers.
- The rest of the pages. Tests compare the key's answers, subtraction, crossings and totals, and what every square of every layer says and whether it's red, with a separate model, which drills a stack of cubes and lets paint flow in. They check that the sheet's layers are blank.
- That the pages are well-formed XML (by a script that needs Python 3), keep within the margins, and have no words that overlap or can't be seen. The viewer chooses the font, so the tests allow for the letter widths of Arial and of the wider DejaVu Sans. A font that's wider still may not fit.
- A round's files. Tests check that each sheet and key is the very one that its puzzle has alone, that the students' file holds nothing more than those sheets with their numbers and name lines, and that the table has the model's answers. They check that a swap changes only the titles, the table and its own sheet and key, and that a seed of any length fits. A script prints rounds of up to 30 problems with Chromium, if it's there, and counts the pages. No other browser is tried.
- That a seed keeps its block from one release to the next, for about 360 seeds of each grade, and its exact pages, for ten. Three rounds' exact files are checked too.
- The options, reading a round's list and its swap, the answers as text, the files' names, and saving, including through links and with a full or closed output. With simulated crashes, power cuts and disk faults, no page is left half written, and no sheet without its key.

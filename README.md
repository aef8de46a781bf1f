# The Drilled and Painted Block

This program makes counting puzzles for the coach of a math team to print and hand out. A big cube is drilled through from three directions, dipped in paint and taken apart. How many small cubes remain, and how many have one, two or three painted faces? It can make one puzzle, or a whole practice round.

Each puzzle is two SVG pages, US Letter, which a browser can show and print:
- **The sheet** has the block with its openings, the four questions, and blank layers to work in.
- **The key** has the answers, every layer with each cube's painted faces, the totals by layer, and each place where simple subtraction counts a cube twice.

## Making a puzzle

Build the program from the top of the project, with Stet installed, and go to the folder that it's in. The rest of the examples run there.

    stet build && cp tmp/main tmp/drilled-block && cd tmp

Then ask for a puzzle:

    ./drilled-block --grade hard --seed 4 --out club

This saves the two pages in the folder `club`, and prints their names:

    saved block-hard-4-key.svg
    saved block-hard-4-sheet.svg

Both pages show their grade and seed, and those two always give the same puzzle again. A seed is any whole number from 0 to 2^64 − 1. You can leave out any of the options. The grade is then medium, a new seed is picked for you, and the pages are saved in the current folder.

With `--print sheet`, `--print key` or `--print answers`, the program writes that to standard output, and saves nothing. The answers come in the order of the questions, so

    ./drilled-block --grade hard --seed 4 --print answers

prints:

    hard, seed 4: 301 112 96 38

There are three grades:

| Grade | Cubes along an edge | Tunnels | Cubes where tunnels cross |
|-|-|-|-|
| easy | 5 | 3 or 4 | none |
| medium | 5 or 6 | 4 or 5 | 1 to 3, each shared by two tunnels |
| hard | 6 or 7 | 6 to 8 | 4 to 6, of which 1 or 2 are shared by three |

The program exits with 2 for a wrong option, and with 1 if it can't save or print a page. If it saves both pages but can't print their names, it exits with 1 too, and the pages stay.

## Making a practice round

    ./drilled-block --round easy:2,medium:3,hard:1 --seed 7

This saves two HTML files, which a browser prints on US Letter with one problem to a page:
- **`block-round-e2m3h1-7-sheet.html`** is for the students. It has each problem's sheet, with its number and a line for a name.
- **`block-round-e2m3h1-7-key.html`** is for the coach. It has a page with a table of all the answers, to mark from, and then each problem's key.

`--round`, or `-r`, lists GRADE:COUNT with commas and no spaces, in any order, with each grade once at most. A round has up to 30 problems, of which at most 20 are easy, and no two have the same four answers. Its seed is from 0 to 999999, and is picked for you if you leave it out. The same counts and seed always give the same round.

The problems are numbered from 1, with the easy ones first and the hard ones last. Each grade's puzzles are taken in order from seed 1000 × the round's seed, and one is skipped only if an earlier problem has its answers. Each problem shows its own grade and seed, which make that puzzle alone.

`--out`, `--print` and the exit codes work as for one puzzle, but `--grade` can't be used with `--round`.

    ./drilled-block --round easy:1,hard:1 --seed 7 --print answers

prints the answers, and saves nothing:

    round easy:1,hard:1, seed 7
    1. easy, seed 7000: 105 19 59 25
    2. hard, seed 7000: 185 62 79 24

### Swapping one problem

    ./drilled-block --round easy:1,hard:1 --seed 7 --swap 2:4 --print answers

makes the same round, but its problem 2 is the puzzle of the same grade with seed 4:

    round easy:1,hard:1, seed 7, swap 2:4
    1. easy, seed 7000: 105 19 59 25
    2. hard, seed 4: 301 112 96 38

The problem keeps its number, and is replaced on its sheet, on its key and in the table too. Without `--print`, that round is saved as `block-round-e1m0h1-7-p2s4-key.html` and `-sheet.html`, beside the round that it came from.

`--swap` takes PROBLEM:SEED, where SEED is any puzzle's seed, from 0 to 2^64 − 1. It needs both `--round` and `--seed`, and a round takes one swap. If the round has no such problem, or another of its problems has the new puzzle's four answers, the program says so, saves nothing and exits with 2.

## What a coach should know

- **A second `--swap` replaces the first,** with no warning. Only one problem of a round can be swapped.
- **Rounds with the same seed share problems,** even if their counts differ, so give each new round a new seed. An easy block can still come back under another seed, since there are only 612 of them, with 20 sets of answers.
- **A student who has the program can get the answers** from the grade and seed that are printed on a sheet. That matters if a round is scored or taken home.
- **Saving again replaces files of the same name,** even ones that you have edited. Rename a file before you edit it.
- **A very wide font may not fit.** The pages ask for Helvetica or Arial, and leave room for DejaVu Sans, which often stands in for them. If your viewer chooses a font that's wider still, words may run past the margin.

## What is proved, and what is only tested

The proofs are about the blocks, their answers and the choice of a round's problems. Reading your options, and drawing, wording and saving the results, are only tested.

### Proved for every puzzle
- Every tunnel goes straight and all the way through, and no other cube is missing.
- Every tunnel has an opening of its own on the top, front or left face, with a whole ring of cubes around it. Each of those faces has at least one.
- The block has the size and the number of tunnels that the table of grades gives.
- The four answers are right, given that paint reaches every face that isn't against another cube, including the walls of the tunnels.
- Every cube that tunnels share is listed once, with the right tunnels, and no other cube is listed. The corrected subtraction gives the number of cubes that remain.
- A puzzle has the grade and seed that it was made from, and depends on nothing else.

Three more rules are checked on every run: the block is in one piece, its crossings are as in the table of grades, and no answer is 0. The program tries random blocks until one passes, and it's proved that no puzzle is made from a block that breaks one of them.

### Proved for every round
- No two problems have the same four answers, even after a swap.
- The round has as many problems of each grade as its counts say, easiest first, and each is the puzzle that its grade and seed give alone.
- It depends on nothing but its counts, its seed and its swap. Before any swap, its puzzles are taken and skipped as described above.
- A swap replaces one problem with the puzzle of the same grade and the new seed, and changes no other. A well-formed swap is refused only if the round has no such problem, or another problem has the new puzzle's answers.
- Making the students' file never calls the code that lists the four answers, draws a key or draws the coach's table. It's only tested that the file holds no answers.

### Only tested
- **The searches end.** The program soon finds a block that passes its checks, and enough different problems for a round.
- **The pages show the right things.** Tests read the block back from its picture, and compare the key and the coach's table with a separate model, which drills a stack of cubes and lets paint flow in. They check that a round holds each puzzle's own pages.
- **The pages can be opened and read.** They are well-formed and keep within the margins, and no words overlap or are hidden, in a font no wider than Arial or DejaVu Sans. Rounds are printed with Chromium, if it's installed, to count their pages. No other browser is tried.
- **Old printouts stay valid.** Tests hold about 360 seeds of each grade to their blocks, ten of each grade to their exact pages, and three rounds to their exact files.
- **The options and saving work as described.** With simulated crashes, power cuts and disk faults, no file is left half written, and no sheet is left without its key.

To check all of this yourself, run `stet prove --thorough` and then `stet test --thorough --scripts` from the top of the project. Two of the scripts need Python 3.

# The Drilled and Painted Block

Makes counting puzzles for math teams. A big cube is drilled through from three directions, dipped in paint and taken apart. How many small cubes remain, and how many have one, two or three painted faces?

Each puzzle is two SVG pages, US Letter, which a browser can show and print:
- **The sheet** has the block with its openings, the four questions, and blank layers to work in.
- **The key** has the answers, every layer with each cube's painted faces, the totals by layer, and each place where simple subtraction counts a cube twice.

## Running it

    stet build && cp tmp/main tmp/drilled-block && cd tmp

    ./drilled-block                                    # a new medium puzzle, saved here
    ./drilled-block --grade hard --seed 4 --out club   # club/block-hard-4-sheet.svg and -key.svg
    ./drilled-block --grade hard --seed 4 --print key > key.svg

Both pages show their grade and seed, and those two always give the same puzzle again.

| Grade | Cubes along an edge | Tunnels | Cubes where tunnels cross |
|-|-|-|-|
| easy | 5 | 3 or 4 | none |
| medium | 5 or 6 | 4 or 5 | 1 to 3, each shared by two tunnels |
| hard | 6 or 7 | 6 to 8 | 4 to 6, of which 1 or 2 are shared by three |

It exits with 2 for a wrong option, and with 1 if it can't save or print a page.

## How sure you can be

**Proved,** for every block:
- Every tunnel goes all the way through, and no other cube is missing.
- Every tunnel opens on the top, front or left face, with a whole ring of cubes around its opening.
- The four answers count each remaining cube once, and count a face as painted just if no remaining cube covers it. That includes the walls of the tunnels.
- The list of crossings has each cube that tunnels share, once, and no others. The corrected subtraction always equals the number of cubes that remain.

**Checked on every run,** with a proof that a puzzle can't be made without passing: the block is in one piece, and above the easy grade at least two tunnels intersect. The program draws blocks at random until one passes. That it soon finds one is only tested.

**Only tested:**
- What's on the pages. Tests read the SVG back, and compare the answers, every square of every layer, the totals and the crossings with a separate model, which drills a stack of cubes and lets paint flow in. They also check that a square of the picture is dark just where a tunnel opens.
- The rest of the table of grades, that a seed keeps its puzzle, the options, and saving.

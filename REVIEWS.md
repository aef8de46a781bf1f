# Reviews

## 2027-01-09, at ba203bd (after `--swap`)

**No bug was found.**

### What was tried, on the built program
- **Puzzles.** A separate solver read 2,020 sheets of each grade from their pictures alone, including the 20 largest seeds, and let paint flow in. It agreed with the answers, and with each key's layers, crossings and totals. Every block was in one piece, and had crossings only above easy, where it always had some. Listing every easy block gave the 612 blocks and 20 sets of answers that NOTES.md states.
- **Rounds and swaps.** 300 random rounds were rebuilt from single puzzles, and each was given a swap with a seed of up to 20 digits. In the 205 that were accepted, the text, the table and every sheet and key matched. The other 95 would have repeated another problem's answers.
- **Searches that might not end.** The slowest of 6,000 rounds of 30 problems, a third of them with all 20 easy ones, was chosen in 0.07 s.
- **Options.** Signs, spaces, leading zeros, other scripts' digits, empty parts, each end of each range, repeats, and options that can't go together.
- **Layout.** Three rounds of 30, with swaps of up to 20 digits and the fullest hard key, were measured in Chromium, in Arial's widths and in DejaVu Sans. No words overlapped or left the page's margins or their cells. The round with the longest swap printed on 30 and 31 pages. No other browser was at hand.
- **Saving.** Odd folder names, the same round twice, 24 runs at once, a file cut short, a folder, pipe or link under a page's name, a limit on file size, and a closed or full output. No other file was harmed, and no page was left half written.

### For the owner to decide
These are all deliberate, and documented.
1. **A swap that repeats another problem's answers is refused,** though the ticket allows any seed. `--round hard:2 --seed 7 --swap 1:7001` exits with 2, and names problem 2. Coaches will meet this with easy problems: 334 of 1,000 random swaps in `easy:6` were refused. It's the open question in NOTES.md.
2. **A second `--swap` drops the first with no warning,** as the ticket asks. `--round easy:1,hard:1 --seed 7 --swap 2:4 --swap 1:5` exits with 0, and leaves problem 2 as it was. A coach who meant both has to notice that in the caption, the table or the files' names.
3. **A font wider than DejaVu Sans doesn't fit.** With DejaVu Sans Mono forced, the sheet's story and questions and the key's explanation run past the margin. The pages ask for Helvetica or Arial, so few users should see this.

## 2027-01-09, at 424520b (a second look, at the same code)

**No bug was found.**

### What was tried, on the built program
- **Pictures as pixels.** Chromium painted the blocks of 1,200 sheets, which were then read in gray. Every square was wholly dark or wholly light, the dark ones matched the story's number of tunnels, and solving from them gave the program's answers. A few sheets and keys were also read by eye.
- **Printing.** In Chromium, a single puzzle's SVG sheet and key each took one page on Letter, A4 and Legal, and on Letter with margins of 0 and 1 inch. They take two in landscape. A round with a swap kept its number of pages in all of those, landscape too. The four PDFs that were opened had nothing cut off. No other browser was at hand.
- **Seeds against each other.** In 15,000 seeds of each grade, those that are 1, 2, 256, 1,000 or 4,096 apart shared a block about as often as chance would have it. So did 500 pairs of each grade for each of four high bits. The slowest puzzle took 0.1 s.
- **Real faults while saving.** 420 runs each had one system call fail, or were killed or interrupted at it. No page was left half written, no sheet lacked its key, and no run exited with 0 unless both were whole. Running it again always saved both, and left no stray file.
- **Surroundings.** A 3 MB key came whole through a non-blocking pipe, terminal and socket whose reader was late. Also tried: an empty environment, a Turkish locale, a deleted current folder, a hard link to a page, and output sent to a page's own name.
- **Options.** Numbers that would wrap at 32 or 64 bits, 5,000 leading zeros, forms such as `0x10` and `1e3`, bytes that aren't UTF-8, missing values, and `--out` with `.` and `..` in the middle.

### For the owner to decide
These follow from documented rules, and are in addition to the three above.
1. **Rounds with the same seed share problems, even with different counts.** `--round easy:3,hard:2 --seed 7` and `--round easy:2,medium:2,hard:3 --seed 7` have four problems in common, under different file names. A coach who keeps a seed and changes the counts gets a round that the team has mostly seen. With different seeds, an easy block can still come back: 79 of 300 series of ten `easy:2,medium:3,hard:1` rounds repeated a block.
2. **A student who has the program can get the answers from the sheet.** The students' file holds none, but each sheet shows its grade and seed, and `--grade hard --seed 7000 --print answers` does the rest. That matters only if a round is scored or taken home.
3. **Saving again replaces a page that the coach has edited, with no warning.** After a line was added to `block-medium-1-key.svg`, `--seed 1` exited with 0, and the line was gone.

# Reviews

## 2027-01-09, at ba203bd (after `--swap`)

**No bug was found.**

### What was tried, on the built program
- **Puzzles.** A separate solver read 2,020 sheets of each grade from their pictures alone, including the 20 largest seeds, and let paint flow in. It agreed with the answers, and with each key's layers, crossings and totals. Every block was in one piece, and had crossings only above easy, where it always had some. Listing every easy block gave the 612 blocks and 20 sets of answers that NOTES.md states.
- **Rounds and swaps.** 300 random rounds were rebuilt from single puzzles, and each was given a swap with a seed of up to 20 digits. In the 205 that were accepted, the text, the table and every sheet and key matched. The other 95 would have repeated another problem's answers.
- **Searches that might not end.** The slowest of 6,000 rounds of 30 problems, a third of them with all 20 easy ones, was chosen in 0.07 s.
- **Options.** Signs, spaces, leading zeros, other scripts' digits, empty parts, each end of each range, repeats, and options that can't go together.
- **Layout.** Three rounds of 30, with swaps of up to 20 digits and the fullest hard key, were measured in Chromium, in Arial's widths and in DejaVu Sans. No words overlapped or left the page's margins or their cells. The round with the longest swap printed on 30 and 31 pages. No other browser was at hand.
- **Saving.** Odd folder names, the same round twice, 24 runs at once, a file cut short, a folder, pipe or link under a page's name, a limit on file size, and a closed or full output. No other file was harmed, and no page was left half written.

### For the owner to decide
These are all deliberate, and documented.
1. **A swap that repeats another problem's answers is refused,** though the ticket allows any seed. `--round hard:2 --seed 7 --swap 1:7001` exits with 2, and names problem 2. Coaches will meet this with easy problems: 334 of 1,000 random swaps in `easy:6` were refused. It's the open question in NOTES.md.
2. **A second `--swap` drops the first with no warning,** as the ticket asks. `--round easy:1,hard:1 --seed 7 --swap 2:4 --swap 1:5` exits with 0, and leaves problem 2 as it was. A coach who meant both has to notice that in the caption, the table or the files' names.
3. **A font wider than DejaVu Sans doesn't fit.** With DejaVu Sans Mono forced, the sheet's story and questions and the key's explanation run past the margin. The pages ask for Helvetica or Arial, so few users should see this.

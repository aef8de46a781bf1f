#!/bin/sh
# Runs the built program, $PROGRAM, in an empty folder.
set -eu

"$PROGRAM" --help | grep -q usage
"$PROGRAM" --help | grep -qF -e "--round easy:2,medium:3,hard:1"
"$PROGRAM" --help | grep -qF -e "--swap 6:4"

# Pages that are made one at a time are the same as those that are saved together.
largest=18446744073709551615
for grade in easy medium hard; do
  "$PROGRAM" --grade $grade --seed $largest --out club/pages > /dev/null
  for page in sheet key; do
    "$PROGRAM" --grade $grade --seed $largest --print $page > page.svg
    cmp page.svg club/pages/block-$grade-$largest-$page.svg
    grep -qF "grade $grade, seed $largest" page.svg
  done
done

# With no options, it saves two pages here.
"$PROGRAM" > /dev/null
test "$(ls block-medium-*.svg | wc -l)" -eq 2

# The largest round is saved here, just as it's printed.
"$PROGRAM" --round hard:30 --seed 999999 > /dev/null
for page in sheet key; do
  "$PROGRAM" --round hard:30 --seed 999999 --print $page | cmp - block-round-e0m0h30-999999-$page.html
done

# So is the largest swap.
swapped="--round hard:30 --seed 999999 --swap 30:$largest"
"$PROGRAM" $swapped > /dev/null
for page in sheet key; do
  "$PROGRAM" $swapped --print $page | cmp - block-round-e0m0h30-999999-p30s$largest-$page.html
done

# A round that's refused saves nothing, and makes no folder.
for options in "-r easy:21" "-r easy:1 -g easy" "-r easy:1 -s 1000000" \
  "-r easy:1 --swap 1:4" "-r easy:1 -s 7 --swap 2:4" "-r easy:2 -s 7 --swap 2:7000"; do
  status=0
  "$PROGRAM" $options --out refused 2> /dev/null || status=$?
  test $status -eq 2
  test ! -e refused
done

# The folder may be a link to somewhere else, such as a shared drive.
mkdir home drive
ln -s ../drive home/club
(cd home && "$PROGRAM" --grade easy --seed 3 --out club > /dev/null)
test -s drive/block-easy-3-sheet.svg
(cd home && "$PROGRAM" --round easy:1 --seed 3 --out club > /dev/null)
test -s drive/block-round-e1m0h0-3-sheet.html

# Output that's lost to a full disk is an ordinary failure, and not a crash.
if [ -c /dev/full ]; then
  for options in "--print key" "--out full" "--round easy:1 --print answers"; do
    status=0
    "$PROGRAM" $options > /dev/full 2> errors || status=$?
    test $status -eq 1
    grep -q "the disk is full" errors
  done
fi

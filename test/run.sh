#!/bin/sh
# Runs the built program, $PROGRAM, in an empty folder.
set -eu

"$PROGRAM" --help | grep -q usage

# Pages that are made one at a time are the same as those that are saved together.
largest=18446744073709551615
for grade in easy medium hard; do
  "$PROGRAM" --grade $grade --seed $largest --out club/pages > /dev/null
  for page in sheet key; do
    "$PROGRAM" --grade $grade --seed $largest --print $page > page.svg
    cmp page.svg club/pages/block-$grade-$largest-$page.svg
    grep -qF "grade $grade, seed $largest" page.svg
  done
done

# With no options, it saves two pages here.
"$PROGRAM" > /dev/null
test "$(ls block-medium-*.svg | wc -l)" -eq 2

# The folder may be a link to somewhere else, such as a shared drive.
mkdir home drive
ln -s ../drive home/club
(cd home && "$PROGRAM" --grade easy --seed 3 --out club > /dev/null)
test -s drive/block-easy-3-sheet.svg

# Output that's lost to a full disk is an ordinary failure, and not a crash.
if [ -c /dev/full ]; then
  for options in "--print key" "--out full"; do
    status=0
    "$PROGRAM" $options > /dev/full 2> errors || status=$?
    test $status -eq 1
    grep -q "the disk is full" errors
  done
fi

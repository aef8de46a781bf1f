#!/bin/sh
# Runs the built program, $PROGRAM, in an empty folder.
set -eu

"$PROGRAM" --grade hard --seed 7 > sheet.svg
grep -qF 'grade hard, seed 7' sheet.svg
"$PROGRAM" --help | grep -q usage

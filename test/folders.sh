#!/bin/sh
# Wherever the built program is run, and however a folder is named, both pages end up in the folder
# that the shell would reach by that name, and nowhere else. This needs real links and real limits.
set -eu

top=$(pwd -P)
for page in sheet key; do "$PROGRAM" --grade easy --seed 3 --print $page > $page.svg; done

make_tree() {
  rm -rf tree
  mkdir -p tree/home/club tree/drive/shared
  ln -s club tree/home/near
  ln -s ../drive tree/home/far
  ln -s "$top/tree/drive/shared" tree/home/absolute
  ln -s far/shared tree/home/chain
}

# Runs in the folder $1, with the options after $2, and expects the pages in the folder $2.
expect_saved() {
  from=$1 folder=$2
  shift 2
  make_tree
  (
    cd "$from" &&
      "$PROGRAM" --grade easy --seed 3 "$@" > /dev/null &&
      cmp "$top/sheet.svg" "$folder/block-easy-3-sheet.svg" &&
      cmp "$top/key.svg" "$folder/block-easy-3-key.svg" &&
      test "$(find "$top/tree" -type f | wc -l)" -eq 2
  ) || { echo "failed in $from, with: $*" >&2; exit 1; }
}

for name in . .. club near far far/shared far/.. absolute chain; do
  expect_saved "tree/home/$name" .
  for below in "" / /new /new/newer; do
    path=$name$below
    expect_saved tree/home "$path" --out "$path"
    expect_saved tree/home "$path" --out "$top/tree/home/$path"
    expect_saved tree/home "$path" "--out=$path"
    expect_saved tree/home "$path" "-o$path"
    expect_saved tree "home/$path" --out "home/$path"
    expect_saved tree/drive "../home/$path" --out "../home/$path"
  done
done

# A link that someone left under a page's name is refused, so it can't have another file replaced.
for options in "" "--out ." "--out ../home"; do
  for page in sheet key; do
    make_tree
    echo precious > tree/home/block-other.svg
    ln -s block-other.svg tree/home/block-easy-3-$page.svg
    status=0
    (cd tree/home && "$PROGRAM" --grade easy --seed 3 $options 2> /dev/null) || status=$?
    test $status -eq 1
    test "$(cat tree/home/block-other.svg)" = precious
  done
done

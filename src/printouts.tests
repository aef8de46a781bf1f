// These tests hold what earlier releases gave. If one fails, what's made today no longer matches
// what a coach has already printed, so undo the change and leave these values alone.
import crc
import ./booklet
import ./examples { drilled, round_of }
import ./key
import ./puzzle { Grade, Puzzle }
import ./sheet

fn checksum(text: Str) -> u32 { crc.crc32(0, text) }

test "a seed keeps its block from one release to the next" {
  expect Puzzle(:medium, 1).block.tunnels
    == drilled(5, [
      (:top, 1, 1),
      (:top, 2, 3),
      (:front, 2, 2),
      (:left, 3, 1),
      (:left, 1, 2),
    ]).tunnels
}

// A block's side, and then its tunnels in the order of their letters.
fn outline(grade: Grade, seed: u64) -> Text {
  block = Puzzle(grade, seed).block
  tunnels = block.tunnels.map(tunnel => "{tunnel.face.name} {tunnel.first} {tunnel.second}")
  "{block.side}: {tunnels.join(", ")}"
}

test outline {
  :easy, 0                 => "5: top 2 3, front 3 1, left 1 1, left 2 3"
  :easy, 999_999           => "5: top 3 3, front 1 2, left 3 2"
  :easy, u64.max_value()   => "5: top 2 1, front 3 3, front 1 2, left 2 1"
  :medium, 0               => "5: top 3 3, top 2 1, front 3 3, front 2 1, left 1 3"
  :medium, 999_999         => "5: top 1 3, front 3 1, front 1 2, left 3 1, left 2 3"
  :medium, u64.max_value() => "5: top 3 1, front 3 3, left 3 3, left 1 3"
  :hard, 0                 => "7: top 1 3, top 1 1, top 4 3, front 3 3, left 3 4, left 4 1"
  :hard, u64.max_value()   => "6: top 2 1, front 1 1, front 4 1, left 1 4, left 1 2, left 4 4"
}

// The blocks of 300 small seeds, and of 64 that have one bit each. A change to `puzzle.suits` may
// only move the few seeds that drew a rare block, so this takes many.
fn many_blocks(grade: Grade) -> Text {
  seeds = List.filled_by(300, n => u64(n)) + List.filled_by(64, bit => u64(1) << bit)
  seeds.map(seed => outline(grade, seed)).join("\n")
}

test "many seeds of each grade keep their blocks" {
  expect Grade.all.map(grade => checksum(many_blocks(grade)))
    == [3_003_538_206, 1_265_356_800, 3_079_787_424]
}

fn first_ten_files(grade: Grade, file_of: fn(Puzzle) -> Text) -> Text {
  List.filled_by(10, seed => file_of(Puzzle(grade, u64(seed)))).join("")
}

test "a single puzzle's pages stay exactly as they are" {
  expect Grade.all.map(grade => checksum(first_ten_files(grade, sheet.svg_file)))
    == [2_924_112_244, 3_183_888_368, 2_891_295_919]
  expect Grade.all.map(grade => checksum(first_ten_files(grade, key.svg_file)))
    == [2_322_469_540, 953_972_231, 2_936_830_900]
}

test "a round's files stay exactly as they are" {
  (round, students, coach) = each(
    (round_of("easy:2,medium:3,hard:1", 7), 598_321_754, 2_361_524_679),
    (round_of("easy:10,medium:10,hard:10", 999_999), 2_800_935_884, 195_230_894),
    (round_of("easy:2,medium:3,hard:1", 7, "3:18446744073709551615"), 4_072_698_305, 315_231_630),
  )

  expect checksum(booklet.sheets(round)) == students and checksum(booklet.keys(round)) == coach
}

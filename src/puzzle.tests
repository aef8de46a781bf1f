import crc
import ./examples { drilled }
import ./model { Model }

// Checks a puzzle against the spec and README.md, by the model.
fn expect_rules(grade: Grade, seed: u64) {
  block = Puzzle(grade, seed).block
  model = Model.of(block)
  expect model.is_one_piece()
  expect Face.all.all(face => block.tunnels.any(tunnel => tunnel.face == face))

  // No question has 0 for its answer.
  paint = model.dip()
  expect [1, 2, 3].all(faces => paint.any((_, count) => count == faces))

  (side, tunnels) = (block.side, block.tunnels.size)
  crossings = model.drilled_by.count((_, through) => through.size >= 2)
  triples = model.drilled_by.count((_, through) => through.size == 3)
  match grade {
    :easy => expect side == 5 and 3 <= tunnels <= 4 and crossings == 0
    :medium => expect 5 <= side <= 6 and 4 <= tunnels <= 5 and 1 <= crossings <= 3 and triples == 0
    :hard =>
      expect 6 <= side <= 7 and 6 <= tunnels <= 8 and 4 <= crossings <= 6 and 1 <= triples <= 2
  }
}

test "any seed gives a puzzle that keeps the rules" (grade: Grade, seed: u64) {
  expect_rules(grade, seed)
}

test "the line of answers has the model's, in order" (grade: Grade, seed: u64) {
  puzzle = Puzzle(grade, seed)
  [remain, one, two, three] = Model.of(puzzle.block).answers() else panic("not four answers")
  expect puzzle.answer_line() == "{grade.name}, seed {seed}: {remain} {one} {two} {three}\n"
}

test "the largest seed gives a puzzle" { expect_rules(each(Grade.all), u64.max_value()) }

test "seeds reach every side and every number of tunnels of a grade" {
  (grade, combinations) = each((Grade.easy, 2), (Grade.medium, 4), (Grade.hard, 6))
  blocks = List.filled_by(60, seed => Puzzle(grade, u64(seed)).block)
  expect Set.of(blocks.map(block => (block.side, block.tunnels.size))).size == combinations
}

test "a block with a loose cube is turned down, though its crossings suit the grade" {
  block = drilled(7, [
    (:top, 1, 2),
    (:top, 3, 2),
    (:front, 2, 1),
    (:front, 2, 3),
    (:left, 1, 2),
    (:left, 3, 2),
    (:front, 4, 2),
  ])

  expect Grade.medium.crossings.has(counting.crossings(block).size)
  expect not suits(block, :medium)
}

test "a block with no cube that has one painted face is turned down" {
  block = drilled(4, [(:top, 1, 1), (:front, 1, 2), (:left, 2, 2)])
  expect not suits(block, :easy)
  expect_rules(:easy, 33)
}

// Sheets that were printed earlier depend on this.
test "a seed keeps its block from one release to the next" {
  expect Puzzle(:medium, 1).block.tunnels
    == drilled(5, [
      (:top, 1, 1),
      (:top, 2, 3),
      (:front, 2, 2),
      (:left, 3, 1),
      (:left, 1, 2),
    ]).tunnels
}

// A block's side, and then its tunnels in the order of their letters.
fn outline(grade: Grade, seed: u64) -> Text {
  block = Puzzle(grade, seed).block
  tunnels = block.tunnels.map(tunnel => "{tunnel.face.name} {tunnel.first} {tunnel.second}")
  "{block.side}: {tunnels.join(", ")}"
}

// A checksum of the blocks of 300 small seeds, and of 64 that have one bit each.
fn fingerprint(grade: Grade) -> u32 {
  seeds = List.filled_by(300, n => u64(n)) + List.filled_by(64, bit => u64(1) << bit)
  crc.crc32(0, seeds.map(seed => outline(grade, seed)).join("\n"))
}

// The next two tests hold what the first release gave. If one fails, a key that's made today no
// longer answers a sheet that was printed then, so undo the change and leave these values alone.
test outline {
  :easy, 0                 => "5: top 2 3, front 3 1, left 1 1, left 2 3"
  :easy, 999_999           => "5: top 3 3, front 1 2, left 3 2"
  :easy, u64.max_value()   => "5: top 2 1, front 3 3, front 1 2, left 2 1"
  :medium, 0               => "5: top 3 3, top 2 1, front 3 3, front 2 1, left 1 3"
  :medium, 999_999         => "5: top 1 3, front 3 1, front 1 2, left 3 1, left 2 3"
  :medium, u64.max_value() => "5: top 3 1, front 3 3, left 3 3, left 1 3"
  :hard, 0                 => "7: top 1 3, top 1 1, top 4 3, front 3 3, left 3 4, left 4 1"
  :hard, u64.max_value()   => "6: top 2 1, front 1 1, front 4 1, left 1 4, left 1 2, left 4 4"
}

// A change to `suits` may only move the few seeds that drew a rare block, so this takes many.
test fingerprint {
  :easy   => 3_003_538_206
  :medium => 1_265_356_800
  :hard   => 3_079_787_424
}

import ./examples { drilled }
import ./model { Model }

// Checks a puzzle against the spec and README.md, by the model.
fn expect_rules(grade: Grade, seed: u64) {
  block = Puzzle(grade, seed).block
  model = Model.of(block)
  expect model.is_one_piece()
  expect Face.all.all(face => block.tunnels.any(tunnel => tunnel.face == face))

  // No question has 0 for its answer.
  paint = model.dip()
  expect [1, 2, 3].all(faces => paint.any((_, count) => count == faces))

  (side, tunnels) = (block.side, block.tunnels.size)
  crossings = model.drilled_by.count((_, through) => through.size >= 2)
  triples = model.drilled_by.count((_, through) => through.size == 3)
  match grade {
    :easy => expect side == 5 and 3 <= tunnels <= 4 and crossings == 0
    :medium => expect 5 <= side <= 6 and 4 <= tunnels <= 5 and 1 <= crossings <= 3 and triples == 0
    :hard =>
      expect 6 <= side <= 7 and 6 <= tunnels <= 8 and 4 <= crossings <= 6 and 1 <= triples <= 2
  }
}

test "any seed gives a puzzle that keeps the rules" (grade: Grade, seed: u64) {
  expect_rules(grade, seed)
}

test "the line of answers has the model's, in order" (grade: Grade, seed: u64) {
  puzzle = Puzzle(grade, seed)
  [remain, one, two, three] = Model.of(puzzle.block).answers() else panic("not four answers")
  expect puzzle.answer_line() == "{grade.name}, seed {seed}: {remain} {one} {two} {three}\n"
}

test "the largest seed gives a puzzle" { expect_rules(each(Grade.all), u64.max_value()) }

test "seeds reach every side and every number of tunnels of a grade" {
  (grade, combinations) = each((Grade.easy, 2), (Grade.medium, 4), (Grade.hard, 6))
  blocks = List.filled_by(60, seed => Puzzle(grade, u64(seed)).block)
  expect Set.of(blocks.map(block => (block.side, block.tunnels.size))).size == combinations
}

test "a block with a loose cube is turned down, though its crossings suit the grade" {
  block = drilled(7, [
    (:top, 1, 2),
    (:top, 3, 2),
    (:front, 2, 1),
    (:front, 2, 3),
    (:left, 1, 2),
    (:left, 3, 2),
    (:front, 4, 2),
  ])

  expect Grade.medium.crossings.has(counting.crossings(block).size)
  expect not suits(block, :medium)
}

test "a block with no cube that has one painted face is turned down" {
  block = drilled(4, [(:top, 1, 1), (:front, 1, 2), (:left, 2, 2)])
  expect not suits(block, :easy)
}

// If the easy grade allowed a side of 4, this seed would pick it, and its search would never end.
test "an easy seed doesn't pick a side that no block suits" { expect_rules(:easy, 33) }

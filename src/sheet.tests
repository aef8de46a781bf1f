import ./puzzle { Grade }
import ./reading
import ./student

test "the sheet states the puzzle and asks its four questions" {
  puzzle = Puzzle(each(Grade.all), 1)
  (side, tunnels) = (puzzle.block.side, puzzle.block.tunnels.size)
  words = reading.prose(svg_file(puzzle))
  expect words.contains("A {side} × {side} × {side} block")
  expect words.contains("{tunnels} tunnels are drilled")
  expect words.contains("every wall inside the tunnels")
  expect words.contains(
    "1. How many small cubes remain? 2. How many have exactly 1 painted face? "
      + "3. How many have exactly 2 painted faces? 4. How many have exactly 3 painted faces?"
  )
}

test "the sheet's picture shows every tunnel, and no others" (grade: Grade, seed: u64) {
  puzzle = Puzzle(grade, seed)
  seen = student.look_at(svg_file(puzzle))
  expect seen.side == puzzle.block.side and seen.openings.size == puzzle.block.tunnels.size
  for tunnel in puzzle.block.tunnels { expect seen.openings.get(tunnel) == "" }
}

test "the sheet has a blank square for every cell, drilled or not" (grade: Grade, seed: u64) {
  puzzle = Puzzle(grade, seed)
  (_, page) = reading.split_off_picture(svg_file(puzzle))
  (texts, boxes) = (reading.texts(page), reading.rectangles(page))
  expect boxes.size == puzzle.block.side.pow(3)
  for cell in puzzle.block.cells() {
    box = reading.rectangle_at(
      boxes,
      student.find_square(texts, (cell.layer, cell.row, cell.column)),
    )
    expect box.fill == "white" and not texts.any(text => reading.is_within(text.at, box.area))
  }
}

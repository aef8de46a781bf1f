import ./block { Side }
import ./examples { Attempt, drilled, drilled_where_possible, sponge }
import ./model { Model }

// How many cubes have 0 to 6 painted faces.
fn tally(block: Block) -> List<Int> {
  List.filled_by(7, faces => with_paint(block, block.cubes(), faces))
}

expect tally(Block.solid(5)) == [27, 54, 36, 8, 0, 0, 0]

// Worked by hand. On each face, the four cubes around the opening gain a second painted face.
// Inside, twelve cubes line two tunnels each, and eight touch none.
expect tally(drilled(5, [(:top, 2, 2), (:front, 2, 2), (:left, 2, 2)])) == [8, 24, 72, 8, 0, 0, 0]

test "a cube that two tunnels share is added back once" {
  subtraction = Subtraction.of(drilled(5, [(:top, 1, 3), (:left, 1, 3), (:front, 3, 3)]))
  expect subtraction.crossings
    == [Crossing { cell: Cell { layer: 3, row: 1, column: 3 }, tunnels: [0, 2] }]
  expect (subtraction.simple(), subtraction.corrected()) == (110, 111)
}

test "a cube that three tunnels share is added back twice" {
  subtraction = Subtraction.of(sponge())
  expect (subtraction.simple(), subtraction.correction(), subtraction.corrected()) == (18, 2, 20)
}

test "tunnels that brush past each other don't cross" {
  expect crossings(drilled(4, [(:top, 1, 1), (:front, 1, 2)])).is_empty()
}

test "the counts match a model that drills and dips" (side: Side, attempts: List<Attempt>) {
  block = drilled_where_possible(side, attempts)
  model = Model.of(block)
  paint = model.dip()
  expect block.cubes().size == model.cubes.size
  expect tally(block) == List.filled_by(7, faces => paint.count((_, count) => count == faces))

  subtraction = Subtraction.of(block)
  expect subtraction.corrected() == model.cubes.size
  expect subtraction.crossings.size == model.drilled_by.count((_, tunnels) => tunnels.size >= 2)
  for crossing in subtraction.crossings {
    cell = crossing.cell
    expect model.drilled_by.get((cell.layer, cell.row, cell.column)) == crossing.tunnels
  }
}

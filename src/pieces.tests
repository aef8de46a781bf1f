import ./block { Face, Side }
import ./examples { Attempt, drilled, drilled_where_possible, sponge }
import ./model { Model }

// Each of these takes away one neighbor of the middle cube of a block whose side is 5.
const around_the_middle: List<(Face, Int, Int)> = [
  (:top, 1, 2),
  (:top, 3, 2),
  (:front, 2, 1),
  (:front, 2, 3),
  (:left, 1, 2),
  (:left, 3, 2),
]

expect is_one_piece(sponge())

test "six tunnels can cut a cube loose" {
  block = drilled(5, around_the_middle)
  expect not is_one_piece(block)
  expect not Model.of(block).is_one_piece()
}

test "one face is enough to hold a cube" {
  var tunnels = copy around_the_middle
  _ = tunnels.remove(each(0..6))
  expect is_one_piece(drilled(5, tunnels))
}

test "it agrees with the model" (side: Side, attempts: List<Attempt>) {
  block = drilled_where_possible(side, attempts)
  expect is_one_piece(block) == Model.of(block).is_one_piece()
}

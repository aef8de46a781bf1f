import ./examples { drilled, sponge }

test "a tunnel takes one whole line of cubes, and no others" {
  tunnel = Tunnel { face: each(Face.all), first: 1, second: 3 }
  var block = Block.solid(5)
  expect block.drill(tunnel)
  expect block.cells().filter(cell => not block.has_cube(cell))
    == List.filled_by(5, depth => tunnel.cell_at(depth))
}

test "an opening can't touch an edge of its face" {
  var block = Block.solid(5)
  (first, second) = each((0, 2), (4, 2), (2, 0), (2, 4), (-1, 2), (2, 5))
  expect not block.drill(Tunnel { face: each(Face.all), first, second })
  expect block.tunnels.is_empty()
}

test "an opening can't touch another on the same face" {
  var block = drilled(7, [(:top, 3, 3)])
  expect not block.drill(Tunnel { face: :top, first: each(2..5), second: each(2..5) })
  expect block.drill(Tunnel { face: :top, first: 3, second: 5 })
  expect block.drill(Tunnel { face: :top, first: 1, second: 3 })
  expect block.drill(Tunnel { face: :front, first: 3, second: 3 })
}

test "paint reaches the walls of a tunnel" {
  beside = Cell { layer: 2, row: 2, column: 1 }
  expect Block.solid(5).painted_faces(beside) == 0
  expect drilled(5, [(:top, 2, 2)]).painted_faces(beside) == 1
}

test "the sponge keeps 8 corners with three painted faces and 12 edges with four" {
  block = sponge()
  paint = block.cubes().map(cube => block.painted_faces(cube))
  expect paint.sorted() == List.filled(8, 3) + List.filled(12, 4)
}

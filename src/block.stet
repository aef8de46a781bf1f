// A big cube made of small ones, and the tunnels that are drilled through it.

// A tunnel needs a wall on each side, so the smallest block has a side of 3. The largest is the
// hardest grade's.
pub type Side = Int where 3 <= it <= 7

// The place of a small cube. Layers count from the top, rows from the front and columns from the
// left, all from 0.
pub data Cell { layer: Int, row: Int, column: Int }

// The three faces that the picture shows. They meet at the cell whose numbers are all 0.
pub type Face = top | front | left

// A tunnel is drilled straight in from a visible face. `first` and `second` place its opening on
// that face: they're the two numbers of a Cell that don't change along the tunnel.
pub data Tunnel { face: Face, first: Int, second: Int }

pub type Block { pub readonly side: Side, pub readonly tunnels: List<Tunnel> }
  // No tunnel is a groove along the outside.
  claim every tunnel in @tunnels { tunnel.fits(@side) }
  // Each tunnel has an opening of its own.
  claim every i in 0..@tunnels.size {
    every j in 0..i { not @tunnels[i].crowds(@tunnels[j]) }
  }

pub spec fn share_a_face(a: Cell, b: Cell) -> Bool {
  (a.layer - b.layer).abs() + (a.row - b.row).abs() + (a.column - b.column).abs() == 1
}

// The six cells that share a face with this one.
pub fn Cell.neighbors(self) -> [Cell; 6] {
  claim every other: Cell {
    result.count(each => each == other) == Int(share_a_face(self, other))
  }

  [
    Cell { ..self, layer: @layer - 1 },
    Cell { ..self, layer: @layer + 1 },
    Cell { ..self, row: @row - 1 },
    Cell { ..self, row: @row + 1 },
    Cell { ..self, column: @column - 1 },
    Cell { ..self, column: @column + 1 },
  ]
}

// The tunnel's cell that is `depth` cubes behind its opening.
pub fn Tunnel.cell_at(self, depth: Int) -> Cell {
  match @face {
    :top => Cell { layer: depth, row: @first, column: @second }
    :front => Cell { layer: @first, row: depth, column: @second }
    :left => Cell { layer: @first, row: @second, column: depth }
  }
}

pub fn Tunnel.passes_through(self, cell: Cell) -> Bool {
  match @face {
    :top => cell.row == @first and cell.column == @second
    :front => cell.layer == @first and cell.column == @second
    :left => cell.layer == @first and cell.row == @second
  }
}

// Whether the opening is clear of the edges of its face.
pub fn Tunnel.fits(self, side: Side) -> Bool { 0 < @first < side - 1 and 0 < @second < side - 1 }

// Whether two openings touch, even at a corner, and so could be taken for one.
pub fn Tunnel.crowds(self, other: Tunnel) -> Bool {
  @face == other.face and (@first - other.first).abs() <= 1 and (@second - other.second).abs() <= 1
}

pub fn Block.solid(side: Side) -> Block { Block { side, tunnels: [] } }

// Returns false, and drills nothing, if the opening would touch an edge or another opening.
pub fn Block.drill(edit self, tunnel: Tunnel) -> Bool {
  claim result == (tunnel.fits(@side) and not (old @tunnels).any(other => tunnel.crowds(other)))
  claim @side == old @side
  claim @tunnels == if result { old @tunnels + [tunnel] } else { old @tunnels }

  if not tunnel.fits(@side) or @tunnels.any(other => tunnel.crowds(other)) { return false }
  @tunnels.push(tunnel)
  true
}

// Whether the cell held a cube before any drilling.
pub fn Block.encloses(self, cell: Cell) -> Bool {
  0 <= cell.layer < @side and 0 <= cell.row < @side and 0 <= cell.column < @side
}

pub fn Block.has_cube(self, cell: Cell) -> Bool {
  @encloses(cell) and not @tunnels.any(tunnel => tunnel.passes_through(cell))
}

// How many cubes lie between a cell and one of the visible faces.
spec fn depth_behind(face: Face, cell: Cell) -> Int {
  match face {
    :top => cell.layer
    :front => cell.row
    :left => cell.column
  }
}

// A tunnel starts on its visible face, and each step takes it one cube straight in.
pub proof fn tunnels_run_straight(tunnel: Tunnel, depth: Size) {
  claim depth_behind(tunnel.face, tunnel.cell_at(depth)) == depth
  claim share_a_face(tunnel.cell_at(depth), tunnel.cell_at(depth + 1))
}

// A tunnel is clear from its visible face to the opposite one.
pub proof fn tunnels_go_through(block: Block, tunnel: Tunnel, depth: Int) {
  require block.tunnels.has(tunnel), 0 <= depth < block.side
  claim block.encloses(tunnel.cell_at(depth)) and not block.has_cube(tunnel.cell_at(depth))
}

// There are no hidden hollows: a cube is only missing if it's straight behind an opening.
pub proof fn only_tunnels_are_missing(block: Block, cell: Cell) {
  require block.encloses(cell), not block.has_cube(cell)
  claim any tunnel in block.tunnels {
    cell == tunnel.cell_at(cell.layer)
      or cell == tunnel.cell_at(cell.row)
      or cell == tunnel.cell_at(cell.column)
  }
}

// No opening runs into an edge or into another opening: the eight cubes around it all remain.
pub proof fn openings_stand_alone(block: Block, tunnel: Tunnel, beside: Tunnel) {
  require block.tunnels.has(tunnel), beside.face == tunnel.face, beside != tunnel
  require -1 <= beside.first - tunnel.first <= 1, -1 <= beside.second - tunnel.second <= 1
  claim block.has_cube(beside.cell_at(0))
}

// No tunnel is drilled twice, so a block has as many openings as tunnels.
pub proof fn openings_differ(block: Block, earlier: Int, later: Int) {
  require 0 <= earlier < later < block.tunnels.size
  claim block.tunnels[earlier].cell_at(0) != block.tunnels[later].cell_at(0)
}

// Every cell of the block, drilled or not, from the top layer down.
pub fn Block.cells(self) -> List<Cell> {
  claim every cell: Cell { result.count(each => each == cell) == Int(@encloses(cell)) }
  claim result.size == @side * @side * @side
  claim every tunnel in @tunnels { result.count(cell => tunnel.passes_through(cell)) == @side }

  var cells = List<Cell>()
  for layer in 0..@side {
    for row in 0..@side {
      invariant @lists_up_to(cells, layer, row, 0)

      for column in 0..@side {
        invariant @lists_up_to(cells, layer, row, column)

        cells.push(Cell { layer, row, column })
      }
    }
  }

  cells
}

// Whether `cells` has each cell that comes before this place once, and no others, and so the right
// number of cells in all and in each tunnel.
spec fn Block.lists_up_to(self, cells: [Cell], layer: Int, row: Int, column: Int) -> Bool {
  every cell: Cell {
    cells.count(each => each == cell)
      == Int(@encloses(cell) and (cell.layer, cell.row, cell.column) < (layer, row, column))
  }
    and cells.size == (layer * @side + row) * @side + column
    and every tunnel in @tunnels {
      cells.count(cell => tunnel.passes_through(cell))
        == tunnel.length_up_to(@side, layer, row, column)
    }
}

// How many of the tunnel's cells come before this place.
spec fn Tunnel.length_up_to(self, side: Int, layer: Int, row: Int, column: Int) -> Int {
  if @face == :top { return layer + Int((row, column) > (@first, @second)) }
  if layer != @first {
    return if layer > @first { side } else { 0 }
  }

  if @face == :front { return row + Int(column > @second) }
  if row == @second { column } else if row > @second { side } else { 0 }
}

// The cubes that remain.
pub fn Block.cubes(self) -> List<Cell> {
  claim every cell: Cell { result.count(each => each == cell) == Int(@has_cube(cell)) }

  @cells().filter(cell => @has_cube(cell))
}

// Every tunnel is open at both ends, so the dip paints each face that isn't against another cube.
pub fn Block.painted_faces(self, cube: Cell) -> Int {
  claim result == @open_faces(cube)

  proof touching_cubes_are_neighbors(@cubes(), cube, cube.neighbors())
  cube.neighbors().count(neighbor => not @has_cube(neighbor))
}

// A cube has six faces, and each remaining cube that touches it covers one.
pub spec fn Block.open_faces(self, cube: Cell) -> Int {
  6 - @cubes().count(other => share_a_face(cube, other))
}

proof fn touching_cubes_are_neighbors(cubes: [Cell], cube: Cell, neighbors: [Cell; 6]) {
  require every other: Cell {
    neighbors.count(each => each == other) == Int(share_a_face(cube, other))
  }

  claim cubes.count(other => share_a_face(cube, other))
    == neighbors.sum(neighbor => cubes.count(each => each == neighbor))

  sum_by_rows_or_columns(
    cubes,
    neighbors,
    (other, neighbor) => Int(other == neighbor),
    other => Int(share_a_face(cube, other)),
    neighbor => cubes.count(each => each == neighbor),
  )
}

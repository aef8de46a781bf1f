// The two ways in which the key counts cubes: one at a time, and by subtraction.
import ./block { Block, Cell, Tunnel }

// A cell that two or three tunnels share. `tunnels` has their positions in the block's list.
pub data Crossing { cell: Cell, tunnels: List<Int> }

// The count of the remaining cubes that starts from the whole block.
pub data Subtraction {
  whole: Int,
  tunnel_lengths: Int,        // what simple subtraction takes away
  crossings: List<Crossing>,  // where it takes a cube away more than once
}

// How many of these cubes have exactly this many painted faces.
pub fn with_paint(block: Block, cubes: [Cell], faces: Int) -> Int {
  claim result == cubes.count(cube => block.open_faces(cube) == faces)

  cubes.count(cube => block.painted_faces(cube) == faces)
}

pub spec fn times_drilled(block: Block, cell: Cell) -> Int {
  block.tunnels.count(tunnel => tunnel.passes_through(cell))
}

// How many cells are shared by two tunnels or more.
pub spec fn shared_cells(block: Block) -> Int {
  block.cells().count(cell => times_drilled(block, cell) >= 2)
}

// How many cells are shared by three.
pub spec fn triple_cells(block: Block) -> Int {
  block.cells().count(cell => times_drilled(block, cell) == 3)
}

spec fn overcount(block: Block, cell: Cell) -> Int { max(times_drilled(block, cell) - 1, 0) }

// Whether `positions` has just those of the tunnels that pass through the cell, in order.
spec fn names_the_tunnels(block: Block, cell: Cell, positions: [Int]) -> Bool {
  positions
    == range_list(0, block.tunnels.size).filter(at => block.tunnels[at].passes_through(cell))
}

// Whether `found` has each cell that tunnels share, once and with those tunnels, and nothing else.
spec fn lists_the_crossings(block: Block, found: [Crossing]) -> Bool {
  every cell: Cell {
    found.count(crossing => crossing.cell == cell)
      == Int(block.encloses(cell) and times_drilled(block, cell) >= 2)
  }
    and every crossing in found {
      crossing.tunnels.size == times_drilled(block, crossing.cell)
        and names_the_tunnels(block, crossing.cell, crossing.tunnels)
    }
}

// The positions in the block's list of the tunnels that pass through the cell.
pub fn tunnels_through(block: Block, cell: Cell) -> List<Int> {
  claim result.size == times_drilled(block, cell)
  claim names_the_tunnels(block, cell, result)

  var found = List<Int>()
  for index, tunnel in block.tunnels {
    if tunnel.passes_through(cell) { found.push(index) }
  }

  found
}

// Every crossing, from the top layer down.
pub fn crossings(block: Block) -> List<Crossing> {
  // This follows from the next claim, but without it `puzzle.suits` takes a long search to prove
  // that tunnels intersect.
  claim every crossing in result {
    block.encloses(crossing.cell) and times_drilled(block, crossing.cell) >= 2
  }

  claim lists_the_crossings(block, result)
  claim result.size == shared_cells(block)
  claim result.count(crossing => crossing.tunnels.size == 3) == triple_cells(block)
  claim result.sum(crossing => crossing.tunnels.size - 1)
    == block.cells().sum(cell => overcount(block, cell))

  cells = block.cells()
  var found = List<Crossing>()
  for at, cell in cells {
    invariant found.sum(crossing => crossing.tunnels.size - 1)
      == cells[..at].sum(each => overcount(block, each))
    invariant every other: Cell {
      found.count(crossing => crossing.cell == other)
        == if times_drilled(block, other) >= 2 {
          cells[..at].count(each => each == other)
        } else {
          0
        }
    }

    tunnels = tunnels_through(block, cell)
    if tunnels.size >= 2 { found.push(Crossing { cell, tunnels }) }
  }

  found
}

// Simple subtraction takes this cube away once for each tunnel, but it only leaves once.
pub fn Crossing.extra_counts(self) -> Int { @tunnels.size - 1 }

pub fn Subtraction.of(block: Block) -> Subtraction {
  claim result.whole == block.cells().size
  claim result.tunnel_lengths
    == block.tunnels.sum(tunnel => block.cells().count(cell => tunnel.passes_through(cell)))
  claim lists_the_crossings(block, result.crossings)

  Subtraction {
    whole: block.side * block.side * block.side,
    tunnel_lengths: block.tunnels.size * block.side,
    crossings: crossings(block),
  }
}

pub fn Subtraction.simple(self) -> Int { @whole - @tunnel_lengths }

pub fn Subtraction.correction(self) -> Int { @crossings.sum(crossing => crossing.extra_counts()) }

pub fn Subtraction.corrected(self) -> Int { @simple() + @correction() }

// The key's two ways of counting always agree.
pub proof fn subtraction_is_right(block: Block) {
  claim Subtraction.of(block).corrected() == block.cubes().size

  cells = block.cells()
  drilling_adds_up(block, cells, block.tunnels)
  each_cell_counts_once(block, cells)
}

// Adding up cell by cell, or tunnel by tunnel, gives the same amount of drilling.
proof fn drilling_adds_up(block: Block, cells: [Cell], tunnels: [Tunnel]) {
  require every tunnel in tunnels {
    cells.count(cell => tunnel.passes_through(cell)) == block.side
  }

  claim cells.sum(cell => tunnels.count(tunnel => tunnel.passes_through(cell)))
    == tunnels.size * block.side

  sum_by_rows_or_columns(
    cells,
    tunnels,
    (cell, tunnel) => Int(tunnel.passes_through(cell)),
    cell => tunnels.count(tunnel => tunnel.passes_through(cell)),
    _ => block.side,
  )
}

proof fn each_cell_counts_once(block: Block, cells: [Cell]) {
  require every cell in cells { block.encloses(cell) }
  claim cells.count(cell => block.has_cube(cell))
    == cells.size
      - cells.sum(cell => times_drilled(block, cell))
      + cells.sum(cell => overcount(block, cell))
}

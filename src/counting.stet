// The two ways in which the key counts cubes: one at a time, and by subtraction.
import ./block { Block, Cell }

// A cell that two or three tunnels share. `tunnels` has their positions in the block's list.
pub data Crossing { cell: Cell, tunnels: List<Int> }

// The count of the remaining cubes that starts from the whole block.
pub data Subtraction {
  whole: Int,
  tunnel_lengths: Int,        // what simple subtraction takes away
  crossings: List<Crossing>,  // where it takes a cube away more than once
}

// How many of these cubes have exactly this many painted faces.
pub fn with_paint(block: Block, cubes: [Cell], faces: Int) -> Int {
  cubes.count(cube => block.painted_faces(cube) == faces)
}

pub spec fn times_drilled(block: Block, cell: Cell) -> Int {
  block.tunnels.count(tunnel => tunnel.passes_through(cell))
}

// The positions in the block's list of the tunnels that pass through the cell.
pub fn tunnels_through(block: Block, cell: Cell) -> List<Int> {
  claim result.size == times_drilled(block, cell)

  var found = List<Int>()
  for index, tunnel in block.tunnels {
    if tunnel.passes_through(cell) { found.push(index) }
  }

  found
}

// Every crossing, from the top layer down.
pub fn crossings(block: Block) -> List<Crossing> {
  claim every crossing in result {
    block.encloses(crossing.cell) and times_drilled(block, crossing.cell) >= 2
  }

  claim every cell: Cell {
    result.count(crossing => crossing.cell == cell)
      == Int(block.encloses(cell) and times_drilled(block, cell) >= 2)
  }

  cells = block.cells()
  var found = List<Crossing>()
  for at, cell in cells {
    invariant every other: Cell {
      found.count(crossing => crossing.cell == other)
        == if times_drilled(block, other) >= 2 {
          cells[..at].count(each => each == other)
        } else {
          0
        }
    }

    tunnels = tunnels_through(block, cell)
    if tunnels.size >= 2 { found.push(Crossing { cell, tunnels }) }
  }

  found
}

// Simple subtraction takes this cube away once for each tunnel, but it only leaves once.
pub fn Crossing.extra_counts(self) -> Int { @tunnels.size - 1 }

pub fn Subtraction.of(block: Block) -> Subtraction {
  Subtraction {
    whole: block.side * block.side * block.side,
    tunnel_lengths: block.tunnels.size * block.side,
    crossings: crossings(block),
  }
}

pub fn Subtraction.simple(self) -> Int { @whole - @tunnel_lengths }

pub fn Subtraction.correction(self) -> Int { @crossings.sum(crossing => crossing.extra_counts()) }

pub fn Subtraction.corrected(self) -> Int { @simple() + @correction() }

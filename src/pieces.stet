// Whether a drilled block holds together.
import graph
import ./block { Block, Cell, share_a_face }

// Tunnels stay clear of the edges, so this cube always remains.
const corner = Cell { layer: 0, row: 0, column: 0 }

// Cubes hold together by their faces, and not by an edge or a corner alone.
fn attached_cubes(block: Block, cube: Cell) -> List<Cell> {
  claim every other: Cell {
    result.has(other) == (block.has_cube(other) and share_a_face(cube, other))
  }

  cube.neighbors().filter(neighbor => block.has_cube(neighbor))
}

// However the cubes are dealt into two heaps, some cube in the corner's heap is attached to one in
// the other heap, unless that one is empty.
pub spec fn holds_together(block: Block) -> Bool {
  every heap: Set<Cell> {
    if heap.has(corner) and is_detached(block, heap) {
      every cube: Cell {
        if block.has_cube(cube) { heap.has(cube) }
      }
    }
  }
}

// No cube in the heap shares a face with a cube outside it.
spec fn is_detached(block: Block, heap: Set<Cell>) -> Bool {
  every a: Cell {
    every b: Cell {
      if heap.has(a) and block.has_cube(a) and block.has_cube(b) and share_a_face(a, b) {
        heap.has(b)
      }
    }
  }
}

pub fn is_one_piece(block: Block) -> Bool {
  claim result == holds_together(block)

  piece = graph.reachable([corner], cube => attached_cubes(block, cube))

  // The search only steps between attached cubes, so it can't leave a detached heap.
  prove is_chain(block, piece.keys())
  prove every heap: Set<Cell> {
    if heap.has(corner) and is_detached(block, heap) {
      every cube in piece.keys() { heap.has(cube) }
    }
  }

  // It takes every such step, so what it finds is itself a detached heap.
  prove piece.has(corner) and is_detached(block, piece)

  block.cubes().all(cube => piece.has(cube))
}

// Each of these is a cube, and is the corner or shares a face with an earlier one.
spec fn is_chain(block: Block, found: [Cell]) -> Bool {
  every at, cube in found {
    block.has_cube(cube)
      and (cube == corner or any earlier in 0..at { share_a_face(found[earlier], cube) })
  }
}

// Whether a drilled block holds together.
import graph
import ./block { Block, Cell }

// Tunnels stay clear of the edges, so this cube always remains.
const corner = Cell { layer: 0, row: 0, column: 0 }

// Cubes hold together by their faces, and not by an edge or a corner alone.
fn attached_cubes(block: Block, cube: Cell) -> List<Cell> {
  cube.neighbors().filter(neighbor => block.has_cube(neighbor))
}

pub fn is_one_piece(block: Block) -> Bool {
  piece = graph.reachable([corner], cube => attached_cubes(block, cube))
  block.cubes().all(cube => piece.has(cube))
}

// Draws the block as it looks from above its front left corner.
import markup
import ./block { Block, Cell, Face }
import ./svg { Area, Font, Point }

// How far the picture moves for one cube along each axis. The view is turned a little from
// isometric, in which the edges inside an opening would line up with the edges outside it.
const layer_step = Point { x: 0, y: 36 }
const row_step = Point { x: -26, y: -16 }
const column_step = Point { x: 32, y: -12 }

const outline = "#4a3418"
const number_font = Font { size: 13, color: svg.faint_ink }
const letter_font = Font { size: 17, weight: :bold, color: "white" }
const name_font = Font { size: 14, weight: :bold, color: svg.faint_ink }

// The color of bare wood on the outside of the block.
table lit(face: Face) -> Str {
  :top   => "#fbe9c6"
  :front => "#efcb8f"
  :left  => "#d9ab66"
}

// The color of a tunnel's wall. It's dark enough to read as a hole in a gray photocopy.
table shaded(face: Face) -> Str {
  :top   => "#6b4a22"
  :front => "#4a3115"
  :left  => "#2a1b0b"
}

// Where the top front left corner of a cell is drawn.
fn project(cell: Cell) -> Point {
  Point {
    x: cell.layer * layer_step.x + cell.row * row_step.x + cell.column * column_step.x,
    y: cell.layer * layer_step.y + cell.row * row_step.y + cell.column * column_step.y,
  }
}

// The corners of one face of a cell, in order around it.
fn square(cell: Cell, face: Face) -> [Point; 4] {
  (u, v) = match face {
    :top => (row_step, column_step)
    :front => (layer_step, column_step)
    :left => (layer_step, row_step)
  }

  near = project(cell)
  [near, near.moved(u.x, u.y), near.moved(u.x + v.x, u.y + v.y), near.moved(v.x, v.y)]
}

// The cell that would cover this face of a cube.
fn covering(cube: Cell, face: Face) -> Cell {
  match face {
    :top => Cell { ..cube, layer: cube.layer - 1 }
    :front => Cell { ..cube, row: cube.row - 1 }
    :left => Cell { ..cube, column: cube.column - 1 }
  }
}

// Draws from the farthest cube to the nearest, so each opening shows just what an eye would see.
fn cubes(block: Block) -> Html {
  var faces = List<Html>()
  for cube in block.cubes().reversed() {
    for face in Face.all {
      cover = covering(cube, face)
      if block.has_cube(cover) { continue }
      color = if block.encloses(cover) { shaded(face) } else { lit(face) }
      faces.push(svg.polygon(square(cube, face), color, outline))
    }
  }

  Html.join(faces)
}

fn midpoint(a: Point, b: Point) -> Point { Point { x: (a.x + b.x) / 2, y: (a.y + b.y) / 2 } }

// Numbers the cubes along an edge of the block, from 1. `corner` gives the edge's corners in turn,
// and `away` points from the edge to its labels.
fn axis(name: Str, side: Int, away: Point, corner: fn(Int) -> Cell) -> Html {
  var labels = List<Html>()
  for n in 0..side {
    center = midpoint(project(corner(n)), project(corner(n + 1)))
    labels.push(svg.label(center.moved(away.x, away.y), number_font, "{n + 1}"))
  }

  middle = midpoint(project(corner(0)), project(corner(side)))
  labels.push(svg.label(middle.moved(away.x * 4, away.y * 3), name_font, name))
  Html.join(labels)
}

fn axes(side: Int) -> [Html; 3] {
  [
    axis("layer", side, Point { x: 10, y: 0 }, n => Cell { layer: n, row: 0, column: side }),
    axis("row", side, Point { x: -6, y: 11 }, n => Cell { layer: side, row: n, column: 0 }),
    axis("column", side, Point { x: 5, y: 12 }, n => Cell { layer: side, row: 0, column: n }),
  ]
}

// The part of the plane that the block and its labels cover. The labels are to its right and below
// it.
fn view(side: Int) -> Area {
  left = side * row_step.x
  top = side * (row_step.y + column_step.y)
  Area {
    x: left - 4,
    y: top - 4,
    width: side * column_step.x - left + 66,
    height: side * layer_step.y - top + 24,
  }
}

// `on_top` has any shapes to add, in the block's own plane.
pub fn draw(block: Block, area: Area, on_top: [Html] = []) -> Html {
  svg.fitted(area, view(block.side), [cubes(block), Html.join(axes(block.side)), Html.join(on_top)])
}

// The name of the tunnel at this position in a block's list.
pub fn letter(index: Int) -> Text { "ABCDEFGHIJKLMNOPQRSTUVWXYZ"[index..index + 1] }

// The same picture, with each tunnel's letter in its opening.
pub fn draw_lettered(block: Block, area: Area) -> Html {
  var letters = List<Html>()
  for index, tunnel in block.tunnels {
    corners = square(tunnel.cell_at(0), tunnel.face)
    letters.push(svg.label(midpoint(corners[0], corners[2]), letter_font, letter(index)))
  }

  draw(block, area, on_top: letters)
}

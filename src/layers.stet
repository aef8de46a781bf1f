// Lays out a block's layers as separate grids, each seen from above with row 1 at the bottom.
import markup
import ./block { Cell, Side }
import ./paper { content_width, margin }
import ./svg { Area, Font, Point }

// The grids fill two bands across the lower half of a page, and leave at least one place spare.
const top = 572
const band_height = 226

// The room around a grid for its title and its numbers.
pub const title_height = 22
const number_width = 14
const gap = 12
const max_grid_size = 170

pub const how_to_read =
  "Each layer is seen from above, with rows numbered at the left and columns below."

const number_font = Font { size: 10, color: svg.faint_ink }

fn place(side: Side, index: Int) -> Area {
  per_band = (side + 1).ceil_div(2)
  width = content_width / per_band
  Area {
    x: margin + index % per_band * width,
    y: top + index / per_band * band_height,
    width,
    height: band_height,
  }
}

// The place after the last layer's.
pub fn spare_place(side: Side) -> Area { place(side, side) }

fn square(side: Side, cell: Cell) -> Area {
  area = place(side, cell.layer)
  size = min(area.width - number_width - gap, max_grid_size) / side
  Area {
    x: area.x + number_width + cell.column * size,
    y: area.y + title_height + (side - 1 - cell.row) * size,
    width: size,
    height: size,
  }
}

fn title(side: Side, layer: Int) -> Text {
  note = if layer == 0 { " (top)" } else if layer == side - 1 { " (bottom)" } else { "" }
  "Layer {layer + 1}{note}"
}

// A title fits in the `title_height` below `y`.
pub fn draw_title(x: Int, y: Int, words: Str) -> Html {
  svg.text(x, y + 15, Font { ..svg.body, weight: :bold }, words)
}

fn labels(side: Side, layer: Int) -> Html {
  area = place(side, layer)
  var parts: List<Html> = [draw_title(area.x + number_width, area.y, title(side, layer))]
  for n in 0..side {
    row = square(side, Cell { layer, row: n, column: 0 })
    column = square(side, Cell { layer, row: 0, column: n })
    beside = Point { x: row.x - 8, y: row.center().y }
    below = Point { x: column.center().x, y: column.y + column.height + 9 }
    parts.push(svg.label(beside, number_font, "{n + 1}"))
    parts.push(svg.label(below, number_font, "{n + 1}"))
  }

  Html.join(parts)
}

// Draws every layer. `draw_square` fills in the square for one cell.
pub fn draw(side: Side, draw_square: fn(Cell, Area) -> Html) -> Html {
  var parts = List<Html>()
  for layer in 0..side {
    parts.push(labels(side, layer))
    for row in 0..side {
      for column in 0..side {
        cell = Cell { layer, row, column }
        parts.push(draw_square(cell, square(side, cell)))
      }
    }
  }

  Html.join(parts)
}

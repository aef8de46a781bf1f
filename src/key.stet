// The page that the coach keeps: the answers, and how to reach them.
import markup
import ./block { Block, Cell }
import ./counting
import ./explanation { Explanation }
import ./layers
import ./paper { Page, margin }
import ./picture
import ./puzzle { Puzzle }
import ./sheet
import ./svg { Area, Font }

// The text to the right of the picture.
const column_left = 386
const column_right = paper.width - margin

const tunnel_color = "#3a2a17"
const crossing_color = "#b81a26"

table paint_color(faces: Int) -> Str {
  0    => "#f4f1ea"
  1    => "#c9e4f7"
  2    => "#b6e2b0"
  3    => "#fbd873"
  else => "#dcc3f0"
}

fn answer_list(puzzle: Puzzle) -> Html {
  var parts: List<Html> = [svg.text(column_left, 112, svg.heading, "Answers")]
  questions = sheet.questions()
  for index, answer in puzzle.answers() {
    y = 136 + index * 22
    parts.push(svg.text(column_left, y, Font { size: 14 }, "{index + 1}. {questions[index]}"))
    parts.push(svg.text(column_right, y, Font { ..svg.heading, anchor: :end }, "{answer}"))
  }

  Html.join(parts)
}

fn explain(explanation: Explanation) -> Html {
  width = column_right - column_left
  var y = 258
  heading_font = Font { ..svg.heading, size: 14 }
  var parts: List<Html> = [svg.text(column_left, 236, heading_font, explanation.heading)]
  for words in explanation.simple {
    parts.push(svg.paragraph(column_left, edit y, width, svg.body, words))
  }

  y += 4
  for line in explanation.crossings {
    parts.push(svg.text(column_left, y, Font { ..svg.small, color: crossing_color }, line))
    y += 18
  }

  y += 4
  parts.push(svg.paragraph(column_left, edit y, width, svg.body, explanation.conclusion))
  Html.join(parts)
}

// A cube shows its number of painted faces, and a drilled cell the letters of its tunnels.
fn layer_square(block: Block, cell: Cell, area: Area) -> Html {
  if block.has_cube(cell) {
    faces = block.painted_faces(cell)
    return svg.tile(area, paint_color(faces), Font { size: area.height * 55 / 100 }, "{faces}")
  }

  tunnels = counting.tunnels_through(block, cell)
  color = if tunnels.size > 1 { crossing_color } else { tunnel_color }
  size = area.height * 2 / (tunnels.size + 2)
  letters = tunnels.map(tunnel => picture.letter(tunnel)).join("")
  svg.tile(area, color, Font { size, weight: :bold, color: "white" }, letters)
}

fn layer_guide(block: Block) -> Html {
  crossing = if counting.crossings(block).is_empty() {
    ""
  } else {
    ", and a red one is where tunnels cross"
  }

  note = "{layers.how_to_read} "
    + "A number is how many faces of that cube are painted, counting the walls of the tunnels beside, "
    + "above and below it. A dark square is drilled out by the tunnel with that letter{crossing}."

  var y = 522
  Html.join([
    svg.text(margin, 500, svg.heading, "Layer by layer"),
    svg.paragraph(margin, edit y, paper.content_width, svg.small, note),
  ])
}

const faces_of_a_cube = 6

data Totals {
  columns: List<Int>,      // each number of painted faces that some cube has
  rows: List<List<Text>>,  // the headings first; a row has its name, those columns and their sum
}

// One row of the totals: how many of these cubes have each number of painted faces, and their sum.
fn totals_row(block: Block, name: Str, cubes: [Cell], columns: [Int]) -> List<Text> {
  var row: List<Text> = [name]
  for faces in columns { row.push("{counting.with_paint(block, cubes, faces)}") }
  row.push("{cubes.size}")
  row
}

// Adds up the layers, with a row for each layer and a last row for the whole block.
fn Totals.of(block: Block) -> Totals {
  cubes = block.cubes()
  var columns = List<Int>()
  for faces in 0..=faces_of_a_cube {
    if counting.with_paint(block, cubes, faces) > 0 { columns.push(faces) }
  }

  var rows: List<List<Text>> = [[""] + columns.map(faces => "{faces}") + ["all"]]
  for layer in 0..block.side {
    rows.push(totals_row(block, "L{layer + 1}", cubes.filter(cube => cube.layer == layer), columns))
  }

  rows.push(totals_row(block, "all", cubes, columns))
  Totals { columns, rows }
}

// The table sits among the layers, so its title and its top line up with theirs.
fn Totals.draw(self, area: Area) -> Html {
  (top, width, height) = (area.y + layers.title_height, area.width / @rows[0].size, 19)
  var parts: List<Html> = [layers.draw_title(area.x, area.y, "Totals by painted faces")]
  for down, row in @rows {
    is_bold = down == 0 or down == @rows.size - 1
    font = Font { size: 10, weight: if is_bold { :bold } else { :normal } }
    for across, entry in row {
      color = if is_bold and @columns.get(across - 1) is some(faces) {
        paint_color(faces)
      } else {
        "white"
      }

      box = Area { x: area.x + across * width, y: top + down * height, width, height }
      parts.push(svg.tile(box, color, font, entry))
    }
  }

  Html.join(parts)
}

pub fn page(puzzle: Puzzle) -> Page {
  block = puzzle.block
  content: List<Html> = [
    picture.draw_lettered(block, Area { x: margin, y: 100, width: 330, height: 360 }),
    answer_list(puzzle),
    explain(Explanation.of(block)),
    layer_guide(block),
    layers.draw(block.side, (cell, area) => layer_square(block, cell, area)),
    Totals.of(block).draw(layers.spare_place(block.side)),
  ]

  Page { title: "Key to the Drilled and Painted Block", caption: puzzle.caption(), content }
}

pub fn svg_file(puzzle: Puzzle) -> Text { page(puzzle).svg_file() }

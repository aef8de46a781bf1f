// The page that a student gets.
import markup
import ./layers
import ./paper { Page, content_width, margin }
import ./picture
import ./puzzle { Puzzle, asked_faces }
import ./svg { Area, Font, Point }

const story_font = Font { size: 14 }

// As in "2 painted faces".
pub fn faces_in_words(faces: Int) -> Text { faces.with_noun("painted face", "painted faces") }

// The key uses the same words, in the same order.
pub fn questions() -> List<Text> {
  var asked: List<Text> = ["How many small cubes remain?"]
  for faces in asked_faces { asked.push("How many have exactly {faces_in_words(faces)}?") }

  asked
}

fn story(puzzle: Puzzle) -> Text {
  side = puzzle.block.side
  "A {side} × {side} × {side} block is built from small cubes. Then {puzzle.block.tunnels.size} tunnels "
    + "are drilled through it, one at each dark opening in the picture. Each tunnel is one cube "
    + "wide and runs straight through to the opposite face. What is left is dipped in paint, which "
    + "covers the outside, the bottom included, and every wall inside the tunnels. When the paint "
    + "is dry, the block is taken apart."
}

fn answer_lines() -> Html {
  (left, right) = (456, paper.width - margin)
  var parts = List<Html>()
  for index, question in questions() {
    y = 222 + index * 72
    parts.push(svg.text(left, y, story_font, "{index + 1}. {question}"))
    parts.push(
      svg.line(Point { x: right - 110, y: y + 30 }, Point { x: right, y: y + 30 }, svg.ink)
    )
  }

  Html.join(parts)
}

pub fn page(puzzle: Puzzle) -> Page {
  var y = 112
  content: List<Html> = [
    svg.paragraph(margin, edit y, content_width, story_font, story(puzzle)),
    picture.draw(puzzle.block, Area { x: margin, y: 192, width: 396, height: 310 }),
    answer_lines(),
    svg.text(margin, 536, svg.heading, "Room to work"),
    svg.text(margin, 558, svg.body, layers.how_to_read),
    layers.draw(puzzle.block.side, (_, area) => svg.rectangle(area, "white")),
  ]

  Page { title: "The Drilled and Painted Block", caption: puzzle.caption(), content }
}

pub fn svg_file(puzzle: Puzzle) -> Text { page(puzzle).svg_file() }

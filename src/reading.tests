// Reads an SVG file back, so that tests can check what a person would see. The program writes one
// element on each line.
import ./svg { Point }

pub data Polygon { corners: List<Point>, fill: Text }
pub data Words { at: Point, words: Text }

fn attribute(line: Str, name: Str) -> Text {
  (_, some(rest)) = line.cut_text(" {name}='") else panic("no {name} in {line}")
  rest.cut('\'').0
}

fn number(digits: Str) -> Int { digits.to_int() else panic("{digits} isn't a number") }

pub fn polygons(file: Str) -> List<Polygon> {
  file.lines().filter(line => line.starts_with("<polygon")).map(line => {
    corners = attribute(line, "points").split(' ').map(pair => {
      (x, some(y)) = pair.cut(',') else panic("{pair} isn't a point")
      Point { x: number(x), y: number(y) }
    })

    Polygon { corners, fill: attribute(line, "fill") }
  })
}

pub fn texts(file: Str) -> List<Words> {
  file.lines().filter(line => line.starts_with("<text")).map(line => {
    (_, some(rest)) = line.cut('>') else panic("no end to the tag in {line}")
    at = Point { x: number(attribute(line, "x")), y: number(attribute(line, "y")) }
    Words { at, words: rest.trim_suffix("</text>") }
  })
}

// Splits a page into its one picture, which has coordinates of its own, and everything else.
pub fn split_off_picture(file: Str) -> (Text, Text) {
  expect file.count("<svg ") == 2
  (before, some(rest)) = file.cut_text("\n<svg ") else panic("the page has no picture")
  (picture, some(after)) = rest.cut_text("</svg>\n") else panic("the picture has no end")
  ("<svg {picture}</svg>\n", "{before}\n{after}")
}

// All of the file's words, as one line.
pub fn prose(file: Str) -> Text { texts(file).map(text => text.words).join(" ") }

// Whether a convex polygon covers the point, which it does if the point is on one side of all its
// edges.
pub fn Polygon.covers(self, point: Point) -> Bool {
  turns = List.filled_by(@corners.size, i => {
    (a, b) = (@corners[i], @corners[(i + 1) % @corners.size])
    (b.x - a.x) * (point.y - a.y) - (b.y - a.y) * (point.x - a.x)
  })

  turns.all(turn => turn >= 0) or turns.all(turn => turn <= 0)
}

// The color that shows at a point, which is that of the last polygon to cover it.
pub fn color_at(shapes: [Polygon], point: Point) -> Text {
  shapes.last_where(shape => shape.covers(point))?.fill else "none"
}

// Whether a color such as #4a3115 is darker than middle gray.
pub fn is_dark(color: Str) -> Bool {
  channels =
    [1, 3, 5].map(at => color[at..at + 2].parse_digits(16) else panic("{color} isn't a color"))
  channels.sum() < 3 * 128
}

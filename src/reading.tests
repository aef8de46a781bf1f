// Reads an SVG file back, so that tests can check what a person would see. The program writes one
// element on each line.
import ./lettering
import ./svg { Area, Point }

pub data Polygon { corners: List<Point>, fill: Text, stroke: Text }
pub data Rectangle { area: Area, fill: Text }
pub data Words { at: Point, words: Text, size: Int, is_bold: Bool, color: Text, anchor: Text }

fn attribute(line: Str, name: Str) -> Text {
  (_, some(rest)) = line.cut_text(" {name}='") else panic("no {name} in {line}")
  rest.cut('\'').0
}

fn number(digits: Str) -> Int { digits.to_int() else panic("{digits} isn't a number") }

pub fn polygons(file: Str) -> List<Polygon> {
  file.lines().filter(line => line.starts_with("<polygon")).map(line => {
    corners = attribute(line, "points").split(' ').map(pair => {
      (x, some(y)) = pair.cut(',') else panic("{pair} isn't a point")
      Point { x: number(x), y: number(y) }
    })

    Polygon { corners, fill: attribute(line, "fill"), stroke: attribute(line, "stroke") }
  })
}

fn area_of(line: Str) -> Area {
  numbers = ["x", "y", "width", "height"].map(name => number(attribute(line, name)))
  Area { x: numbers[0], y: numbers[1], width: numbers[2], height: numbers[3] }
}

// Leaves out the white background, which has no place of its own.
pub fn rectangles(file: Str) -> List<Rectangle> {
  file.lines().filter(line => line.starts_with("<rect x=")).map(line => {
    Rectangle { area: area_of(line), fill: attribute(line, "fill") }
  })
}

pub fn texts(file: Str) -> List<Words> {
  file.lines().filter(line => line.starts_with("<text")).map(line => {
    (_, some(rest)) = line.cut('>') else panic("no end to the tag in {line}")
    at = Point { x: number(attribute(line, "x")), y: number(attribute(line, "y")) }
    Words {
      at,
      words: rest.trim_suffix("</text>"),
      size: number(attribute(line, "font-size")),
      is_bold: attribute(line, "font-weight") == "bold",
      color: attribute(line, "fill"),
      anchor: attribute(line, "text-anchor"),
    }
  })
}

// Splits a page into its one picture, which has coordinates of its own, and everything else.
pub fn split_off_picture(file: Str) -> (Text, Text) {
  expect file.count("<svg ") == 2
  (before, some(rest)) = file.cut_text("\n<svg ") else panic("the page has no picture")
  (picture, some(after)) = rest.cut_text("</svg>\n") else panic("the picture has no end")
  ("<svg {picture}</svg>\n", "{before}\n{after}")
}

// Where a picture is on its page, and the part of its own plane that shows there.
pub fn frame(picture: Str) -> (Area, Area) {
  tag = picture.lines()[0]
  view = attribute(tag, "viewBox").words().map(word => number(word))
  (area_of(tag), Area { x: view[0], y: view[1], width: view[2], height: view[3] })
}

// What the words cover in a wide font, from their baseline to the top of a capital.
pub fn Words.area(self) -> Area {
  (width, height) = (lettering.width(@words, @size, @is_bold), @size * 72 / 100)
  before = match @anchor {
    "start" => 0
    "middle" => width / 2
    else => width
  }

  Area { x: @at.x - before, y: @at.y - height, width, height }
}

// The baseline of the first line that has these words in it.
pub fn baseline(texts: [Words], words: Str) -> Int {
  (texts.first_where(text => text.words.contains(words)) else panic("no line has {words}")).at.y
}

// All of the file's words, as one line.
pub fn prose(file: Str) -> Text { texts(file).map(text => text.words).join(" ") }

// Whether a convex polygon covers the point, which it does if the point is on one side of all its
// edges.
pub fn Polygon.covers(self, point: Point) -> Bool {
  turns = List.filled_by(@corners.size, i => {
    (a, b) = (@corners[i], @corners[(i + 1) % @corners.size])
    (b.x - a.x) * (point.y - a.y) - (b.y - a.y) * (point.x - a.x)
  })

  turns.all(turn => turn >= 0) or turns.all(turn => turn <= 0)
}

// The color that shows at a point, which is that of the last polygon to cover it.
pub fn color_at(shapes: [Polygon], point: Point) -> Text {
  shapes.last_where(shape => shape.covers(point))?.fill else "none"
}

pub fn is_within(point: Point, area: Area) -> Bool {
  area.x < point.x < area.x + area.width and area.y < point.y < area.y + area.height
}

// The one rectangle that a point is in.
pub fn rectangle_at(boxes: [Rectangle], point: Point) -> Rectangle {
  found = boxes.filter(box => is_within(point, box.area))
  expect found.size == 1
  found[0]
}

// The red, green and blue of a color such as #4a3115.
fn channels(color: Str) -> List<Int> {
  if color == "white" { return [255, 255, 255] }
  [1, 3, 5].map(at => Int(color[at..at + 2].parse_digits(16) else panic("{color} isn't a color")))
}

// Whether a color is darker than middle gray.
pub fn is_dark(color: Str) -> Bool { channels(color).sum() < 3 * 128 }

pub fn is_red(color: Str) -> Bool {
  parts = channels(color)
  parts[0] >= 160 and parts[1] < 80 and parts[2] < 80
}

// Splits a round's file into what comes before its pages, and the pages. Nothing may follow them.
pub fn split_into_pages(file: Str) -> (Text, List<Text>) {
  body = file.strip_suffix("</body>\n</html>\n") else panic("the file has no end")
  start = "<svg xmlns="
  parts = body.split_text(start).list()
  (parts[0], parts[1..].map(part => "{start}{part}"))
}

// A page of a round, taken apart.
pub data Problem {
  banner: Text,  // the elements above the shrunk page
  place: Area,   // where the shrunk page is
  alone: Text,   // the page as it would be with no banner, at its full size
}

pub fn split_off_banner(page: Str) -> Problem {
  (before, some(rest)) = page.cut_text("\n<svg ") else panic("nothing is shrunk")
  (place, view) = frame("<svg {rest}")
  expect view == Area { x: 0, y: 0, width: 816, height: 1056 }

  // The paper takes three lines.
  above = before.lines()
  (_, some(drawing)) = rest.cut('\n') else panic("the page is empty")
  alone = "{above[..3].join("\n")}\n{drawing.trim_suffix("</svg>\n")}"
  Problem { banner: above[3..].join("\n"), place, alone }
}

// Where each straight line starts and ends.
pub fn lines(file: Str) -> List<(Point, Point)> {
  file.lines().filter(line => line.starts_with("<line")).map(line => {
    ends = ["x1", "y1", "x2", "y2"].map(name => number(attribute(line, name)))
    (Point { x: ends[0], y: ends[1] }, Point { x: ends[2], y: ends[3] })
  })
}

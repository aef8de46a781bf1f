// Looks at a page as a student has to. It works out the block from the picture's dark squares and
// the numbers along its edges, and finds the squares of the layers by their titles and numbers. It
// calls none of the drawing code.
import ./block { Block, Face, Side, Tunnel }
import ./examples
import ./model { Place }
import ./reading { Polygon, Words }
import ./svg { Point }

pub data Seen {
  side: Int,
  openings: Map<Tunnel, Text>,  // what's written in each one
}

// Where the middle of a square on a visible face should be, worked out apart from the code.
pub fn middle_of(face: Face, first: Int, second: Int) -> Point {
  match face {
    :top => Point { x: -26 * first + 32 * second + 3, y: -16 * first - 12 * second - 14 }
    :front => Point { x: 32 * second + 16, y: 36 * first - 12 * second + 12 }
    :left => Point { x: -26 * second - 13, y: 36 * first - 16 * second + 10 }
  }
}

// Points that are spread over a square, each a third of the way to the middle of a square nearby.
fn points_in(face: Face, first: Int, second: Int) -> List<Point> {
  middle = middle_of(face, first, second)
  List.filled_by(9, n => {
    nearby = middle_of(face, first + n / 3 - 1, second + n % 3 - 1)
    middle.moved((nearby.x - middle.x) / 3, (nearby.y - middle.y) / 3)
  })
}

// Every square has to be drawn, and be dark all over or light all over.
fn is_opening(shapes: [Polygon], face: Face, first: Int, second: Int) -> Bool {
  colors = points_in(face, first, second).map(point => reading.color_at(shapes, point))
  expect not colors.has("none")
  dark = colors.count(color => reading.is_dark(color))
  expect dark == 0 or dark == colors.size
  dark > 0
}

fn nearest(texts: [Words], point: Point) -> Text {
  found = texts.min_by(text => (text.at.x - point.x).pow(2) + (text.at.y - point.y).pow(2))
  (found else panic("the picture has no labels")).words
}

// Reads the numbers of the edge that has this name, and counts them from 0 as a Tunnel does.
// `beyond` gives the middle of the square that would come next to each of the edge's squares.
fn read_edge(texts: [Words], name: Str, side: Int, beyond: fn(Int) -> Point) -> List<Int> {
  names = texts.filter(text => text.words.size > 1)
  expect nearest(names, beyond(side / 2)) == name

  numbers = texts.filter(text => text.words.to_int() is not none)
  List.filled_by(side, n => (nearest(numbers, beyond(n)).to_int() else panic("no number")) - 1)
}

pub fn look_at(page: Str) -> Seen {
  (picture, _) = reading.split_off_picture(page)
  (shapes, texts) = (reading.polygons(picture), reading.texts(picture))

  var side = 0
  while reading.color_at(shapes, middle_of(:front, side, 0)) != "none" { side += 1 }
  expect texts.count(text => text.words.to_int() is not none) == 3 * side

  layers = read_edge(texts, "layer", side, n => middle_of(:front, n, side))
  rows = read_edge(texts, "row", side, n => middle_of(:left, side, n))
  columns = read_edge(texts, "column", side, n => middle_of(:front, side, n))

  // Layers are numbered from the top, rows from the front and columns from the left.
  in_order = List.filled_by(side, n => n)
  expect layers == in_order and rows == in_order and columns == in_order

  var openings = Map<Tunnel, Text>()
  for face in Face.all {
    for first in 0..side {
      for second in 0..side {
        baseline = middle_of(face, first, second).moved(0, 6)
        written = texts.filter(text => text.at == baseline).map(text => text.words).join("")
        if is_opening(shapes, face, first, second) {
          openings[Tunnel { face, first, second }] = written
        } else {
          expect written == ""
        }
      }
    }
  }

  Seen { side, openings }
}

pub fn Seen.block(self) -> Block {
  tunnels = @openings.keys().map(tunnel => (tunnel.face, tunnel.first, tunnel.second))
  examples.drilled(Side(@side), tunnels)
}

// Finds the layer's title, then the numbers of the row and the column, which follow it in pairs,
// and returns where those line up.
pub fn find_square(texts: [Words], place: Place) -> Point {
  (layer, row, column) = place
  title = texts.find_where(text => text.words.cut_text(" (").0 == "Layer {layer + 1}")
    else panic("no title")
  (row_label, column_label) = (texts[title + 1 + 2 * row], texts[title + 2 + 2 * column])
  expect (row_label.words, column_label.words) == ("{row + 1}", "{column + 1}")
  Point { x: column_label.at.x, y: row_label.at.y }
}

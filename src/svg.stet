// The shapes and the type that every page is drawn with.
import markup
import unicode/wrapping

pub const ink = "#22262e"
pub const faint_ink = "#5f6672"

pub data Point { x: Int, y: Int }
pub data Area { x: Int, y: Int, width: Int, height: Int }

pub type Anchor = start | middle | end
pub type Weight = normal | bold
pub data Font { size: Int, weight: Weight = :normal, color: Str = ink, anchor: Anchor = :start }

pub const body = Font { size: 13 }
pub const small = Font { size: 12 }
pub const heading = Font { size: 17, weight: :bold }

pub fn Point.moved(self, right: Int, down: Int) -> Point { Point { x: @x + right, y: @y + down } }

pub fn Area.center(self) -> Point { Point { x: @x + @width / 2, y: @y + @height / 2 } }

// `y` is the baseline.
pub fn text(x: Int, y: Int, font: Font, words: Str) -> Html {
  "<text x='{x}' y='{y}' font-size='{font.size}' font-weight='{font.weight.name}' fill='{font.color}' text-anchor='{font.anchor.name}'>{words}</text>\n"
}

// Centers the text on a point. Not every viewer has dominant-baseline, so this moves the baseline.
pub fn label(center: Point, font: Font, words: Str) -> Html {
  text(center.x, center.y + font.size * 36 / 100, Font { ..font, anchor: :middle }, words)
}

// Wraps the words to a width, starting at the baseline `y`, and moves `y` on to the next baseline.
pub fn paragraph(x: Int, edit y: Int, width: Int, font: Font, words: Str) -> Html {
  // The viewer chooses the font, so this allows for the average letter of a wide one, DejaVu Sans.
  letter_width = F64(font.size) * 0.53
  var lines = List<Html>()
  for row in wrapping.at_spaces(words, F64(width), word => F64(word.char_count()) * letter_width) {
    lines.push(text(x, y, font, row))
    y += font.size * 14 / 10
  }

  Html.join(lines)
}

pub fn line(from: Point, to: Point, color: Str, width: Int = 1) -> Html {
  "<line x1='{from.x}' y1='{from.y}' x2='{to.x}' y2='{to.y}' stroke='{color}' stroke-width='{width}' stroke-linecap='square'/>\n"
}

pub fn polygon(corners: [Point], fill: Str, stroke: Str) -> Html {
  points = corners.map(corner => "{corner.x},{corner.y}").join(" ")
  "<polygon points='{points}' fill='{fill}' stroke='{stroke}' stroke-linejoin='round'/>\n"
}

pub fn rectangle(area: Area, fill: Str, stroke: Str = "#8a909a") -> Html {
  "<rect x='{area.x}' y='{area.y}' width='{area.width}' height='{area.height}' fill='{fill}' stroke='{stroke}'/>\n"
}

// A rectangle with words in its middle.
pub fn tile(area: Area, fill: Str, font: Font, words: Str) -> Html {
  Html.join([rectangle(area, fill), label(area.center(), font, words)])
}

// Scales the part of a drawing that's in `view` to fit `area`.
pub fn fitted(area: Area, view: Area, drawing: [Html]) -> Html {
  "<svg x='{area.x}' y='{area.y}' width='{area.width}' height='{area.height}' viewBox='{view.x} {view.y} {view.width} {view.height}'>\n{drawing}</svg>\n"
}

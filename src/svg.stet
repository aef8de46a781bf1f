// The shapes and the type that the sheet and the key are drawn with.
import markup
import unicode/wrapping

// A page is US Letter, at 96 units to the inch.
pub const page_width = 816
pub const page_height = 1056
pub const margin = 48
pub const content_width = page_width - 2 * margin

pub const ink = "#22262e"
pub const faint_ink = "#5f6672"

pub data Point { x: Int, y: Int }
pub data Area { x: Int, y: Int, width: Int, height: Int }

pub type Anchor = start | middle | end
pub type Weight = normal | bold
pub data Font { size: Int, weight: Weight = :normal, color: Str = ink, anchor: Anchor = :start }

pub const body = Font { size: 13 }
pub const small = Font { size: 12 }
pub const heading = Font { size: 17, weight: :bold }

pub fn Point.moved(self, right: Int, down: Int) -> Point { Point { x: @x + right, y: @y + down } }

pub fn Area.center(self) -> Point { Point { x: @x + @width / 2, y: @y + @height / 2 } }

// `y` is the baseline.
pub fn text(x: Int, y: Int, font: Font, words: Str) -> Html {
  "<text x='{x}' y='{y}' font-size='{font.size}' font-weight='{font.weight.name}' fill='{font.color}' text-anchor='{font.anchor.name}'>{words}</text>\n"
}

// Centers the text on a point. Not every viewer has dominant-baseline, so this moves the baseline.
pub fn label(center: Point, font: Font, words: Str) -> Html {
  text(center.x, center.y + font.size * 36 / 100, Font { ..font, anchor: :middle }, words)
}

// Wraps the words to a width, starting at the baseline `y`, and moves `y` on to the next baseline.
pub fn paragraph(x: Int, edit y: Int, width: Int, font: Font, words: Str) -> Html {
  // The viewer chooses the font, so this allows for the average letter of a wide one, DejaVu Sans.
  letter_width = F64(font.size) * 0.53
  var lines = List<Html>()
  for row in wrapping.at_spaces(words, F64(width), word => F64(word.char_count()) * letter_width) {
    lines.push(text(x, y, font, row))
    y += font.size * 14 / 10
  }

  Html.join(lines)
}

pub fn line(from: Point, to: Point, color: Str, width: Int = 1) -> Html {
  "<line x1='{from.x}' y1='{from.y}' x2='{to.x}' y2='{to.y}' stroke='{color}' stroke-width='{width}' stroke-linecap='square'/>\n"
}

pub fn polygon(corners: [Point], fill: Str, stroke: Str) -> Html {
  points = corners.map(corner => "{corner.x},{corner.y}").join(" ")
  "<polygon points='{points}' fill='{fill}' stroke='{stroke}' stroke-linejoin='round'/>\n"
}

pub fn rectangle(area: Area, fill: Str, stroke: Str = "#8a909a") -> Html {
  "<rect x='{area.x}' y='{area.y}' width='{area.width}' height='{area.height}' fill='{fill}' stroke='{stroke}'/>\n"
}

// A rectangle with words in its middle.
pub fn tile(area: Area, fill: Str, font: Font, words: Str) -> Html {
  Html.join([rectangle(area, fill), label(area.center(), font, words)])
}

// Scales the part of a drawing that's in `view` to fit `area`.
pub fn fitted(area: Area, view: Area, drawing: [Html]) -> Html {
  "<svg x='{area.x}' y='{area.y}' width='{area.width}' height='{area.height}' viewBox='{view.x} {view.y} {view.width} {view.height}'>\n{drawing}</svg>\n"
}

// A page has a title at its top left and a caption at its top right.
pub data Page { title: Text, caption: Text, content: List<Html>, caption_size: Int = small.size }

fn Page.drawing(self) -> Html {
  right = page_width - margin
  header = [
    text(margin, 68, Font { size: 21, weight: :bold }, @title),
    text(right, 68, Font { size: @caption_size, color: faint_ink, anchor: :end }, @caption),
    line(Point { x: margin, y: 80 }, Point { x: right, y: 80 }, ink, 2),
  ]

  "{Html.join(header)}{@content}"
}

fn Page.on_paper(self, drawing: [Html]) -> Html {
  """
    <svg xmlns='http://www.w3.org/2000/svg' width='8.5in' height='11in' viewBox='0 0 {page_width} {page_height}' font-family='Helvetica, Arial, sans-serif'>
    <title>{@title} ({@caption})</title>
    <rect width='100%' height='100%' fill='white'/>
    {drawing}</svg>

    """
}

pub fn Page.draw(self) -> Html { @on_paper([@drawing()]) }

// A whole SVG file.
pub fn Page.file(self) -> Text { @draw().xml() }

// A page fills its paper, so it has to shrink to make room for a banner. Its bottom margin stays
// where it was.
const shrunk = Area { x: 17, y: 42, width: page_width * 23 / 24, height: page_height * 23 / 24 }

// The room above a shrunk page, as wide as its content.
pub const banner = Area { x: 63, y: margin, width: content_width * 23 / 24, height: 28 }

// The same page, below some shapes that are in `banner`.
pub fn Page.draw_below(self, shapes: [Html]) -> Html {
  whole = Area { x: 0, y: 0, width: page_width, height: page_height }
  @on_paper([Html.join(shapes), fitted(shrunk, whole, [@drawing()])])
}

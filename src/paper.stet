// A whole page: its paper, its margins and its header.
import markup
import ./svg { Font, Point }

// US Letter, at 96 units to the inch.
pub const width = 816
pub const height = 1056
pub const margin = 48
pub const content_width = width - 2 * margin

// A page has a title at its top left and a caption at its top right.
pub data Page {
  title: Text,
  caption: Text,
  content: List<Html>,
  caption_size: Int = svg.small.size,
}

// The header and the content, as loose shapes with no paper behind them.
pub fn Page.draw(self) -> Html {
  right = width - margin
  caption_font = Font { size: @caption_size, color: svg.faint_ink, anchor: :end }
  header = [
    svg.text(margin, 68, Font { size: 21, weight: :bold }, @title),
    svg.text(right, 68, caption_font, @caption),
    svg.line(Point { x: margin, y: 80 }, Point { x: right, y: 80 }, svg.ink, 2),
  ]

  "{Html.join(header)}{@content}"
}

// An <svg> element that has this page's paper and name, and shows only these shapes.
pub fn Page.svg_element_showing(self, shapes: [Html]) -> Html {
  """
    <svg xmlns='http://www.w3.org/2000/svg' width='8.5in' height='11in' viewBox='0 0 {width} {height}' font-family='Helvetica, Arial, sans-serif'>
    <title>{@title} ({@caption})</title>
    <rect width='100%' height='100%' fill='white'/>
    {shapes}</svg>

    """
}

// The page as it goes into an HTML file.
pub fn Page.svg_element(self) -> Html { @svg_element_showing([@draw()]) }

// The page as a file of its own.
pub fn Page.svg_file(self) -> Text { @svg_element().xml() }

// The strip above each problem of a round, which has its number, and on a sheet a line for a name.
import markup
import ./paper { Page, margin }
import ./svg { Area, Point }

// A page fills its paper, so it shrinks by about 4% to make room. Its sides and its margin are all
// multiples of 24, so they stay whole numbers.
fn shrink(length: Int) -> Int { length * 23 / 24 }

const whole_page = Area { x: 0, y: 0, width: paper.width, height: paper.height }

// The shrunk page is centered from side to side, and its bottom margin starts where it did.
const bottom = paper.height - margin

const shrunk_page = Area {
  x: (paper.width - shrink(paper.width)) / 2,
  y: bottom - shrink(bottom),
  width: shrink(paper.width),
  height: shrink(paper.height),
}

// The banner is just below the top margin, and lines up with the shrunk page's content.
const left = shrunk_page.x + shrink(margin)
const right = left + shrink(paper.content_width)
const baseline = margin + 24

pub fn problem_number(number: Int, count: Int) -> Html {
  svg.text(left, baseline, svg.heading, "Problem {number} of {count}")
}

pub fn name_line() -> Html {
  start = Point { x: 450, y: baseline + 2 }
  Html.join([
    svg.text(start.x - 50, baseline, svg.body, "Name"),
    svg.line(start, Point { ..start, x: right }, svg.ink),
  ])
}

// An <svg> element that has the shapes of a banner, and the page shrunk to fit below them.
pub fn above(page: Page, shapes: [Html]) -> Html {
  page.svg_element_showing([Html.join(shapes), svg.fitted(shrunk_page, whole_page, [page.draw()])])
}

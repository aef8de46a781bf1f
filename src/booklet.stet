// Gathers a round's pages into HTML files, which a browser prints with one page to a sheet of
// paper.
import markup
import ./key
import ./marking
import ./puzzle { Puzzle }
import ./round { Round }
import ./sheet
import ./svg { Point, banner }

const style: Html = embed "booklet-style.html"

const baseline = banner.y + banner.height - 4

fn document(title: Str, pages: [Html]) -> Text {
  file: Html = """
    <!doctype html>
    <html lang='en'>
    <head>
    <meta charset='utf-8'>
    <title>{title}</title>
    {style}</head>
    <body>
    {pages}</body>
    </html>

    """

  file.into_text()
}

fn problem_number(round: Round, index: Int) -> Html {
  svg.text(banner.x, baseline, svg.heading, "Problem {index + 1} of {round.problems.size}")
}

fn name_line() -> Html {
  (left, right, y) = (450, banner.x + banner.width, baseline + 2)
  Html.join([
    svg.text(left - 50, baseline, svg.body, "Name"),
    svg.line(Point { x: left, y }, Point { x: right, y }, svg.ink),
  ])
}

// The students' file.
pub fn sheets(round: Round) -> Text {
  claim key.page never called and marking.page never called
  claim Puzzle.answers never called

  var pages = List<Html>()
  for index, problem in round.problems {
    pages.push(sheet.page(problem).draw_below([problem_number(round, index), name_line()]))
  }

  document("The Drilled and Painted Block ({round.caption()})", pages)
}

// The coach's file.
pub fn keys(round: Round) -> Text {
  var pages: List<Html> = [marking.page(round).draw()]
  for index, problem in round.problems {
    pages.push(key.page(problem).draw_below([problem_number(round, index)]))
  }

  document("Key to the Drilled and Painted Block ({round.caption()})", pages)
}

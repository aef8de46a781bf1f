// Gathers a round's pages into HTML files, which a browser prints with one page to a sheet of
// paper.
import markup
import ./banner
import ./key
import ./marking
import ./puzzle { Puzzle }
import ./round { Round }
import ./sheet

const style: Html = embed "booklet-style.html"

fn document(title: Str, pages: [Html]) -> Text {
  file: Html = """
    <!doctype html>
    <html lang='en'>
    <head>
    <meta charset='utf-8'>
    <title>{title}</title>
    {style}</head>
    <body>
    {pages}</body>
    </html>

    """

  file.into_text()
}

// The students' file.
pub fn sheets(round: Round) -> Text {
  claim key.page never called and marking.page never called
  claim Puzzle.answers never called

  var pages = List<Html>()
  for index, problem in round.problems {
    number = banner.problem_number(index + 1, round.problems.size)
    pages.push(banner.above(sheet.page(problem), [number, banner.name_line()]))
  }

  document("The Drilled and Painted Block ({round.caption()})", pages)
}

// The coach's file.
pub fn keys(round: Round) -> Text {
  var pages: List<Html> = [marking.page(round).svg_element()]
  for index, problem in round.problems {
    number = banner.problem_number(index + 1, round.problems.size)
    pages.push(banner.above(key.page(problem), [number]))
  }

  document("Key to the Drilled and Painted Block ({round.caption()})", pages)
}

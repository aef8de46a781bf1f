// The first page of the coach's file: a table of a round's answers, to mark from.
import markup
import ./paper { Page, content_width, margin }
import ./puzzle { asked_faces }
import ./round { Round }
import ./sheet
import ./svg { Area, Font }

// Thirty rows fit above the bottom margin.
const top = 100
const heading_height = 60
const row_height = 28

const heading_color = "#dfe3ea"
const stripe_color = "#f2f4f7"

const heading_font = Font { ..svg.small, weight: :bold }
const problem_font = Font { size: 14 }
const answer_font = Font { size: 15, weight: :bold }

// A column has an entry for each problem.
data Column { heading: List<Text>, width: Int, font: Font, entries: List<Text> }

// What depends on the length of the seeds. The columns have to fill the width of the page.
data Layout {
  problem_width: Int,
  grade_width: Int,
  seed_width: Int,
  answer_width: Int,  // of each of the four answers
  seed_font: Font,
  caption_size: Int,
} where problem_width + grade_width + seed_width + 4 * answer_width == content_width

const usual = Layout {
  problem_width: 76,
  grade_width: 84,
  seed_width: 104,
  answer_width: 114,
  seed_font: problem_font,
  caption_size: svg.small.size,
}

const for_long_seed = Layout {
  problem_width: 64,
  grade_width: 64,
  seed_width: 160,
  answer_width: 108,
  seed_font: Font { size: 12 },
  caption_size: 10,
}

// The usual layout has room for ten digits, but a swap's seed may have twenty.
fn layout_for(round: Round) -> Layout {
  if round.problems.any(problem => "{problem.seed}".size > 10) { for_long_seed } else { usual }
}

// In the order of the sheet's questions.
fn answer_headings() -> List<List<Text>> {
  var headings: List<List<Text>> = [["1. Small cubes", "that remain"]]
  for index, faces in asked_faces {
    headings.push(["{index + 2}. Cubes", "with exactly", sheet.faces_in_words(faces)])
  }

  headings
}

fn columns(round: Round, layout: Layout) -> List<Column> {
  problems = round.problems
  var all: List<Column> = [
    Column {
      heading: ["Problem"],
      width: layout.problem_width,
      font: problem_font,
      entries: List.filled_by(problems.size, index => "{index + 1}"),
    },
    Column {
      heading: ["Grade"],
      width: layout.grade_width,
      font: problem_font,
      entries: problems.map(problem => "{problem.grade.name}"),
    },
    Column {
      heading: ["Seed"],
      width: layout.seed_width,
      font: layout.seed_font,
      entries: problems.map(problem => "{problem.seed}"),
    },
  ]

  answers = problems.map(problem => problem.answers())
  for question, heading in answer_headings() {
    entries = answers.map(four => "{four[question]}")
    all.push(Column { heading, width: layout.answer_width, font: answer_font, entries })
  }

  all
}

fn heading_tile(area: Area, lines: [Text]) -> Html {
  var parts: List<Html> = [svg.rectangle(area, heading_color)]
  for index, line in lines {
    down = 16 * index - 8 * (lines.size - 1)
    parts.push(svg.label(area.center().moved(0, down), heading_font, line))
  }

  Html.join(parts)
}

// Where a column crosses the band that starts at `y`.
fn place(all: [Column], across: Int, y: Int, height: Int) -> Area {
  x = margin + all[..across].sum(column => column.width)
  Area { x, y, width: all[across].width, height }
}

pub fn page(round: Round) -> Page {
  layout = layout_for(round)
  all = columns(round, layout)
  var content = List<Html>()
  for across, column in all {
    content.push(heading_tile(place(all, across, top, heading_height), column.heading))
  }

  for down in 0..round.problems.size {
    y = top + heading_height + down * row_height
    color = if down % 2 == 0 { "white" } else { stripe_color }
    for across, column in all {
      area = place(all, across, y, row_height)
      content.push(svg.tile(area, color, column.font, column.entries[down]))
    }
  }

  Page {
    title: "Answers to the Round",
    caption: round.caption(),
    content,
    caption_size: layout.caption_size,
  }
}

// The first page of the coach's file: a table of a round's answers, to mark from.
import markup
import ./puzzle { Puzzle, asked_faces }
import ./round { Round }
import ./svg { Area, Font, Page, margin }

// Thirty rows fit above the bottom margin.
const top = 100
const heading_height = 60
const row_height = 28

const heading_color = "#dfe3ea"
const stripe_color = "#f2f4f7"

const heading_font = Font { ..svg.small, weight: :bold }
const problem_font = Font { size: 14 }
const answer_font = Font { size: 15, weight: :bold }

data Column { heading: List<Text>, width: Int, font: Font }

// The widths of the columns, and the sizes of the type that a seed is shown in.
data Layout { problem: Int, grade: Int, seed: Int, answer: Int, seed_size: Int, caption_size: Int }

const usual = Layout {
  problem: 76,
  grade: 84,
  seed: 104,
  answer: 114,
  seed_size: 14,
  caption_size: 12,
}

const for_long_seed = Layout {
  problem: 64,
  grade: 64,
  seed: 160,
  answer: 108,
  seed_size: 12,
  caption_size: 10,
}

// The usual layout has room for ten digits, but a swap's seed may have twenty.
fn layout_for(round: Round) -> Layout {
  if round.problems.any(problem => "{problem.seed}".size > 10) { for_long_seed } else { usual }
}

fn columns(layout: Layout) -> List<Column> {
  var all: List<Column> = [
    Column { heading: ["Problem"], width: layout.problem, font: problem_font },
    Column { heading: ["Grade"], width: layout.grade, font: problem_font },
    Column { heading: ["Seed"], width: layout.seed, font: Font { size: layout.seed_size } },
    Column { heading: ["1. Small cubes", "that remain"], width: layout.answer, font: answer_font },
  ]

  for index, faces in asked_faces {
    painted = faces.with_noun("painted face", "painted faces")
    heading: List<Text> = ["{index + 2}. Cubes", "with exactly", painted]
    all.push(Column { heading, width: layout.answer, font: answer_font })
  }

  all
}

fn heading_tile(area: Area, lines: [Text]) -> Html {
  var parts: List<Html> = [svg.rectangle(area, heading_color)]
  for index, line in lines {
    down = 16 * index - 8 * (lines.size - 1)
    parts.push(svg.label(area.center().moved(0, down), heading_font, line))
  }

  Html.join(parts)
}

fn entries(number: Int, problem: Puzzle) -> List<Text> {
  names: List<Text> = ["{number}", problem.grade.name, "{problem.seed}"]
  names + problem.answers().map(answer => "{answer}")
}

// Where a column crosses the band that starts at `y`.
fn place(all: [Column], across: Int, y: Int, height: Int) -> Area {
  x = margin + all[..across].sum(column => column.width)
  Area { x, y, width: all[across].width, height }
}

pub fn page(round: Round) -> Page {
  layout = layout_for(round)
  all = columns(layout)
  var content = List<Html>()
  for across, column in all {
    content.push(heading_tile(place(all, across, top, heading_height), column.heading))
  }

  for down, problem in round.problems {
    y = top + heading_height + down * row_height
    color = if down % 2 == 0 { "white" } else { stripe_color }
    for across, entry in entries(down + 1, problem) {
      content.push(svg.tile(place(all, across, y, row_height), color, all[across].font, entry))
    }
  }

  Page {
    title: "Answers to the Round",
    caption: round.caption(),
    content,
    caption_size: layout.caption_size,
  }
}

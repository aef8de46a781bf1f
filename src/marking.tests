import ./examples { Wish, round_of }
import ./model { Model }
import ./puzzle { Puzzle }
import ./reading
import ./round { Seed }

// The words in each box, across and then down, by where they are on the page.
fn read_table(round: Round) -> List<List<Text>> {
  file = page(round).svg_file()
  texts = reading.texts(file).sorted_by(text => text.at.y)
  boxes = reading.rectangles(file).map(box => box.area).sorted_by(area => (area.y, area.x))
  boxes.chunks_by(area => area.y).map(row => row.map(area => {
    texts.filter(text => reading.is_within(text.at, area)).map(text => text.words).join(" ")
  }))
}

test "the page gives the round's list and seed, and says what each answer counts" {
  round = round_of("hard:1,easy:1", 7)
  expect reading.prose(page(round).svg_file()).contains("round easy:1,hard:1, seed 7")
  expect read_table(round).map(row => row.join(" | ")) == [
    "Problem | Grade | Seed | 1. Small cubes that remain | 2. Cubes with exactly 1 painted face | "
      + "3. Cubes with exactly 2 painted faces | 4. Cubes with exactly 3 painted faces",
    "1 | easy | 7000 | 105 | 19 | 59 | 25",
    "2 | hard | 7000 | 185 | 62 | 79 | 24",
  ]
}

test "each row has the model's answers for the grade and seed that it names" (
  wish: Wish,
  seed: Seed,
) {
  round = Round(wish.lineup(), seed)
  rows = read_table(round)[1..]
  expect rows.size == round.problems.size
  for index, problem in round.problems {
    answers = Model.of(Puzzle(problem.grade, problem.seed).block).answers()
    expect rows[index][..3].join(" ") == "{index + 1} {problem.grade.name} {problem.seed}"
    expect rows[index][3..] == answers.map(answer => "{answer}")
  }
}

test "a swap shows in the caption and in its problem's row, with the whole of its seed" {
  (seed, answers) = each((u64(7001), "187 | 67 | 80 | 27"), (u64.max_value(), "108 | 30 | 43 | 24"))
  round = round_of("easy:1,medium:1,hard:1", 7, "2:{seed}")
  expect reading.texts(page(round).svg_file())
    .any(text => text.words == "round easy:1,medium:1,hard:1, seed 7, swap 2:{seed}")
  expect read_table(round)[0] == read_table(Round(round.lineup, 7))[0]
  expect read_table(round)[1..].map(row => row.join(" | ")) == [
    "1 | easy | 7000 | 105 | 19 | 59 | 25",
    "2 | medium | {seed} | {answers}",
    "3 | hard | 7000 | 185 | 62 | 79 | 24",
  ]
}

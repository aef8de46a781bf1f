import ./model { Model, Place }
import ./puzzle { Grade }
import ./reading { Words }
import ./student

fn read_square(texts: [Words], place: Place) -> Text {
  square = student.find_square(texts, place)
  found = texts.filter(text => text.at.x == square.x and (text.at.y - square.y).abs() <= 4)
  expect found.size == 1
  found[0].words
}

// The letter of the tunnel at this position in a block's list, worked out apart from the code.
fn letter(index: Int) -> Text { "{Char(u8(65 + index))}" }

// The letters of the tunnels that the model drilled through a place.
fn letters_at(model: Model, place: Place) -> Text {
  tunnels = model.drilled_by.get(place) else panic("nothing was drilled there")
  tunnels.map(index => letter(index)).join("")
}

// The table of totals is the last thing on the page. This has its title, and then its entries.
fn find_totals(texts: [Words]) -> [Words] {
  texts[texts.find_where(text => text.words.starts_with("Totals")) else panic("no totals")..]
}

// Reads across and then down, by where the words are and not by their order in the file.
fn lines_of(texts: [Words]) -> List<Text> {
  texts
    .sorted_by(text => (text.at.y, text.at.x))
    .chunks_by(text => text.at.y)
    .map(line => line.map(text => text.words).join(" "))
}

// The lines to the right of the picture, from the top down.
fn beside_the_picture(file: Str) -> List<Text> {
  (picture, page) = reading.split_off_picture(file)
  (place, _) = reading.frame(picture)
  texts = reading.texts(page)
  bottom = reading.baseline(texts, "Layer by layer")
  lines_of(texts.filter(text => text.at.x > place.x + place.width and place.y < text.at.y < bottom))
}

test "each answer is the model's, and is on its question's line" (grade: Grade, seed: u64) {
  puzzle = Puzzle(grade, seed)
  [remain, one, two, three] = Model.of(puzzle.block).answers() else panic("not four answers")
  lines: List<Text> = [
    "1. How many small cubes remain? {remain}",
    "2. How many have exactly 1 painted face? {one}",
    "3. How many have exactly 2 painted faces? {two}",
    "4. How many have exactly 3 painted faces? {three}",
  ]

  // They read the same on paper as in the order of the file.
  file = svg_file(puzzle)
  expect beside_the_picture(file)[1..5] == lines
  expect reading.prose(file).contains("{lines.join(" ")} ")
}

// What the key should say of each place where the model's tunnels cross, from the top layer down.
fn crossing_lines(model: Model) -> List<Text> {
  var lines = List<Text>()
  for place in model.drilled_by.keys().sorted() {
    (layer, row, column) = place
    by = letters_at(model, place).char_list()
    if by.size == 1 { continue }
    correction = if by.size == 2 {
      "twice, by {by[0]} and {by[1]}. Add back 1."
    } else {
      "3 times, by {by[0]}, {by[1]} and {by[2]}. Add back 2."
    }

    lines.push("Layer {layer + 1}, row {row + 1}, column {column + 1}: {correction}")
  }

  lines
}

test "the subtraction has the model's numbers, and its crossings and no others" (
  grade: Grade,
  seed: u64,
) {
  puzzle = Puzzle(grade, seed)
  model = Model.of(puzzle.block)
  (side, tunnels) = (model.side, puzzle.block.tunnels.size)
  whole = model.cubes.size + model.drilled_by.size
  simple = whole - model.drilled_by.values().sum(through => through.size)
  file = svg_file(puzzle)
  lines = beside_the_picture(file)
  words = lines.join(" ")
  expect words.contains(
    "The block had {side} × {side} × {side} = {whole} cubes, and each of the {tunnels} tunnels is "
      + "{side} cubes long. Simple subtraction gives {whole} − {tunnels} × {side} = {simple}."
  )

  // Each crossing has a line of its own, and no other line on the page adds anything back.
  crossings = crossing_lines(model)
  expect reading.texts(file).map(text => text.words).filter(line => line.contains("Add back"))
    == crossings

  remain = model.cubes.size
  (heading, ending) = if crossings.is_empty() {
    ("Why simple subtraction works here", "share no cube. So {remain} cubes remain.")
  } else {
    (
      "Where simple subtraction counts a cube twice",
      "too often: {crossings.join(" ")} So {simple} + {remain - simple} = {remain} cubes remain.",
    )
  }

  expect lines[5] == heading
  expect words.ends_with(ending) and reading.prose(file).contains(ending)
}

test "the key's picture shows the block, and letters each opening" (grade: Grade, seed: u64) {
  puzzle = Puzzle(grade, seed)
  seen = student.look_at(svg_file(puzzle))
  expect seen.side == puzzle.block.side and seen.openings.size == puzzle.block.tunnels.size
  for index, tunnel in puzzle.block.tunnels { expect seen.openings.get(tunnel) == letter(index) }
}

test "every square of every layer shows its paint or its tunnels" (grade: Grade, seed: u64) {
  puzzle = Puzzle(grade, seed)
  model = Model.of(puzzle.block)
  texts = reading.texts(svg_file(puzzle))
  for place, faces in model.dip() { expect read_square(texts, place) == "{faces}" }
  for place, _ in model.drilled_by { expect read_square(texts, place) == letters_at(model, place) }
}

test "a square is red just if tunnels cross there, and dark if it's drilled" (
  grade: Grade,
  seed: u64,
) {
  puzzle = Puzzle(grade, seed)
  model = Model.of(puzzle.block)
  file = svg_file(puzzle)
  (texts, boxes) = (reading.texts(file), reading.rectangles(file))
  for place, tunnels in model.drilled_by {
    color = reading.rectangle_at(boxes, student.find_square(texts, place)).fill
    expect reading.is_dark(color) and reading.is_red(color) == (tunnels.size >= 2)
  }

  // The totals below the layers have a column of the same color for each number.
  totals = find_totals(texts)
  for place, faces in model.dip() {
    color = reading.rectangle_at(boxes, student.find_square(texts, place)).fill
    expect not reading.is_dark(color) and not reading.is_red(color)
    heading = totals.first_where(text => text.words == "{faces}") else panic("no column")
    expect color == reading.rectangle_at(boxes, heading.at).fill
  }

  has_crossing = model.drilled_by.any((_, tunnels) => tunnels.size >= 2)
  expect reading.prose(file).contains("a red one is where tunnels cross") == has_crossing
}

test "the table adds up the model's layers, and leaves no cube out" (grade: Grade, seed: u64) {
  puzzle = Puzzle(grade, seed)
  paint = Model.of(puzzle.block).dip()
  columns = Set.of(paint.values()).keys().sorted()
  var expected = "Totals by painted faces  {columns.map(faces => "{faces}").join(" ")} all"
  for layer in 0..puzzle.block.side {
    expected += " L{layer + 1}"
    for faces in columns {
      expected += " {paint.count((cube, n) => cube.0 == layer and n == faces)}"
    }

    expected += " {paint.count((cube, _) => cube.0 == layer)}"
  }

  expected += " all"
  for faces in columns { expected += " {paint.count((_, n) => n == faces)}" }
  file = svg_file(puzzle)
  expect reading.prose(file).ends_with("{expected} {paint.size}")

  // It reads the same on paper, and every row has an entry under each heading.
  texts = reading.texts(file)
  entries = find_totals(texts)
  expect lines_of(entries).join(" ") == "{expected} {paint.size}"
  expect Set.of(entries[1..].map(text => text.at.x)).size == columns.size + 2
}

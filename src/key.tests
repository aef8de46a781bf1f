import ./model { Model, Place }
import ./puzzle { Grade }
import ./reading { Words }
import ./student

fn read_square(texts: [Words], place: Place) -> Text {
  square = student.find_square(texts, place)
  found = texts.filter(text => text.at.x == square.x and (text.at.y - square.y).abs() <= 4)
  expect found.size == 1
  found[0].words
}

// The letters of the tunnels that the model drilled through a place.
fn letters_at(model: Model, place: Place) -> Text {
  tunnels = model.drilled_by.get(place) else panic("nothing was drilled there")
  tunnels.map(index => "{Char(u8(65 + index))}").join("")
}

test "the printed answers are the model's" (grade: Grade, seed: u64) {
  puzzle = Puzzle(grade, seed)
  paint = Model.of(puzzle.block).dip()
  counts = [1, 2, 3].map(faces => paint.count((_, count) => count == faces))
  expect reading.prose(draw(puzzle)).contains(
    "1. How many small cubes remain? {paint.size} "
      + "2. How many have exactly 1 painted face? {counts[0]} "
      + "3. How many have exactly 2 painted faces? {counts[1]} "
      + "4. How many have exactly 3 painted faces? {counts[2]} "
  )
}

// Reads across and then down, by where the words are and not by their order in the file.
fn lines_of(texts: [Words]) -> List<Text> {
  texts
    .sorted_by(text => (text.at.y, text.at.x))
    .chunks_by(text => text.at.y)
    .map(line => line.map(text => text.words).join(" "))
}

// The lines to the right of the picture, from the top down.
fn beside_the_picture(file: Str) -> List<Text> {
  (picture, page) = reading.split_off_picture(file)
  (place, _) = reading.frame(picture)
  texts = reading.texts(page)
  bottom = baseline(texts, "Layer by layer")
  lines_of(texts.filter(text => text.at.x > place.x + place.width and place.y < text.at.y < bottom))
}

test "each answer is on its question's line" (grade: Grade, seed: u64) {
  puzzle = Puzzle(grade, seed)
  paint = Model.of(puzzle.block).dip()
  counts = [1, 2, 3].map(faces => paint.count((_, count) => count == faces))
  expect beside_the_picture(draw(puzzle))[1..5].join("\n") == """
    1. How many small cubes remain? {paint.size}
    2. How many have exactly 1 painted face? {counts[0]}
    3. How many have exactly 2 painted faces? {counts[1]}
    4. How many have exactly 3 painted faces? {counts[2]}
    """
}

test "the subtraction and its corrections have the model's numbers" (grade: Grade, seed: u64) {
  puzzle = Puzzle(grade, seed)
  model = Model.of(puzzle.block)
  (side, tunnels) = (model.side, puzzle.block.tunnels.size)
  whole = model.cubes.size + model.drilled_by.size
  simple = whole - model.drilled_by.values().sum(through => through.size)
  words = beside_the_picture(draw(puzzle)).join(" ")
  expect words.contains(
    "The block had {side} × {side} × {side} = {whole} cubes, and each of the {tunnels} tunnels is "
      + "{side} cubes long. Simple subtraction gives {whole} − {tunnels} × {side} = {simple}."
  )

  var ending = ""
  for place in model.drilled_by.keys().sorted() {
    (layer, row, column) = place
    by = letters_at(model, place).char_list()
    if by.size == 1 { continue }
    ending += " Layer {layer + 1}, row {row + 1}, column {column + 1}: "
    ending += if by.size == 2 {
      "twice, by {by[0]} and {by[1]}. Add back 1."
    } else {
      "3 times, by {by[0]}, {by[1]} and {by[2]}. Add back 2."
    }
  }

  remain = model.cubes.size
  expect words.ends_with(
    if ending == "" {
      "share no cube. So {remain} cubes remain."
    } else {
      "too often:{ending} So {simple} + {remain - simple} = {remain} cubes remain."
    }
  )
}

test "the key's picture shows the block, and letters each opening" (grade: Grade, seed: u64) {
  puzzle = Puzzle(grade, seed)
  seen = student.look_at(draw(puzzle))
  expect seen.side == puzzle.block.side and seen.openings.size == puzzle.block.tunnels.size
  for index, tunnel in puzzle.block.tunnels {
    expect seen.openings.get(tunnel) == "{Char(u8(65 + index))}"
  }
}

test "every square of every layer shows its paint or its tunnels" (grade: Grade, seed: u64) {
  puzzle = Puzzle(grade, seed)
  model = Model.of(puzzle.block)
  texts = reading.texts(draw(puzzle))
  for place, faces in model.dip() { expect read_square(texts, place) == "{faces}" }
  for place, _ in model.drilled_by { expect read_square(texts, place) == letters_at(model, place) }
}

test "a square is red just if tunnels cross there, and dark if it's drilled" (
  grade: Grade,
  seed: u64,
) {
  puzzle = Puzzle(grade, seed)
  model = Model.of(puzzle.block)
  file = draw(puzzle)
  (texts, boxes) = (reading.texts(file), reading.rectangles(file))
  for place, tunnels in model.drilled_by {
    color = reading.rectangle_at(boxes, student.find_square(texts, place)).fill
    expect reading.is_dark(color) and reading.is_red(color) == (tunnels.size >= 2)
  }

  // The totals below the layers have a column of the same color for each number.
  totals =
    texts[texts.find_where(text => text.words.starts_with("Totals")) else panic("no totals")..]
  for place, faces in model.dip() {
    color = reading.rectangle_at(boxes, student.find_square(texts, place)).fill
    expect not reading.is_dark(color) and not reading.is_red(color)
    heading = totals.first_where(text => text.words == "{faces}") else panic("no column")
    expect color == reading.rectangle_at(boxes, heading.at).fill
  }

  has_crossing = model.drilled_by.any((_, tunnels) => tunnels.size >= 2)
  expect reading.prose(file).contains("a red one is where tunnels cross") == has_crossing
}

test "the key lists the model's crossings and no others" (grade: Grade, seed: u64) {
  puzzle = Puzzle(grade, seed)
  model = Model.of(puzzle.block)
  file = draw(puzzle)
  lines = reading.texts(file).filter(text => text.words.contains("Add back"))
  expect lines.size == model.drilled_by.count((_, tunnels) => tunnels.size >= 2)
  for (layer, row, column), tunnels in model.drilled_by {
    if tunnels.size < 2 { continue }
    expect lines.any(line => {
      line.words.starts_with("Layer {layer + 1}, row {row + 1}, column {column + 1}: ")
        and line.words.ends_with("Add back {tunnels.size - 1}.")
    })
  }

  expect reading.prose(file).contains(" {model.cubes.size} cubes remain.")
}

test "the table adds up the model's layers, and leaves no cube out" (grade: Grade, seed: u64) {
  puzzle = Puzzle(grade, seed)
  paint = Model.of(puzzle.block).dip()
  columns = Set.of(paint.values()).keys().sorted()
  var expected = "Totals by painted faces  {columns.map(faces => "{faces}").join(" ")} all"
  for layer in 0..puzzle.block.side {
    expected += " L{layer + 1}"
    for faces in columns {
      expected += " {paint.count((cube, n) => cube.0 == layer and n == faces)}"
    }

    expected += " {paint.count((cube, _) => cube.0 == layer)}"
  }

  expected += " all"
  for faces in columns { expected += " {paint.count((_, n) => n == faces)}" }
  file = draw(puzzle)
  expect reading.prose(file).ends_with("{expected} {paint.size}")

  // It reads the same on paper, and every row has an entry under each heading.
  texts = reading.texts(file)
  entries =
    texts[texts.find_where(text => text.words.starts_with("Totals")) else panic("no totals")..]
  expect lines_of(entries).join(" ") == "{expected} {paint.size}"
  expect Set.of(entries[1..].map(text => text.at.x)).size == columns.size + 2
}

fn baseline(texts: [Words], words: Str) -> Int {
  (texts.first_where(text => text.words.contains(words)) else panic("no line has {words}")).at.y
}

fn expect_to_fit(puzzle: Puzzle) {
  texts = reading.texts(draw(puzzle))
  expect baseline(texts, " remain.") + 30 <= baseline(texts, "Layer by layer")
  expect baseline(texts, "that letter") + 20 <= baseline(texts, "Layer 1 (top)")
  expect texts.all(text => text.at.x <= column_right and text.at.y <= svg.page_height - margin)
  expect texts.any(text => {
    text.words.starts_with("Simple subtraction gives") and text.words.contains(" = ")
  })
}

test "the parts of the key keep apart and on the page" (grade: Grade, seed: u64) {
  expect_to_fit(Puzzle(grade, seed))
}

test "the fullest key fits" {
  puzzle = Puzzle(:hard, 4)
  expect puzzle.block.side == 7 and counting.crossings(puzzle.block).size == 6
  expect_to_fit(puzzle)
}

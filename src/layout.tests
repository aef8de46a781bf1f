// What has to hold of any page, for someone to be able to open it, print it and read it.
import ./booklet
import ./counting
import ./examples { round_of }
import ./key
import ./marking
import ./puzzle { Grade, Puzzle }
import ./reading
import ./round { Round }
import ./sheet
import ./svg { Area }

// US Letter at 96 units to the inch, less half an inch all round.
const printable = Area { x: 48, y: 48, width: 720, height: 960 }

fn encloses(outer: Area, inner: Area) -> Bool {
  outer.x <= inner.x
    and inner.x + inner.width <= outer.x + outer.width
    and outer.y <= inner.y
    and inner.y + inner.height <= outer.y + outer.height
}

fn overlap(a: Area, b: Area) -> Bool {
  a.x < b.x + b.width and b.x < a.x + a.width and a.y < b.y + b.height and b.y < a.y + a.height
}

fn expect_apart_within(frame: Area, areas: [Area]) {
  for index, area in areas {
    expect encloses(frame, area)
    expect areas[..index].filter(other => overlap(area, other)) == []
  }
}

// All words are light on dark or dark on light, those in a box stay inside it, and nothing is
// painted over them afterward.
fn expect_legible(drawing: Str) {
  var shapes = List<reading.Polygon>(), boxes = List<reading.Rectangle>(), written = List<Area>()
  for line in drawing.lines() {
    for shape in reading.polygons(line) {
      expect not written.any(area => shape.covers(area.center()))
      shapes.push(shape)
    }

    for box in reading.rectangles(line) {
      expect not written.any(area => overlap(box.area, area))
      boxes.push(box)
    }

    for text in reading.texts(line) {
      middle = text.area().center()
      tile = boxes.last_where(box => reading.is_within(middle, box.area))
      if tile is some(box) { expect encloses(box.area, text.area()) }
      behind = tile?.fill else shapes.last_where(shape => shape.covers(middle))?.fill else "white"
      expect text.size >= 8 and reading.is_dark(text.color) != reading.is_dark(behind)
      written.push(text.area())
    }
  }
}

fn expect_readable(file: Str) {
  expect file.starts_with(
    "<svg xmlns='http://www.w3.org/2000/svg' width='8.5in' height='11in' viewBox='0 0 816 1056' "
  )

  (picture, page) = reading.split_off_picture(file)
  (place, view) = reading.frame(picture)
  expect_apart_within(printable, [place] + reading.texts(page).map(text => text.area()))
  expect_apart_within(printable, [place] + reading.rectangles(page).map(box => box.area))
  expect_legible(page)

  // The picture is shown whole, at three fifths of its size or more, and its cubes can be counted.
  expect place.width * 5 >= view.width * 3 and place.height * 5 >= view.height * 3
  expect_apart_within(view, reading.texts(picture).map(text => text.area()))
  expect_legible(picture)
  for shape in reading.polygons(picture) {
    expect reading.is_dark(shape.stroke)
    expect shape.corners.all(corner => reading.is_within(corner, view))
  }
}

// There's a gap between the parts of the key, and its equation isn't split between two lines.
fn expect_well_spaced(key_file: Str) {
  texts = reading.texts(key_file)
  expect reading.baseline(texts, " remain.") + 30 <= reading.baseline(texts, "Layer by layer")
  expect reading.baseline(texts, "that letter") + 20 <= reading.baseline(texts, "Layer 1 (top)")
  expect texts.any(text => {
    text.words.starts_with("Simple subtraction gives") and text.words.contains(" = ")
  })
}

fn expect_both_readable(puzzle: Puzzle) {
  expect_readable(sheet.svg_file(puzzle))
  key_file = key.svg_file(puzzle)
  expect_readable(key_file)
  expect_well_spaced(key_file)
}

test "both pages can be opened, printed and read" (grade: Grade, seed: u64) {
  expect_both_readable(Puzzle(grade, seed))
}

test "so can the fullest key" {
  puzzle = Puzzle(:hard, 4)
  expect puzzle.block.side == 7 and counting.crossings(puzzle.block).size == 6
  expect_both_readable(puzzle)
}

test "so can the longest caption" { expect_both_readable(Puzzle(:medium, u64.max_value())) }

// About one hard block in 30,000 has a cube with five painted faces, which adds a column.
test "so can the widest table of totals" {
  puzzle = Puzzle(:hard, 46_606)
  expect puzzle.block.side == 7
  expect reading.prose(key.svg_file(puzzle)).contains("Totals by painted faces  0 1 2 3 4 5 all")
  expect_both_readable(puzzle)
}

test "both pages name their grade and seed" (grade: Grade, seed: u64) {
  puzzle = Puzzle(grade, seed)
  for file in [sheet.svg_file(puzzle), key.svg_file(puzzle)] {
    expect reading.texts(file).any(text => text.words == "grade {grade.name}, seed {seed}")
  }
}

// The shrunk page keeps its shape, and its content is within the margins and clear of the banner.
fn expect_problem_readable(file: Str) {
  page = reading.split_off_banner(file)
  place = page.place
  expect place.width * 1056 == place.height * 816 and place.width * 100 >= 816 * 95
  expect encloses(Area { x: 0, y: 0, width: 816, height: 1056 }, place)
  content = Area {
    x: place.x + printable.x * place.width / 816,
    y: place.y + printable.y * place.width / 816,
    width: printable.width * place.width / 816,
    height: printable.height * place.width / 816,
  }

  expect_apart_within(printable, [content] + reading.texts(page.banner).map(text => text.area()))
  expect reading.lines(page.banner).all(((start, end)) => max(start.y, end.y) < content.y)
  expect_legible(page.banner)
  expect_readable(page.alone)
}

fn expect_table_readable(file: Str) {
  expect_apart_within(printable, reading.texts(file).map(text => text.area()))
  expect_apart_within(printable, reading.rectangles(file).map(box => box.area))
  expect_legible(file)
}

fn fullest_round(swap: Str? = none) -> Round {
  round_of("easy:10,medium:10,hard:10", 999_999, swap)
}

test "every sheet of a full round can be printed and read" {
  (_, pages) = reading.split_into_pages(booklet.sheets(fullest_round()))
  expect pages.size == 30
  for page in pages { expect_problem_readable(page) }
}

test "so can its table, and every key" {
  (_, pages) = reading.split_into_pages(booklet.keys(fullest_round()))
  expect pages.size == 31
  expect_table_readable(pages[0])
  for page in pages[1..] { expect_problem_readable(page) }
}

test "the table and its caption have room for a swap's seed, however many digits it has" {
  seed = u64(10).pow(each(0..20))
  expect_table_readable(marking.page(fullest_round("30:{seed}")).svg_file())
}

test "a problem that's swapped in has room for the longest caption, on its sheet and its key" {
  round = fullest_round("20:{u64.max_value()}")
  expect_problem_readable(reading.split_into_pages(booklet.sheets(round)).1[19])
  expect_problem_readable(reading.split_into_pages(booklet.keys(round)).1[20])
}

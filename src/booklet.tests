import ./examples { Wish, round_of }
import ./puzzle { Grade, Puzzle }
import ./reading
import ./round { Seed }

fn expected_head(title: Str) -> Text {
  "<!doctype html>\n<html lang='en'>\n<head>\n<meta charset='utf-8'>\n<title>{title}</title>\n"
    + "{style.text()}</head>\n<body>\n"
}

// This accounts for every line of the file, so there's nowhere left for an answer to hide.
test "the students' file has each problem's own sheet and banner, and nothing else" (
  wish: Wish,
  seed: Seed,
) {
  round = Round(wish.lineup(), seed)
  (head, pages) = reading.split_into_pages(sheets(round))
  expect head
    == expected_head("The Drilled and Painted Block (round {round.lineup.list()}, seed {seed})")
  expect pages.size == wish.easy + wish.medium + wish.hard
  for index, problem in round.problems {
    page = reading.split_off_banner(pages[index])
    expect page.alone == sheet.svg_file(Puzzle(problem.grade, problem.seed))
    expect reading.prose(page.banner) == "Problem {index + 1} of {pages.size} Name"
    expect reading.lines(page.banner).size == 1 and page.banner.lines().size == 3
  }
}

test "a student has three inches for a name, just after the word" {
  (_, pages) = reading.split_into_pages(sheets(round_of("easy:1", 7)))
  above = reading.split_off_banner(pages[0]).banner
  (word, (start, end)) = (reading.texts(above)[1].area(), reading.lines(above)[0])
  expect 0 < start.x - (word.x + word.width) < 20 and 0 <= start.y - (word.y + word.height) < 5
  expect end.y == start.y and start.x + 3 * 96 <= end.x <= 768
}

test "the style loads nothing, and runs nothing" {
  expect style.text().count("<") == 2
  expect not style.text().contains(each("url", "@import", "script"))
}

test "the coach's file has the table, and then each problem's own key" (wish: Wish, seed: Seed) {
  round = Round(wish.lineup(), seed)
  (head, pages) = reading.split_into_pages(keys(round))
  expect head == expected_head(
    "Key to the Drilled and Painted Block (round {round.lineup.list()}, seed {seed})"
  )

  count = wish.easy + wish.medium + wish.hard
  expect pages.size == 1 + count and pages[0] == marking.page(round).svg_file()
  for index, problem in round.problems {
    page = reading.split_off_banner(pages[1 + index])
    expect page.alone == key.svg_file(Puzzle(problem.grade, problem.seed))
    expect reading.prose(page.banner) == "Problem {index + 1} of {count}"
  }
}

test "a swap changes the files' titles, the table and its own problem's pages, and nothing else" {
  (number, grade) = each((1, Grade.easy), (2, Grade.medium), (3, Grade.hard))
  list = "easy:1,medium:1,hard:1"
  round = round_of(list, 7, "{number}:4")
  caption = "round easy:1,medium:1,hard:1, seed 7, swap {number}:4"

  (sheet_head, new_sheets) = reading.split_into_pages(sheets(round))
  (key_head, new_keys) = reading.split_into_pages(keys(round))
  expect sheet_head == expected_head("The Drilled and Painted Block ({caption})")
  expect key_head == expected_head("Key to the Drilled and Painted Block ({caption})")
  expect new_keys[0] == marking.page(round).svg_file()

  (_, old_sheets) = reading.split_into_pages(sheets(round_of(list, 7)))
  (_, old_keys) = reading.split_into_pages(keys(round_of(list, 7)))
  expect_one_replaced(old_sheets, new_sheets, number, sheet.svg_file(Puzzle(grade, 4)))
  expect_one_replaced(old_keys[1..], new_keys[1..], number, key.svg_file(Puzzle(grade, 4)))
}

// The page with this number shows `alone` below the banner that it had, and the rest are the same.
fn expect_one_replaced(before: [Text], after: [Text], number: Int, alone: Str) {
  at = number - 1
  expect after[..at] == before[..at] and after[at + 1..] == before[at + 1..]
  page = reading.split_off_banner(after[at])
  expect page.alone == alone and page.banner == reading.split_off_banner(before[at]).banner
}

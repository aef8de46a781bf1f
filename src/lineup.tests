test "a list may have the grades in any order, and is written back easiest first" {
  expect Lineup.parse("hard:1,easy:2,medium:3") == Lineup { easy: 2, medium: 3, hard: 1 }
  expect Lineup.parse("hard:1,easy:2,medium:3").list() == "easy:2,medium:3,hard:1"
  expect Lineup.parse("hard:01,easy:12").list() == "easy:12,hard:1"
}

test "it takes 1 to 30 problems, of which at most 20 are easy, and no other counts" {
  for easy in 0..=32 {
    for medium in 0..=32 {
      for hard in 0..=32 {
        entries = [("easy", easy), ("medium", medium), ("hard", hard)].filter(entry => entry.1 > 0)
        list = entries.map(((name, count)) => "{name}:{count}").join(",")
        if 1 <= easy + medium + hard <= 30 and easy <= 20 {
          expect Lineup.parse(list) == Lineup { easy, medium, hard }
          expect Lineup.parse(list).list() == list
        } else {
          expect Lineup.parse(list) fails _
        }
      }
    }
  }
}

test "each mistake is named" {
  expect Lineup.parse(each("", "easy", "easy:1,", ",easy:1", "easy=1")) fails :not_a_list
  expect Lineup.parse("easy:1, hard:1") fails :not_a_list
  expect Lineup.parse("easy:1,hard:1,easy:1") fails :repeated_grade
  expect Lineup.parse("easy:20,medium:10,hard:1") fails :too_many
  expect Lineup.parse("easy:21") fails :too_many_easy
}

test "a grade is spelled as it is for --grade" {
  expect Lineup.parse("{each("", "expert", "Easy", "e")}:1") fails :unknown_grade
}

test "a count is a whole number from 1" {
  count = each("", "0", "-1", "+1", "1.0", "two", "1:1", "1;hard:1", "31", "18446744073709551617")
  expect Lineup.parse("hard:1,medium:{count}") fails :bad_count
}

test "any text is read or refused" (list: Text) {
  _ = Lineup.parse(list) catch _ { return }
}

import ./examples { Wish, round_of }
import ./model { Model }

test "the problems are numbered from the easiest grade up" {
  expect round_of("easy:2,medium:3,hard:1", 7).answer_lines() == """
    round easy:2,medium:3,hard:1, seed 7
    1. easy, seed 7000: 105 19 59 25
    2. easy, seed 7001: 110 31 56 19
    3. medium, seed 7000: 107 26 54 24
    4. medium, seed 7001: 187 67 80 27
    5. medium, seed 7002: 107 29 49 25
    6. hard, seed 7000: 185 62 79 24

    """
}

test "a medium puzzle is passed over for an earlier problem's answers" {
  expect round_of("hard:1,medium:3,easy:6", 610).answer_lines() == """
    round easy:6,medium:3,hard:1, seed 610
    1. easy, seed 610000: 105 25 48 29
    2. easy, seed 610001: 105 17 59 27
    3. easy, seed 610002: 105 22 53 28
    4. easy, seed 610003: 105 21 59 25
    5. easy, seed 610004: 105 21 57 25
    6. easy, seed 610005: 105 18 62 24
    7. medium, seed 610000: 106 25 58 21
    8. medium, seed 610002: 194 74 78 20
    9. medium, seed 610003: 106 26 50 28
    10. hard, seed 610000: 293 110 125 30

    """
}

test "the largest seed gives a round with every set of easy answers" {
  expect round_of("easy:20,hard:10", 999999).answer_lines() == """
    round easy:20,hard:10, seed 999999
    1. easy, seed 999999000: 110 31 56 19
    2. easy, seed 999999001: 110 32 55 20
    3. easy, seed 999999002: 105 22 53 28
    4. easy, seed 999999003: 105 19 61 25
    5. easy, seed 999999006: 110 33 54 19
    6. easy, seed 999999009: 105 21 54 25
    7. easy, seed 999999010: 105 21 59 25
    8. easy, seed 999999012: 105 22 58 22
    9. easy, seed 999999013: 105 21 57 25
    10. easy, seed 999999016: 110 34 53 20
    11. easy, seed 999999024: 105 19 59 25
    12. easy, seed 999999039: 105 17 59 27
    13. easy, seed 999999044: 105 26 52 26
    14. easy, seed 999999047: 105 18 62 24
    15. easy, seed 999999052: 105 25 48 29
    16. easy, seed 999999058: 105 20 58 26
    17. easy, seed 999999073: 105 23 50 29
    18. easy, seed 999999089: 110 30 57 20
    19. easy, seed 999999104: 110 28 59 18
    20. easy, seed 999999191: 105 20 55 28
    21. hard, seed 999999000: 294 106 114 38
    22. hard, seed 999999001: 185 64 72 30
    23. hard, seed 999999002: 185 61 65 31
    24. hard, seed 999999003: 173 36 83 50
    25. hard, seed 999999004: 299 120 116 28
    26. hard, seed 999999005: 294 112 102 38
    27. hard, seed 999999006: 299 115 104 37
    28. hard, seed 999999007: 306 120 102 32
    29. hard, seed 999999008: 292 111 113 39
    30. hard, seed 999999009: 299 125 101 33

    """
}

// Chooses as a coach would by hand, with the model's answers.
fn choose_slowly(lineup: Lineup, round_seed: Int) -> List<Puzzle> {
  grades = List.filled(lineup.easy, Grade.easy)
    + List.filled(lineup.medium, Grade.medium)
    + List.filled(lineup.hard, Grade.hard)

  var chosen = List<Puzzle>(), seen = Set<List<Int>>(), tried = Map<Grade, Int>()
  for grade in grades {
    loop {
      puzzle = Puzzle(grade, u64(1000 * round_seed + tried.get_or_insert(grade, 0)))
      tried.increment(grade)
      answers = Model.of(puzzle.block).answers()
      if seen.has(answers) { continue }
      seen.add(answers)
      chosen.push(puzzle)
      break
    }
  }

  chosen
}

test "a round has the problems that a coach would choose by hand" (wish: Wish, seed: Seed) {
  lineup = wish.lineup()
  expect Round(lineup, seed).problems == choose_slowly(lineup, seed)
}

test "the fullest rounds are found, and no two problems have the same answers" {
  list = each("easy:20,medium:10", "medium:30", "hard:30")
  problems = round_of(list, each(0, 1, 999_999)).problems
  expect problems.size == 30
  expect Set.of(problems.map(problem => Model.of(problem.block).answers())).size == 30
}

test "a swap replaces one problem, and follows the round's list and seed" {
  expect round_of("easy:2,medium:3,hard:1", 7, "6:4").answer_lines() == """
    round easy:2,medium:3,hard:1, seed 7, swap 6:4
    1. easy, seed 7000: 105 19 59 25
    2. easy, seed 7001: 110 31 56 19
    3. medium, seed 7000: 107 26 54 24
    4. medium, seed 7001: 187 67 80 27
    5. medium, seed 7002: 107 29 49 25
    6. hard, seed 4: 301 112 96 38

    """
}

test "a swap may have the largest seed" {
  expect round_of("hard:1,medium:3,easy:6", 610, "7:18446744073709551615").answer_lines() == """
    round easy:6,medium:3,hard:1, seed 610, swap 7:18446744073709551615
    1. easy, seed 610000: 105 25 48 29
    2. easy, seed 610001: 105 17 59 27
    3. easy, seed 610002: 105 22 53 28
    4. easy, seed 610003: 105 21 59 25
    5. easy, seed 610004: 105 21 57 25
    6. easy, seed 610005: 105 18 62 24
    7. medium, seed 18446744073709551615: 108 30 43 24
    8. medium, seed 610002: 194 74 78 20
    9. medium, seed 610003: 106 26 50 28
    10. hard, seed 610000: 293 110 125 30

    """
}

test "a swap's leading zeros aren't shown" {
  expect round_of("easy:1,hard:1", 7, "01:000").answer_lines() == """
    round easy:1,hard:1, seed 7, swap 1:0
    1. easy, seed 0: 105 19 61 25
    2. hard, seed 7000: 185 62 79 24

    """
}

test "a problem can be swapped for itself" (wish: Wish, seed: Seed) {
  problems = Round(wish.lineup(), seed).problems
  for index, problem in problems {
    swap = Swap { problem: index + 1, seed: problem.seed }
    expect Round.swapped(wish.lineup(), seed, swap).problems == problems
  }
}

test "a swap has to name one of the round's problems" {
  swap = "{each(0, 7, 31, Int.max_value())}:4"
  expect round_of("easy:2,medium:3,hard:1", 7, swap) fails :no_such_problem(6)
}

test "a swap can't repeat an earlier or a later problem" {
  expect round_of("hard:3", 7, "2:7000") fails :same_answers(1)
  expect round_of("hard:3", 7, "2:7002") fails :same_answers(3)
}

test "a puzzle that was passed over can only replace the problem that has its answers" {
  expect round_of("easy:6,medium:3", 610, "8:610001") fails :same_answers(7)
  expect round_of("easy:6,medium:3", 610, "7:610001").answer_lines() == """
    round easy:6,medium:3, seed 610, swap 7:610001
    1. easy, seed 610000: 105 25 48 29
    2. easy, seed 610001: 105 17 59 27
    3. easy, seed 610002: 105 22 53 28
    4. easy, seed 610003: 105 21 59 25
    5. easy, seed 610004: 105 21 57 25
    6. easy, seed 610005: 105 18 62 24
    7. medium, seed 610001: 106 25 58 21
    8. medium, seed 610002: 194 74 78 20
    9. medium, seed 610003: 106 26 50 28

    """
}

test "with every set of easy answers in the round, a swap has to keep its problem's" {
  expect round_of("easy:20", 999_999, "4:0")
    .answer_lines()
    .contains("\n4. easy, seed 0: 105 19 61 25\n")
  expect round_of("easy:20", 999_999, "5:0") fails :same_answers(4)
}

test "a swap is made or refused just as a coach would by hand" (
  wish: Wish,
  seed: Seed,
  new_seed: u64,
) {
  lineup = wish.lineup()
  chosen = choose_slowly(lineup, seed)
  for index, problem in chosen {
    wanted = chosen[..index] + [Puzzle(problem.grade, new_seed)] + chosen[index + 1..]
    swap = Swap { problem: index + 1, seed: new_seed }
    if Set.of(wanted.map(puzzle => Model.of(puzzle.block).answers())).size == wanted.size {
      expect Round.swapped(lineup, seed, swap).problems == wanted
    } else {
      expect Round.swapped(lineup, seed, swap) fails :same_answers(_)
    }
  }
}

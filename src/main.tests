// These tests run the real main on a simulated machine.
import server/scenarios {
  CommandResult, check_concurrent, power_loss, read_file, run_command, start_command, write_file,
}
import ./examples { round_of }
import ./model { Model }
import ./reading
import ./student

fn with_tool(scene: fn()) {
  scenarios.run(main, autostart: false, files: [("taken", "")], scene)
}

// Printing

test "it prints the sheet or the key for a grade and a seed, and saves nothing" with scenarios {
  with_tool(() => {
    expect run_command("--grade hard --seed 7 --print sheet")
      == CommandResult { stdout: sheet.svg_file(Puzzle(:hard, 7)) }
    expect run_command("-s 7 -p key") == CommandResult { stdout: key.svg_file(Puzzle(:medium, 7)) }
    expect read_file("block-medium-7-key.svg") is none
  })
}

test "it prints a puzzle's answers as one line, and saves nothing" with scenarios {
  with_tool(() => {
    expect run_command("--grade hard --seed 4 --print answers")
      == CommandResult { stdout: "hard, seed 4: 301 112 96 38\n" }
    expect read_file("block-hard-4-key.svg") is none
    expect run_command("--seed 18446744073709551615 --print answers")
      == CommandResult { stdout: "medium, seed 18446744073709551615: 108 30 43 24\n" }
  })
}

test "it prints either file of a round, and saves nothing" with scenarios {
  practice = round_of("easy:1,medium:1", 7)
  with_tool(() => {
    expect run_command("-r easy:1,medium:1 -s 7 -p sheet")
      == CommandResult { stdout: booklet.sheets(practice) }
    expect run_command("-r medium:1,easy:1 -s 7 -p key")
      == CommandResult { stdout: booklet.keys(practice) }
    expect read_file("block-round-e1m1h0-7-key.html") is none
  })
}

// round.tests has the exact text for each of these.
test "it prints a round's answers, with or without a swap" with scenarios {
  (list, seed, swap): (Str, round.Seed, Str?) = each(
    ("easy:2,medium:3,hard:1", 7, none),
    ("hard:1,medium:3,easy:6", 610, none),
    ("easy:20,hard:10", 999_999, none),
    ("easy:2,medium:3,hard:1", 7, "6:4"),
    ("hard:1,medium:3,easy:6", 610, "7:18446744073709551615"),
    ("easy:6,medium:3", 610, "7:610001"),
    ("easy:1,hard:1", 7, "01:000"),
  )

  options = each("--round {list} --seed {seed} --print answers", "-r {list} -s {seed} -p answers")
  swap_option = swap.map(text => " --swap {text}") else ""
  with_tool(() => {
    expect run_command("{options}{swap_option}")
      == CommandResult { stdout: round_of(list, seed, swap).answer_lines() }
  })
}

test "only the last swap counts, even if an earlier one couldn't be made" with scenarios {
  earlier = each("1:0", "2:5", "3:4", "nonsense")
  with_tool(() => {
    expect run_command("-r easy:1,hard:1 -s 7 --swap {earlier} --swap=2:4 -p answers").stdout == """
      round easy:1,hard:1, seed 7, swap 2:4
      1. easy, seed 7000: 105 19 59 25
      2. hard, seed 4: 301 112 96 38

      """
  })
}

test "a second swap replaces the first, and doesn't add to it" with scenarios {
  with_tool(() => {
    expect run_command("-r easy:1,hard:1 -s 7 --swap 2:4 --swap 1:5 -p answers").stdout == """
      round easy:1,hard:1, seed 7, swap 1:5
      1. easy, seed 5: 105 17 59 27
      2. hard, seed 7000: 185 62 79 24

      """
  })
}

// Saving

test "it saves both pages in a folder, which it makes" with scenarios {
  with_tool(() => {
    expect run_command("-g easy -s 3 --out club/week1")
      == CommandResult { stdout: "saved block-easy-3-key.svg\nsaved block-easy-3-sheet.svg\n" }
    expect read_file("club/week1/block-easy-3-sheet.svg") == sheet.svg_file(Puzzle(:easy, 3))
    expect read_file("club/week1/block-easy-3-key.svg") == key.svg_file(Puzzle(:easy, 3))
  })
}

test "it saves both files of a round, with 0 for a grade that's left out" with scenarios {
  practice = round_of("easy:12,hard:1", 0)
  with_tool(() => {
    expect run_command("--round hard:1,easy:12 --seed 0 --out club") == CommandResult {
      stdout: "saved block-round-e12m0h1-0-key.html\nsaved block-round-e12m0h1-0-sheet.html\n",
    }

    expect read_file("club/block-round-e12m0h1-0-key.html") == booklet.keys(practice)
    expect read_file("club/block-round-e12m0h1-0-sheet.html") == booklet.sheets(practice)
  })
}

test "a round with a swap is saved beside the round that it came from" with scenarios {
  swap = each("2:4", "02:004")
  (first, second) = (round_of("easy:1,hard:1", 7), round_of("easy:1,hard:1", 7, "2:4"))
  with_tool(() => {
    expect run_command("--round easy:1,hard:1 --seed 7 --out club").exit_code == 0
    expect run_command("--round easy:1,hard:1 --seed 7 --swap {swap} --out club") == CommandResult {
      stdout: "saved block-round-e1m0h1-7-p2s4-key.html\nsaved block-round-e1m0h1-7-p2s4-sheet.html\n",
    }

    expect read_file("club/block-round-e1m0h1-7-p2s4-key.html") == booklet.keys(second)
    expect read_file("club/block-round-e1m0h1-7-p2s4-sheet.html") == booklet.sheets(second)
    expect read_file("club/block-round-e1m0h1-7-key.html") == booklet.keys(first)
    expect read_file("club/block-round-e1m0h1-7-sheet.html") == booklet.sheets(first)
  })
}

test "a student who has only the saved sheet reaches the saved key's answers" with scenarios {
  (grade, seed) = (each("easy", "medium", "hard"), each(0, 999_999))
  with_tool(() => {
    expect run_command("-g {grade} -s {seed}").exit_code == 0
    sheet_file = read_file("block-{grade}-{seed}-sheet.svg") else panic("no sheet")
    key_file = read_file("block-{grade}-{seed}-key.svg") else panic("no key")

    answers = Model.of(student.look_at(sheet_file).block()).answers()
    words = reading.prose(key_file)
    questions = ["remain?", "1 painted face?", "2 painted faces?", "3 painted faces?"]
    for index, question in questions { expect words.contains("{question} {answers[index]} ") }
  })
}

test "saving replaces its own two files, and leaves another puzzle's alone" with scenarios {
  with_tool(() => {
    for name in ["easy-3-key", "easy-3-sheet", "easy-4-key", "hard-3-key"] {
      write_file("block-{name}.svg", "old")
    }

    expect run_command("-g easy -s 3").exit_code == 0
    expect read_file("block-easy-3-key.svg") == key.svg_file(Puzzle(:easy, 3))
    expect read_file("block-easy-3-sheet.svg") == sheet.svg_file(Puzzle(:easy, 3))
    expect read_file("block-easy-4-key.svg") == "old" and read_file("block-hard-3-key.svg") == "old"
  })
}

test "two runs can save in one folder at once" with scenarios {
  other = each("-g easy -s 1 -o club", "-g easy -s 2 -o club")
  with_tool(() => check_concurrent("-g easy -s 1 -o club", other))
}

// Picking a seed

test "with no options, it picks one seed for both pages, and saves them here" with scenarios {
  with_tool(() => {
    output = run_command("").stdout
    digits = output.split('-').get(2) else panic("no file was named")
    seed = digits.to_u64() else panic("{digits} isn't a seed")
    expect read_file("block-medium-{seed}-sheet.svg") == sheet.svg_file(Puzzle(:medium, seed))
    expect read_file("block-medium-{seed}-key.svg") == key.svg_file(Puzzle(:medium, seed))
  })
}

test "the seeds that it picks vary, and are below a million" with scenarios {
  with_tool(() => {
    seeds = List.filled_by(8, _ => {
      digits = copy run_command("-g easy").stdout.split('-').get(2) else panic("no file was named")
      digits.to_u64() else panic("{digits} isn't a seed")
    })

    expect Set.of(seeds).size == 8 and seeds.all(seed => seed < 1_000_000)
  })
}

test "it picks a new seed for each round, and uses it for both files" with scenarios {
  with_tool(() => {
    seeds = List.filled_by(4, _ => {
      output = run_command("-r medium:2").stdout
      number = output.split('-').get(3)?.to_int() else panic("no seed in {output}")
      seed = round.Seed.of(number) else panic("{number} isn't a round's seed")
      practice = round_of("medium:2", seed)
      expect read_file("block-round-e0m2h0-{seed}-key.html") == booklet.keys(practice)
      expect read_file("block-round-e0m2h0-{seed}-sheet.html") == booklet.sheets(practice)
      seed
    })

    expect Set.of(seeds).size == 4
  })
}

// Failing to save or print

data Pair { options: Text, key_name: Text, key: Text, sheet_name: Text, sheet: Text }

// The two files that some options save. A test that calls this runs for a puzzle and for a round.
fn each_pair() -> Pair {
  (puzzle, practice) = (Puzzle(:easy, 3), round_of("easy:1", 3))
  each(
    Pair {
      options: "-g easy -s 3",
      key_name: "block-easy-3-key.svg",
      key: key.svg_file(puzzle),
      sheet_name: "block-easy-3-sheet.svg",
      sheet: sheet.svg_file(puzzle),
    },
    Pair {
      options: "-r easy:1 -s 3",
      key_name: "block-round-e1m0h0-3-key.html",
      key: booklet.keys(practice),
      sheet_name: "block-round-e1m0h0-3-sheet.html",
      sheet: booklet.sheets(practice),
    },
  )
}

test "whatever fails, no file is left half written, and no sheet without its key" with scenarios {
  pair = each_pair()
  with_tool(() => {
    result = simulate(() => run_command("{pair.options} -o club"))
    power_loss()

    saved_key = read_file("club/{pair.key_name}")
    saved_sheet = read_file("club/{pair.sheet_name}")
    expect saved_key is none or saved_key == pair.key
    expect saved_sheet is none or (saved_sheet == pair.sheet and saved_key == pair.key)
    expect saved_sheet is not none or (result.exit_code != 0 and result.stdout == "")
  })
}

test "a file that can't be saved is reported" with scenarios {
  pair = each_pair()
  blocked = each(pair.key_name, pair.sheet_name)
  scenarios.run(main, autostart: false, files: [("{blocked}/in-the-way", "")], () => {
    result = run_command(pair.options)
    expect result.exit_code == 1 and result.stdout == "" and result.stderr.contains(blocked)
    expect read_file(pair.sheet_name) is none
  })
}

test "a folder that can't be made is reported" with scenarios {
  arguments = each("--out taken", "--seed 3 --out taken")
  with_tool(() => {
    result = run_command(arguments)
    expect result.exit_code == 1 and result.stdout == "" and result.stderr.contains("taken")
  })
}

test "a page that can't be printed is reported" with scenarios {
  with_tool(() => {
    process = start_command("--print key", has_piped_output: true)
    process.close_output()
    expect process.wait_for_exit(10s) == 1 and process.stderr().contains("standard output")
  })
}

test "if nobody is reading the output, both pages are saved and that's reported" with scenarios {
  with_tool(() => {
    process = start_command("-g easy -s 3", has_piped_output: true)
    process.close_output()
    expect process.wait_for_exit(10s) == 1 and process.stderr().contains("standard output")
    expect read_file("block-easy-3-key.svg") == key.svg_file(Puzzle(:easy, 3))
    expect read_file("block-easy-3-sheet.svg") == sheet.svg_file(Puzzle(:easy, 3))
  })
}

// Refusing options

test "a wrong option is refused with its name and the reason" with scenarios {
  (arguments, name, reason) = each(
    ("--grade expert", "--grade", "easy, medium, hard"),
    ("--seed -1", "--seed", "out of range"),
    ("--seed 18446744073709551616", "--seed", "out of range"),
    ("--seed x", "--seed", "an integer"),
    ("extra", "operands", "doesn't take any"),
    ("--print both", "--print", "sheet, key, answers"),
    ("--print key --out club", "--out", "saves nothing"),
    ("--print answers --out club", "--out", "saves nothing"),
    ("--seed 3 --print key --out club", "--out", "saves nothing"),

    ("--round easy:21 --seed 7", "--round", "at most 20 easy"),
    ("--round medium:2 --grade medium --seed 7", "--round", "--grade"),
    ("--round medium:2 --seed 1000000", "--round", "0 to 999999"),
    ("--round medium:2 --seed 18446744073709551615", "--round", "0 to 999999"),
    ("--round medium:2 --seed 18446744073709551616", "--round", "0 to 999999"),
    ("-s 18446744073709551616 -rmedium:2", "--round", "0 to 999999"),
    ("-s 18446744073709551616 -r medium:2", "--round", "0 to 999999"),
    ("-r medium:20,hard:11", "--round", "at most 30"),
    ("-r medium:2,medium:2", "--round", "twice"),
    ("-r medium:0", "--round", "from 1"),
    ("-r expert:1", "--round", "easy, medium or hard"),
    ("--round=", "--round", "GRADE:COUNT"),
    ("-r", "--round", "needs a value"),

    ("--round easy:2,medium:3,hard:1 --seed 7 --swap 7:4", "--swap", "from 1 to 6"),
    ("--round hard:2 --seed 7 --swap 0:4", "--swap", "from 1 to 2"),
    ("--round hard:2 --seed 7 --swap -1:4", "--swap", "problem that isn't a whole number"),
    (
      "--round hard:2 --seed 7 --swap 1:18446744073709551616",
      "--swap",
      "0 to 18446744073709551615",
    ),
    ("--round hard:2 --seed 7 --swap 1:7001", "--swap", "answers of problem 2"),
    ("--round easy:6,medium:3 --seed 610 --swap 8:610001", "--swap", "answers of problem 7"),
    ("--round hard:2 --seed 7 --swap 4", "--swap", "PROBLEM:SEED"),
    ("--round hard:2 --seed 7 --swap=", "--swap", "PROBLEM:SEED"),
    ("--round hard:2 --seed 7 --swap", "--swap", "needs a value"),
    ("--round hard:2 --swap 1:4", "--swap", "both --round and --seed"),
    ("--grade hard --seed 7 --swap 1:4", "--swap", "both --round and --seed"),
    ("--swap 1:4", "--swap", "both --round and --seed"),
  )

  with_tool(() => {
    result = run_command(arguments)
    expect result.exit_code == 2 and result.stdout == ""
    expect result.stderr.contains(name) and result.stderr.contains(reason)
  })
}

test "a puzzle's wrong seed isn't blamed on a round" with scenarios {
  with_tool(() => {
    expect run_command("--seed 18446744073709551616").stderr
      == "drilled-block: --seed is out of range (see --help)\n"
  })
}

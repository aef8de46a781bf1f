// These tests run the real main on a simulated machine.
import server/scenarios { CommandResult, check_concurrent, read_file, run_command, start_command }
import ./model { Model }
import ./reading
import ./student

fn with_tool(scene: fn()) {
  scenarios.run(main, autostart: false, files: [("taken", "")], scene)
}

test "it prints the sheet or the key for a grade and a seed, and saves nothing" with scenarios {
  with_tool(() => {
    expect run_command("--grade hard --seed 7 --print sheet")
      == CommandResult { stdout: sheet.draw(Puzzle(:hard, 7)) }
    expect run_command("-s 7 -p key") == CommandResult { stdout: key.draw(Puzzle(:medium, 7)) }
    expect read_file("block-medium-7-key.svg") is none
  })
}

test "it saves both pages in a folder, which it makes" with scenarios {
  with_tool(() => {
    expect run_command("-g easy -s 3 --out club/week1")
      == CommandResult { stdout: "saved block-easy-3-key.svg\nsaved block-easy-3-sheet.svg\n" }
    expect read_file("club/week1/block-easy-3-sheet.svg") == sheet.draw(Puzzle(:easy, 3))
    expect read_file("club/week1/block-easy-3-key.svg") == key.draw(Puzzle(:easy, 3))
  })
}

test "with no options, it picks one seed for both pages, and saves them here" with scenarios {
  with_tool(() => {
    output = run_command("").stdout
    digits = output.split('-').get(2) else panic("no file was named")
    seed = digits.to_u64() else panic("{digits} isn't a seed")
    expect read_file("block-medium-{seed}-sheet.svg") == sheet.draw(Puzzle(:medium, seed))
    expect read_file("block-medium-{seed}-key.svg") == key.draw(Puzzle(:medium, seed))
  })
}

test "a student who has only the saved sheet reaches the saved key's answers" with scenarios {
  (grade, seed) = (each("easy", "medium", "hard"), each(0, 999_999))
  with_tool(() => {
    expect run_command("-g {grade} -s {seed}").exit_code == 0
    sheet_file = read_file("block-{grade}-{seed}-sheet.svg") else panic("no sheet")
    key_file = read_file("block-{grade}-{seed}-key.svg") else panic("no key")

    paint = Model.of(student.look_at(sheet_file).block()).dip()
    words = reading.prose(key_file)
    expect words.contains("remain? {paint.size} ")
    for faces, asked in Map.of_pairs([(1, "face"), (2, "faces"), (3, "faces")]) {
      expect words.contains("{faces} painted {asked}? {paint.count((_, n) => n == faces)} ")
    }
  })
}

test "two runs can save in one folder at once" with scenarios {
  other = each("-g easy -s 1 -o club", "-g easy -s 2 -o club")
  with_tool(() => check_concurrent("-g easy -s 1 -o club", other))
}

test "both pages are saved even if nobody is reading the output" with scenarios {
  with_tool(() => {
    process = start_command("-g easy -s 3", has_piped_output: true)
    process.close_output()
    expect process.wait_for_exit(10s) is not none
    expect read_file("block-easy-3-key.svg") == key.draw(Puzzle(:easy, 3))
    expect read_file("block-easy-3-sheet.svg") == sheet.draw(Puzzle(:easy, 3))
  })
}

test "a folder that can't be made is reported" with scenarios {
  with_tool(() => {
    result = run_command("--out taken")
    expect result.exit_code == 1 and result.stdout == "" and result.stderr.contains("taken")
  })
}

test "a wrong option is refused" with scenarios {
  arguments = each(
    "--grade expert",
    "--seed -1",
    "--seed 18446744073709551616",
    "--seed x",
    "extra",
    "--print both",
    "--print key --out club",
  )

  with_tool(() => {
    result = run_command(arguments)
    expect result.exit_code == 2 and result.stdout == "" and result.stderr != ""
  })
}

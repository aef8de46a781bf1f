// These tests run the real main on a simulated machine.
import server/scenarios { CommandResult, run_command }

fn with_tool(scene: fn()) { scenarios.run(main, autostart: false, scene) }

test "it prints the sheet or the key for a grade and a seed" with scenarios {
  with_tool(() => {
    expect run_command("--grade hard --seed 7")
      == CommandResult { stdout: sheet.draw(Puzzle(:hard, 7)) }
    expect run_command("-s 7 --print key") == CommandResult { stdout: key.draw(Puzzle(:medium, 7)) }
    expect run_command("-s 7") == CommandResult { stdout: sheet.draw(Puzzle(:medium, 7)) }
  })
}

test "a wrong option is refused" with scenarios {
  arguments =
    each("--grade expert", "--seed -1", "--seed 18446744073709551616", "--seed x", "extra")
  with_tool(() => {
    result = run_command(arguments)
    expect result.exit_code == 2 and result.stdout == "" and result.stderr != ""
  })
}

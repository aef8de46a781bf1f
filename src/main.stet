// The command line: makes one puzzle, and prints its sheet or its key.
import cli
import io
import ./key
import ./puzzle { Grade, Puzzle }
import ./sheet

// A seed that the program picks is short enough to copy from a printed page.
const fresh_seeds = 1_000_000

type Page = sheet | key

// Makes a counting puzzle about a drilled and painted block, as an SVG page.
data Options {
  grade: Grade = :medium,  // how hard the puzzle is
  seed: u64?,              // which puzzle to make; a new one if it's left out
  print: Page = :sheet,    // which page to print
}

Options is cli.Cli {
  grade as "-g --grade", seed as "-s --seed", print as "-p --print"
}

fn draw(page: Page, puzzle: Puzzle) -> Text {
  match page {
    :sheet => sheet.draw(puzzle)
    :key => key.draw(puzzle)
  }
}

fn main() -> u8 {
  options = cli.read<Options>("drilled-block") catch e { return cli.report(e) }
  puzzle = Puzzle(options.grade, options.seed else u64(Random.below(fresh_seeds)))
  io.write_stdout(draw(options.print, puzzle)) catch e { return io.report(1, "drilled-block: {e}") }
  0
}

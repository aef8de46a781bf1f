// The command line: makes one puzzle, and prints its sheet.
import cli
import io
import ./puzzle { Grade, Puzzle }
import ./sheet

// A seed that the program picks is short enough to copy from a printed page.
const fresh_seeds = 1_000_000

// Makes a counting puzzle about a drilled and painted block, as an SVG page.
data Options {
  grade: Grade = :medium,  // how hard the puzzle is
  seed: u64?,              // which puzzle to make; a new one if it's left out
}

Options is cli.Cli { grade as "-g --grade", seed as "-s --seed" }

fn main() -> u8 {
  options = cli.read<Options>("drilled-block") catch e { return cli.report(e) }
  puzzle = Puzzle(options.grade, options.seed else u64(Random.below(fresh_seeds)))
  io.write_stdout(sheet.draw(puzzle)) catch e { return io.report(1, "drilled-block: {e}") }
  0
}

// The command line: makes one puzzle, and saves its sheet and its key, or prints one of them.
import cli
import io
import ./key
import ./puzzle { Grade, Puzzle }
import ./sheet

// A seed that the program picks is short enough to copy from a printed page.
const fresh_seeds = 1_000_000

// The answers are plain text, which is printed but never saved.
type Page = sheet | key | answers

// Makes a counting puzzle about a drilled and painted block, and saves its sheet and key as SVG.
data Options {
  grade: Grade = :medium,  // how hard the puzzle is
  seed: u64?,              // which puzzle to make; a new one if it's left out
  out: cli.File?,          // the folder to save in; the current one if it's left out
  print: Page?,            // print this, and save nothing
} where out is none or print is none, "--print saves nothing, so it can't be used with --out"

Options is cli.Cli {
  grade as "-g --grade", seed as "-s --seed", out as "-o --out FOLDER", print as "-p --print"
}

fn draw(page: Page, puzzle: Puzzle) -> Text {
  match page {
    :sheet => sheet.draw(puzzle)
    :key => key.draw(puzzle)
    :answers => puzzle.answer_line()
  }
}

// A file's name has the grade and the seed, so one puzzle never replaces another.
fn file_name(puzzle: Puzzle, page: Page) -> Text {
  "block-{puzzle.grade.name}-{puzzle.seed}-{page.name}.svg"
}

fn save(puzzle: Puzzle, folder: Path) {
  io.make_folders(folder)

  // The key goes first, so that a run that's cut short never leaves a sheet without its answers.
  pages = [Page.key, Page.sheet]
  for page in pages {
    io.save("{folder}/{file_name(puzzle, page)}", draw(page, puzzle))
  }

  // Printing can fail, so it waits until both pages are safe.
  io.write_stdout(pages.map(page => "saved {file_name(puzzle, page)}\n").join(""))
}

fn run(options: Options) {
  puzzle = Puzzle(options.grade, options.seed else u64(Random.below(fresh_seeds)))
  if options.print is some(page) {
    io.write_stdout(draw(page, puzzle))
  } else {
    save(puzzle, options.out?.path() else ".")
  }
}

fn main() -> u8 {
  options = cli.read<Options>("drilled-block") catch e { return cli.report(e) }
  run(options) catch e { return io.report(1, "drilled-block: {e}") }
  0
}

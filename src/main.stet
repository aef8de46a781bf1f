// The command line: makes one puzzle or a round, and saves its sheet and its key, or prints.
import cli
import io
import ./booklet
import ./key
import ./lineup { Lineup }
import ./puzzle { Grade, Puzzle }
import ./round { Round }
import ./sheet
import ./swap { Swap }

// A seed that the program picks is short enough to copy from a printed page, and suits a round.
const fresh_seeds = round.max_seed + 1

const bad_round_seed: LogLine = "with --round, --seed has to be a whole number from 0 to 999999"

// The answers are plain text, which is printed but never saved.
type Page = sheet | key | answers

type Work = single(Puzzle) | round(Round)

// Makes a counting puzzle about a drilled and painted block, and saves its sheet and key as SVG.
// With --round, it makes a whole practice round, and saves its sheets and its keys as HTML:
//     drilled-block --round easy:2,medium:3,hard:1 --seed 7
// To make the same round, but with the puzzle of seed 4 as its problem 6:
//     drilled-block --round easy:2,medium:3,hard:1 --seed 7 --swap 6:4
data Options {
  grade: Grade?,   // how hard the puzzle is; medium if it's left out
  round: Text?,    // GRADE:COUNT with commas; up to 30 problems, at most 20 of them easy
  seed: u64?,      // which puzzle to make, or which round (0 to 999999); a new one if it's left out
  swap: Text?,     // give one problem of the round another seed; needs --round and --seed
  out: cli.File?,  // the folder to save in; the current one if it's left out
  print: Page?,    // print this, and save nothing
}
  where out is none or print is none, "--print saves nothing, so it can't be used with --out",
    round is none or grade is none,
    "--round lists its own grades, so it can't be used with --grade",
    swap is none or (round is not none and seed is not none), "--swap needs both --round and --seed"

Options is cli.Cli {
  grade as "-g --grade",
  round as "-r --round LIST",
  seed as "-s --seed",
  swap as "--swap PROBLEM:SEED",
  out as "-o --out FOLDER",
  print as "-p --print"
}

// A seed that no u64 holds is refused before the other options are known, so this looks for
// --round among the arguments. A value that starts with a dash can't be an argument of its own.
fn read_options() -> Options {
  cli.read<Options>("drilled-block") catch e {
    has_round = Env.args().any(arg => arg.starts_with("--round") or arg.starts_with("-r"))
    if has_round and e.name.unquoted() == "--seed" { fail refusal(bad_round_seed) }
    fail e
  }
}

fn refusal(message: LogLine) -> cli.Error { cli.invalid("drilled-block", message) }

fn make(options: Options) -> Work {
  seed = options.seed else u64(Random.below(fresh_seeds))
  list = options.round else return :single(Puzzle(options.grade else :medium, seed))
  lineup = Lineup.parse(list) catch mistake { fail refusal("--round {mistake.message}") }
  round_seed = round.Seed.of(seed) else fail refusal(bad_round_seed)
  request = options.swap else return :round(Round(lineup, round_seed))
  change = Swap.parse(request) catch mistake { fail refusal("--swap {mistake.message}") }
  swapped = Round.swapped(lineup, round_seed, change) catch e {
    fail refusal("--swap {e.message()}")
  }

  :round(swapped)
}

fn draw(page: Page, work: Work) -> Text {
  match work {
    :single(puzzle) => match page {
      :sheet => sheet.draw(puzzle)
      :key => key.draw(puzzle)
      :answers => puzzle.answer_line()
    }
    :round(practice) => match page {
      :sheet => booklet.sheets(practice)
      :key => booklet.keys(practice)
      :answers => practice.answer_lines()
    }
  }
}

// A file's name has the grade or the counts, the seed and any swap, so it never replaces different
// work.
fn file_name(work: Work, page: Page) -> Text {
  match work {
    :single(puzzle) => "block-{puzzle.grade.name}-{puzzle.seed}-{page.name}.svg"
    :round(practice) => {
      Lineup { easy, medium, hard } = practice.lineup
      swapped = if practice.swap is some(change) { "-p{change.problem}s{change.seed}" } else { "" }
      "block-round-e{easy}m{medium}h{hard}-{practice.seed}{swapped}-{page.name}.html"
    }
  }
}

fn save(work: Work, folder: Path) {
  io.make_folders(folder)

  // The key goes first, so that a run that's cut short never leaves a sheet without its answers.
  pages = [Page.key, Page.sheet]
  for page in pages {
    io.save("{folder}/{file_name(work, page)}", draw(page, work))
  }

  // Printing can fail, so it waits until both pages are safe.
  io.write_stdout(pages.map(page => "saved {file_name(work, page)}\n").join(""))
}

fn deliver(work: Work, options: Options) {
  if options.print is some(page) {
    io.write_stdout(draw(page, work))
  } else {
    save(work, options.out?.path() else ".")
  }
}

fn main() -> u8 {
  options = read_options() catch e { return cli.report(e) }
  work = make(options) catch e { return cli.report(e) }
  deliver(work, options) catch e { return io.report(1, "drilled-block: {e}") }
  0
}

// The command line: makes one puzzle or a round, and saves its sheet and its key, or prints.
import cli
import io
import ./booklet
import ./key
import ./lineup { Lineup }
import ./puzzle { Grade, Puzzle }
import ./round { Round }
import ./sheet
import ./swap { Swap }

// A seed that the program picks is short enough to copy from a printed page, and suits a round.
const fresh_seeds = round.max_seed + 1

type Work = single(Puzzle) | round(Round)

type Output = sheet | key | answers

// The answers are plain text, which is printed but never saved.
type Document = Output where it != :answers

// --seed is one that no round has.
type BadRoundSeed {}

// Makes a counting puzzle about a drilled and painted block, and saves its sheet and key as SVG.
// With --round, it makes a whole practice round, and saves its sheets and its keys as HTML:
//     drilled-block --round easy:2,medium:3,hard:1 --seed 7
// To make the same round, but with the puzzle of seed 4 as its problem 6:
//     drilled-block --round easy:2,medium:3,hard:1 --seed 7 --swap 6:4
data Options {
  grade: Grade?,   // how hard the puzzle is; medium if it's left out
  round: Text?,    // GRADE:COUNT with commas; up to 30 problems, at most 20 of them easy
  seed: u64?,      // which puzzle to make, or which round (0 to 999999); a new one if it's left out
  swap: Text?,     // give one problem of the round another seed; needs --round and --seed
  out: cli.File?,  // the folder to save in; the current one if it's left out
  print: Output?,  // print this, and save nothing
}
  where out is none or print is none, "--print saves nothing, so it can't be used with --out",
    round is none or grade is none,
    "--round lists its own grades, so it can't be used with --grade",
    swap is none or (round is not none and seed is not none), "--swap needs both --round and --seed"

Options is cli.Cli {
  grade as "-g --grade",
  round as "-r --round LIST",
  seed as "-s --seed",
  swap as "--swap PROBLEM:SEED",
  out as "-o --out FOLDER",
  print as "-p --print"
}

// cli refuses a seed that no u64 holds before `make_round` can see it, and doesn't say what the
// other options were. So to give a round's own limit there too, this looks for --round among the
// arguments. A value that starts with a dash can't be an argument of its own.
fn read_options() -> Options {
  cli.read<Options>("drilled-block") catch e {
    has_round = Env.args().any(arg => arg.starts_with("--round") or arg.starts_with("-r"))
    if has_round and e.name.unquoted() == "--seed" { fail BadRoundSeed {} }
    fail e
  }
}

fn make_round(list: Str, seed: u64, swap: Str?) -> Round {
  lineup = Lineup.parse(list)
  round_seed = round.Seed.of(seed) else fail BadRoundSeed {}
  match swap {
    none => Round(lineup, round_seed)
    some(text) => Round.swapped(lineup, round_seed, Swap.parse(text))
  }
}

fn make(options: Options) -> Work {
  seed = options.seed else u64(Random.below(fresh_seeds))
  match options.round {
    none => :single(Puzzle(options.grade else :medium, seed))
    some(list) => :round(make_round(list, seed, options.swap))
  }
}

fn Work.text(self, output: Output) -> Text {
  match self {
    :single(puzzle) => match output {
      :sheet => sheet.svg_file(puzzle)
      :key => key.svg_file(puzzle)
      :answers => puzzle.answer_line()
    }
    :round(practice) => match output {
      :sheet => booklet.sheets(practice)
      :key => booklet.keys(practice)
      :answers => practice.answer_lines()
    }
  }
}

// A file's name has the grade or the counts, the seed and any swap, so it never replaces different
// work.
fn Work.file_name(self, document: Document) -> Text {
  match self {
    :single(puzzle) => "block-{puzzle.grade.name}-{puzzle.seed}-{document.name}.svg"
    :round(practice) => {
      Lineup { easy, medium, hard } = practice.lineup
      swap_part = practice.swap.map(swap => "-p{swap.problem}s{swap.seed}") else ""
      "block-round-e{easy}m{medium}h{hard}-{practice.seed}{swap_part}-{document.name}.html"
    }
  }
}

fn save(work: Work, folder: Path) {
  io.make_folders(folder)

  // The key goes first, so that a run that's cut short never leaves a sheet without its answers.
  documents: [Document; 2] = [:key, :sheet]
  for document in documents {
    io.save("{folder}/{work.file_name(document)}", work.text(document))
  }

  // Printing can fail, so it waits until both files are safe.
  io.write_stdout(documents.map(document => "saved {work.file_name(document)}\n").join(""))
}

fn run() {
  options = read_options()
  work = make(options)
  match options.print {
    some(output) => io.write_stdout(work.text(output))
    none => save(work, options.out?.path() else ".")
  }
}

fn refuse(message: LogLine) -> u8 { cli.report(cli.invalid("drilled-block", message)) }

// Every failure gets its message and its exit code here.
fn main() -> u8 {
  run() catch e {
    return match e {
      cli.Error(error) => cli.report(error)
      lineup.Mistake(mistake) => refuse("--round {mistake.message}")
      BadRoundSeed(_) =>
        refuse("with --round, --seed has to be a whole number from 0 to {round.max_seed}")
      swap.Mistake(mistake) => refuse("--swap {mistake.message}")
      round.Refusal(refusal) => refuse("--swap {refusal.message()}")
      io.Error(error) => io.report(1, "drilled-block: {error}")
    }
  }

  0
}

// Chooses the problems of a practice round.
import ./lineup { Lineup }
import ./puzzle { Grade, Puzzle }

pub const max_seed = 999_999
pub type Seed = Int where 0 <= it <= max_seed

// How far apart the first puzzles of one round's seed and the next are.
const seed_spacing = 1000

pub type Round {
  pub readonly lineup: Lineup,
  pub readonly seed: Seed,
  pub readonly problems: List<Puzzle>,
}

// A change to the choice, or to its order, would make a key no longer match a printed round.
pub fn Round.new(lineup: Lineup, seed: Seed) -> Round uses nothing {
  var problems = List<Puzzle>()
  for grade in Grade.all {
    add_problems(edit problems, grade, lineup.count(grade), u64(seed * seed_spacing))
  }

  Round { lineup, seed, problems }
}

// Goes through a grade's puzzles from `first_seed`, and adds those whose answers are new.
fn add_problems(edit problems: List<Puzzle>, grade: Grade, count: Int, first_seed: u64) {
  wanted = problems.size + count
  var seed = first_seed
  while problems.size < wanted {
    puzzle = Puzzle(grade, seed)
    answers = puzzle.answers()
    if not problems.any(earlier => earlier.answers() == answers) { problems.push(puzzle) }
    seed += 1
  }
}

// All that it takes to make the round again.
pub fn Round.caption(self) -> Text { "round {@lineup.list()}, seed {@seed}" }

pub fn Round.answer_lines(self) -> Text {
  var lines = "{@caption()}\n"
  for index, problem in @problems { lines.add("{index + 1}. {problem.answer_line()}") }
  lines
}

// Chooses the problems of a practice round.
import ./lineup { Lineup }
import ./puzzle { Grade, Puzzle }
import ./swap { Swap }

pub const max_seed = 999_999
pub type Seed = Int where 0 <= it <= max_seed

// How far apart the first puzzles of one round's seed and the next are.
const seed_spacing = 1000

pub type Round {
  pub readonly lineup: Lineup,
  pub readonly seed: Seed,
  pub readonly swap: Swap?,
  pub readonly problems: List<Puzzle>,
}
  claim have_different_answers(@problems)
  claim follows_the_lineup(@problems, @lineup)
  // Each problem is the puzzle that its grade and seed give alone.
  claim every problem in @problems { problem == Puzzle(problem.grade, problem.seed) }
  // A round with a swap is one of these but for one problem, as `Round.swapped` claims.
  claim if @swap is none { take_the_first_new_answers(@problems, 1000 * @seed) }

spec fn have_different_answers(problems: [Puzzle]) -> Bool {
  every later in 0..problems.size {
    every earlier in 0..later { problems[earlier].answers() != problems[later].answers() }
  }
}

// From `first_seed` on, a puzzle is only passed over if an earlier problem has its answers.
spec fn take_the_first_new_answers(problems: [Puzzle], first_seed: Int) -> Bool {
  every at, problem in problems {
    first_seed <= problem.seed
      and has_answers_of(problems, at, problem.grade, first_seed, problem.seed)
  }
}

// Whether the first `count` problems have the answers of each of a grade's puzzles in `from..to`.
spec fn has_answers_of(problems: [Puzzle], count: Int, grade: Grade, from: Int, to: Int) -> Bool {
  every seed: u64 {
    if from <= seed < to {
      any at, problem in problems {
        at < count and problem.answers() == Puzzle(grade, seed).answers()
      }
    }
  }
}

// There are as many of each grade as were asked for: the easy ones, then medium, then hard.
spec fn follows_the_lineup(problems: [Puzzle], lineup: Lineup) -> Bool {
  problems.size == lineup.easy + lineup.medium + lineup.hard
    and every at, problem in problems { problem.grade == grade_at(lineup, at) }
}

spec fn grade_at(lineup: Lineup, at: Int) -> Grade {
  if at < lineup.easy { :easy } else if at < lineup.easy + lineup.medium { :medium } else { :hard }
}

// A change to the choice, or to its order, would make a key no longer match a printed round.
pub fn Round.new(lineup: Lineup, seed: Seed) -> Round uses nothing {
  claim result.lineup == lineup and result.seed == seed and result.swap is none

  var problems = List<Puzzle>()
  for grade in Grade.all {
    add_problems(edit problems, grade, lineup.count(grade), u64(seed * seed_spacing))
  }

  Round { lineup, seed, swap: none, problems }
}

// Goes through a grade's puzzles from `first_seed`, and adds those whose answers are new.
fn add_problems(edit problems: List<Puzzle>, grade: Grade, count: Int, first_seed: u64) {
  require count >= 0
  proved require have_different_answers(problems), take_the_first_new_answers(problems, first_seed)
  claim have_different_answers(problems) and take_the_first_new_answers(problems, first_seed)

  wanted = problems.size + count
  var seed = first_seed
  while problems.size < wanted {
    invariant have_different_answers(problems)
    invariant take_the_first_new_answers(problems, first_seed)
    invariant first_seed <= seed
      and has_answers_of(problems, problems.size, grade, first_seed, seed)

    puzzle = Puzzle(grade, seed)
    answers = puzzle.answers()
    if not problems.any(earlier => earlier.answers() == answers) { problems.push(puzzle) }
    seed += 1
  }
}

// Why a swap can't be made. Problems count from 1.
pub type Refusal = no_such_problem(last: Int) | same_answers(other: Int)

pub fn Refusal.message(self) -> LogLine {
  match self {
    :no_such_problem(last) => "has a problem that isn't from 1 to {last}, the round's last"
    :same_answers(other) => "would repeat the four answers of problem {other}, so try another seed"
  }
}

// The round has that problem, and none of the others has the new puzzle's answers.
spec fn can_swap(problems: [Puzzle], swap: Swap) -> Bool {
  1 <= swap.problem <= problems.size and every at, other in problems {
    at + 1 == swap.problem
      or other.answers() != Puzzle(problems[swap.problem - 1].grade, swap.seed).answers()
  }
}

// One problem is the puzzle of its old grade and the new seed, and the rest are as they were.
spec fn is_swapped(before: [Puzzle], after: [Puzzle], swap: Swap) -> Bool {
  after.size == before.size and every at, problem in before {
    after[at] == if at + 1 == swap.problem { Puzzle(problem.grade, swap.seed) } else { problem }
  }
}

// The round that the counts and the seed give, with one problem replaced.
pub fn Round.swapped(lineup: Lineup, seed: Seed, swap: Swap) -> Round uses nothing {
  claim succeeds == can_swap(Round(lineup, seed).problems, swap)
  claim if succeeds {
    result.lineup == lineup and result.seed == seed and result.swap == swap
  }

  claim if succeeds {
    is_swapped(Round(lineup, seed).problems, result.problems, swap)
  }

  var problems = Round(lineup, seed).problems
  if not (1 <= swap.problem <= problems.size) { fail Refusal.no_such_problem(problems.size) }

  place = swap.problem - 1
  puzzle = Puzzle(problems[place].grade, swap.seed)
  answers = puzzle.answers()
  for at, other in problems {
    if at != place and other.answers() == answers { fail Refusal.same_answers(at + 1) }
  }

  problems[place] = puzzle
  Round { lineup, seed, swap, problems }
}

// All that it takes to make the round again.
pub fn Round.caption(self) -> Text {
  swap_part = @swap.map(swap => ", swap {swap.problem}:{swap.seed}") else ""
  "round {@lineup.list()}, seed {@seed}{swap_part}"
}

pub fn Round.answer_lines(self) -> Text {
  var lines = "{@caption()}\n"
  for index, problem in @problems { lines.add("{index + 1}. {problem.answer_line()}") }
  lines
}

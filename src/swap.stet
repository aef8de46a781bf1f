// A coach's request for one problem of a round to be another puzzle of the same grade.

// `problem` counts from 1. Only the round knows whether it has such a problem.
pub data Swap { problem: Int, seed: u64 }

pub table Mistake | message: LogLine {
  not_a_pair      | "takes PROBLEM:SEED in digits, with no sign or spaces, as in 6:4"
  bad_problem     | "has a problem that isn't a whole number from 1 to the round's number of problems"
  bad_seed        | "has a seed that isn't a whole number from 0 to {u64.max_value()}"
}

// Reads a swap such as "6:4".
pub fn Swap.parse(text: Str) -> Swap {
  (before, some(after)) = text.cut(':') else fail Mistake.not_a_pair
  if text.has(' ') { fail Mistake.not_a_pair }
  problem = before.parse_digits(10) else fail Mistake.bad_problem
  seed = after.to_u64() else fail Mistake.bad_seed
  Swap { problem, seed }
}

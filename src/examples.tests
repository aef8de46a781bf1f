// Blocks and rounds that several test files use.
import ./block { Block, Face, Side, Tunnel }
import ./lineup { Lineup }
import ./round { Round, Seed }
import ./swap { Swap }

// Each tunnel is its face and the place of its opening.
pub fn drilled(side: Side, tunnels: [(Face, Int, Int)]) -> Block {
  var result = Block.solid(side)
  for (face, first, second) in tunnels { expect result.drill(Tunnel { face, first, second }) }
  result
}

// The first stage of the Menger sponge: three tunnels that meet in the middle of 27 cubes.
pub fn sponge() -> Block { drilled(3, [(:top, 1, 1), (:front, 1, 1), (:left, 1, 1)]) }

// Generated tests draw these, so that most of their tunnels fit and many of them meet.
pub type Offset = Int where 1 <= it <= 5
pub data Attempt { face: Face, first: Offset, second: Offset }

// Drills each of the tunnels that the block has room for.
pub fn drilled_where_possible(side: Side, attempts: [Attempt]) -> Block {
  var result = Block.solid(side)
  for attempt in attempts {
    _ = result.drill(Tunnel { face: attempt.face, first: attempt.first, second: attempt.second })
  }

  result
}

// The round that these values of --round, --seed and --swap ask for.
pub fn round_of(list: Str, seed: Seed, swap: Str? = none) -> Round {
  lineup = Lineup.parse(list)
  if swap is some(text) {
    Round.swapped(lineup, seed, Swap.parse(text))
  } else {
    Round(lineup, seed)
  }
}

// Generated tests draw these, so that their rounds are small, and may lack any grade.
pub type Few = Int where 0 <= it <= 4
pub data Wish { easy: Few, medium: Few, hard: Few } where easy + medium + hard > 0

pub fn Wish.lineup(self) -> Lineup { Lineup { easy: @easy, medium: @medium, hard: @hard } }

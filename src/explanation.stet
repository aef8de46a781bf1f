// Puts into words where simple subtraction goes wrong.
import ./block { Block }
import ./counting { Crossing, Subtraction }
import ./picture

pub data Explanation {
  heading: Text,
  simple: List<Text>,     // paragraphs on the subtraction that a student tries first
  crossings: List<Text>,  // a line for each cube that it takes away too often
  conclusion: Text,
}

table times(count: Int) -> Text {
  2    => "twice"
  else => "{count} times"
}

// As in "A and B", or "A, B and C".
fn names(tunnels: [Int]) -> Text {
  letters = tunnels.map(tunnel => picture.letter(tunnel))
  last = letters.size - 1
  "{letters[..last].join(", ")} and {letters[last]}"
}

fn crossing_line(crossing: Crossing) -> Text {
  cell = crossing.cell
  "Layer {cell.layer + 1}, row {cell.row + 1}, column {cell.column + 1}: "
    + "{times(crossing.tunnels.size)}, by {names(crossing.tunnels)}. Add back {crossing.extra_counts()}."
}

pub fn Explanation.of(block: Block) -> Explanation {
  (side, tunnels) = (block.side, block.tunnels.size)
  subtraction = Subtraction.of(block)

  // The equation is a paragraph of its own, so that it's never split between two lines.
  simple: List<Text> = [
    "The block had {side} × {side} × {side} = {subtraction.whole} cubes, and each of the "
      + "{tunnels} tunnels is {side} cubes long.",
    "Simple subtraction gives {subtraction.whole} − {tunnels} × {side} = {subtraction.simple()}.",
  ]

  if subtraction.crossings.is_empty() {
    return Explanation {
      heading: "Why simple subtraction works here",
      simple,
      crossings: [],
      conclusion: "It would count a cube twice if two tunnels shared it, but no tunnels cross in "
        + "this block. Tunnels that only brush past each other share no cube.\n"
        + "So {subtraction.corrected()} cubes remain.",
    }
  }

  culprits = if subtraction.crossings.size == 1 { "This one was" } else { "These were" }
  objection = "But crossing tunnels share a cube, which can only be removed once. "
    + "{culprits} subtracted too often:"

  Explanation {
    heading: "Where simple subtraction counts a cube twice",
    simple: simple + [objection],
    crossings: subtraction.crossings.map(crossing => crossing_line(crossing)),
    conclusion: "So {subtraction.simple()} + {subtraction.correction()} = {subtraction.corrected()} cubes remain.",
  }
}

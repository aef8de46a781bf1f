// Chooses the tunnels of a puzzle.
import random
import ./block { Block, Cell, Face, Side, Tunnel }
import ./counting
import ./pieces

// The numbers of painted faces that a puzzle asks about.
pub const asked_faces = [1, 2, 3]

// A range that includes both ends.
data Span { low: Int, high: Int }

// `crossings` counts the cubes that tunnels share, and `triples` those that three of them share.
// Every side has to work with every number of tunnels, or the search for a block would never end.
// A side of 4 doesn't: three separate tunnels leave it no cube with just one painted face.
pub table Grade | sides: Span | tunnels: Span | crossings: Span | triples: Span {
  easy          | span(5, 5)  | span(3, 4)    | span(0, 0)      | span(0, 0)
  medium        | span(5, 6)  | span(4, 5)    | span(1, 3)      | span(0, 0)
  hard          | span(6, 7)  | span(6, 8)    | span(4, 6)      | span(1, 2)
}

pub type Puzzle { pub readonly grade: Grade, pub readonly seed: u64, pub readonly block: Block }
  claim pieces.holds_together(@block)
  claim if @grade != :easy { has_intersection(@block) }

// Two different tunnels share a cell of the block.
spec fn has_intersection(block: Block) -> Bool {
  any cell: Cell {
    block.encloses(cell) and counting.times_drilled(block, cell) >= 2
  }
}

fn span(low: Int, high: Int) -> Span { Span { low, high } }

fn Span.has(self, n: Int) -> Bool { @low <= n <= @high }

fn Span.pick(self, edit rng: random.Rng) -> Int { @low + rng.below(@high - @low + 1) }

// Draws blocks until one suits the grade. A change to what's drawn, or to its order, gives every
// seed a new block, so that a key would no longer match a sheet that was printed earlier.
pub fn Puzzle.new(grade: Grade, seed: u64) -> Puzzle uses nothing {
  var rng = random.stream(seed, Int(grade))
  side = Side(grade.sides.pick(edit rng))
  tunnel_count = grade.tunnels.pick(edit rng)
  loop {
    block = propose(side, tunnel_count, edit rng) else continue
    if suits(block, grade) { return Puzzle { grade, seed, block } }
  }
}

// What a sheet and its key both say, so that they can be matched up and made again.
pub fn Puzzle.caption(self) -> Text { "grade {@grade.name}, seed {@seed}" }

// Drills from each face at least once. Returns none if two openings turn out to touch.
fn propose(side: Side, tunnel_count: Int, edit rng: random.Rng) -> Block? {
  var faces = copy Face.all[..]
  while faces.size < tunnel_count { faces.push(Face.all[rng.below(Face.all.size)]) }

  // The key letters the tunnels in order, so those of one face are kept together.
  faces.sort_by(face => Int(face))

  inner = span(1, side - 2)
  var block = Block.solid(side)
  for face in faces {
    tunnel = Tunnel { face, first: inner.pick(edit rng), second: inner.pick(edit rng) }
    if not block.drill(tunnel) { return none }
  }

  block
}

fn suits(block: Block, grade: Grade) -> Bool {
  claim if result { pieces.holds_together(block) }
  claim if result and grade != :easy { has_intersection(block) }

  crossings = counting.crossings(block)
  grade.crossings.has(crossings.size)
    and grade.triples.has(crossings.count(crossing => crossing.tunnels.size == 3))
    and pieces.is_one_piece(block)
    and has_no_empty_answer(block)
}

// A question whose answer is 0 would feel like a trick.
fn has_no_empty_answer(block: Block) -> Bool {
  cubes = block.cubes()
  asked_faces.all(faces => counting.with_paint(block, cubes, faces) > 0)
}

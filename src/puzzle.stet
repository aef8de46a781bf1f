// Chooses the tunnels of a puzzle.
import random
import ./block { Block, Cell, Face, Side, Tunnel }
import ./counting
import ./pieces

// The numbers of painted faces that a puzzle asks about.
pub const asked_faces = [1, 2, 3]

// A range that includes both ends.
data Span { low: Int, high: Int }

// `crossings` counts the cubes that tunnels share, and `triples` those that three of them share.
// Every side has to work with every number of tunnels, or the search for a block would never end.
// A side of 4 doesn't: three separate tunnels leave it no cube with just one painted face.
pub table Grade | sides: Span | tunnels: Span | crossings: Span | triples: Span {
  easy          | span(5, 5)  | span(3, 4)    | span(0, 0)      | span(0, 0)
  medium        | span(5, 6)  | span(4, 5)    | span(1, 3)      | span(0, 0)
  hard          | span(6, 7)  | span(6, 8)    | span(4, 6)      | span(1, 2)
}

pub type Puzzle { pub readonly grade: Grade, pub readonly seed: u64, pub readonly block: Block }
  claim pieces.holds_together(@block)
  claim if @grade != :easy { has_intersection(@block) }
  claim is_of_grade(@block, @grade)
  claim is_drilled_from_each_face(@block)
  // No question has 0 for its answer.
  claim every faces in 1..=3 { has_cube_with_paint(@block, faces) }

// Two different tunnels share a cell of the block.
spec fn has_intersection(block: Block) -> Bool {
  any cell: Cell {
    block.encloses(cell) and counting.times_drilled(block, cell) >= 2
  }
}

// README.md's table of grades. It has its own numbers, so that a slip in Grade's can't change it.
spec fn is_of_grade(block: Block, grade: Grade) -> Bool {
  (side, tunnels) = (block.side, block.tunnels.size)
  (shared, triples) = (counting.shared_cells(block), counting.triple_cells(block))
  match grade {
    :easy => side == 5 and 3 <= tunnels <= 4 and shared == 0
    :medium => 5 <= side <= 6 and 4 <= tunnels <= 5 and 1 <= shared <= 3 and triples == 0
    :hard => 6 <= side <= 7 and 6 <= tunnels <= 8 and 4 <= shared <= 6 and 1 <= triples <= 2
  }
}

// Each face has a tunnel, and the top's come first, then the front's and then the left's.
spec fn is_drilled_from_each_face(block: Block) -> Bool {
  every face: Face { block.tunnels.any(tunnel => tunnel.face == face) }
    and every i in 1..block.tunnels.size {
      Int(block.tunnels[i - 1].face) <= Int(block.tunnels[i].face)
    }
}

spec fn has_cube_with_paint(block: Block, faces: Int) -> Bool {
  block.cubes().count(cube => block.open_faces(cube) == faces) > 0
}

fn span(low: Int, high: Int) -> Span { Span { low, high } }

fn Span.has(self, n: Int) -> Bool { @low <= n <= @high }

fn Span.pick(self, edit rng: random.Rng) -> Int { @low + rng.below(@high - @low + 1) }

// Draws blocks until one suits the grade. A change to what's drawn, or to its order, gives every
// seed a new block, so that a key would no longer match a sheet that was printed earlier.
pub fn Puzzle.new(grade: Grade, seed: u64) -> Puzzle uses nothing {
  claim result.grade == grade and result.seed == seed

  var rng = random.stream(seed, Int(grade))
  side = Side(grade.sides.pick(edit rng))
  tunnel_count = grade.tunnels.pick(edit rng)
  loop {
    block = propose(side, tunnel_count, edit rng) else continue
    if suits(block, grade) { return Puzzle { grade, seed, block } }
  }
}

// What a sheet and its key both say, so that they can be matched up and made again.
pub fn Puzzle.caption(self) -> Text { "grade {@grade.name}, seed {@seed}" }

// In the order of the sheet's questions.
pub fn Puzzle.answers(self) -> List<Int> {
  claim result.size == 4 and result[0] == @block.cubes().size
  claim every faces in 1..=3 {
    result[faces] == @block.cubes().count(cube => @block.open_faces(cube) == faces)
  }

  cubes = @block.cubes()
  var found: List<Int> = [cubes.size]
  for faces in asked_faces { found.push(counting.with_paint(@block, cubes, faces)) }
  found
}

// As in "hard, seed 4: 301 112 96 38".
pub fn Puzzle.answer_line(self) -> Text {
  "{@grade.name}, seed {@seed}: {@answers().map(answer => "{answer}").join(" ")}\n"
}

// Drills from each face at least once. Returns none if two openings turn out to touch.
fn propose(side: Side, tunnel_count: Int, edit rng: random.Rng) -> Block? {
  claim if result is some(block) {
    block.side == side
      and block.tunnels.size == max(tunnel_count, 3)
      and is_drilled_from_each_face(block)
  }

  var faces = copy Face.all[..]
  while faces.size < tunnel_count { faces.push(Face.all[rng.below(Face.all.size)]) }

  // The key letters the tunnels in order, so those of one face are kept together.
  faces.sort_by(face => Int(face))

  inner = span(1, side - 2)
  var block = Block.solid(side)
  for at, face in faces {
    invariant block.tunnels.size == at and every i in 0..at { block.tunnels[i].face == faces[i] }

    tunnel = Tunnel { face, first: inner.pick(edit rng), second: inner.pick(edit rng) }
    if not block.drill(tunnel) { return none }
  }

  block
}

fn suits(block: Block, grade: Grade) -> Bool {
  claim if result { pieces.holds_together(block) }
  claim if result and grade != :easy { has_intersection(block) }

  crossings = counting.crossings(block)
  grade.crossings.has(crossings.size)
    and grade.triples.has(crossings.count(crossing => crossing.tunnels.size == 3))
    and pieces.is_one_piece(block)
    and has_no_empty_answer(block)
}

// A question whose answer is 0 would feel like a trick.
fn has_no_empty_answer(block: Block) -> Bool {
  cubes = block.cubes()
  asked_faces.all(faces => counting.with_paint(block, cubes, faces) > 0)
}

// A slow model that does what the puzzle says: it stacks the cubes, pushes a drill through them,
// and lets paint flow in from outside. It calls none of the program's functions.
import ./block { Block }

// A layer, a row and a column.
pub type Place = (Int, Int, Int)

pub data Model {
  side: Int,
  cubes: Set<Place>,
  drilled_by: Map<Place, List<Int>>,  // which of the block's tunnels passed through each place
}

fn beside(place: Place) -> List<Place> {
  (a, b, c) = place
  [(a - 1, b, c), (a + 1, b, c), (a, b - 1, c), (a, b + 1, c), (a, b, c - 1), (a, b, c + 1)]
}

fn flood(start: Place, is_open: fn(Place) -> Bool) -> Set<Place> {
  var reached = Set.of([start]), waiting: List<Place> = [start]
  while waiting.pop() is some(place) {
    for next in beside(place) {
      if is_open(next) and not reached.has(next) {
        reached.add(next)
        waiting.push(next)
      }
    }
  }

  reached
}

pub fn Model.of(block: Block) -> Model {
  var model = Model { side: block.side, cubes: Set(), drilled_by: Map() }
  for a in 0..block.side {
    for b in 0..block.side {
      for c in 0..block.side { model.cubes.add((a, b, c)) }
    }
  }

  for index, tunnel in block.tunnels {
    for depth in 0..block.side {
      place = match tunnel.face {
        :top => (depth, tunnel.first, tunnel.second)
        :front => (tunnel.first, depth, tunnel.second)
        :left => (tunnel.first, tunnel.second, depth)
      }

      _ = model.cubes.swap_remove(place)
      model.drilled_by.get_or_insert(place, []).push(index)
    }
  }

  model
}

// Dips the block in a vat that's one cube wider all round. Returns each cube's painted faces.
pub fn Model.dip(self) -> Map<Place, Int> {
  paint = flood((-1, -1, -1), place => {
    [place.0, place.1, place.2].all(n => -1 <= n <= @side) and not @cubes.has(place)
  })

  Map.of(@cubes.keys(), cube => (cube, beside(cube).count(place => paint.has(place))))
}

// How many cubes remain, and how many have one, two and three painted faces.
pub fn Model.answers(self) -> List<Int> {
  paint = @dip()
  [paint.size] + [1, 2, 3].map(faces => paint.count((_, count) => count == faces))
}

pub fn Model.is_one_piece(self) -> Bool {
  flood(@cubes.keys()[0], place => @cubes.has(place)).size == @cubes.size
}

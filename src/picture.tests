import ./block { Side }
import ./examples { Attempt, drilled_where_possible }
import ./reading
import ./student { middle_of }

const anywhere = Area { x: 0, y: 0, width: 400, height: 400 }

test "a square looks dark just if a tunnel opens there" (side: Side, attempts: List<Attempt>) {
  block = drilled_where_possible(side, attempts)
  shapes = reading.polygons(draw(block, anywhere).text())
  for face in Face.all {
    for first in 0..side {
      for second in 0..side {
        color = reading.color_at(shapes, middle_of(face, first, second))
        is_opening = block.tunnels.any(t => (t.face, t.first, t.second) == (face, first, second))
        expect if is_opening { reading.is_dark(color) } else { color == lit(face) }
      }
    }
  }
}

test "no part of the block is cut off" {
  side = Side(each(3..8))
  shown = view(side)
  for shape in reading.polygons(draw(Block.solid(side), anywhere).text()) {
    expect shape.corners.all(corner => {
      shown.x < corner.x < shown.x + shown.width and shown.y < corner.y < shown.y + shown.height
    })
  }
}

test "each tunnel's letter is in its opening" {
  block = examples.drilled(5, [(:top, 1, 3), (:front, 3, 2), (:left, 2, 1)])
  texts = reading.texts(draw_lettered(block, anywhere).text())
  for index, name in ["A", "B", "C"] {
    tunnel = block.tunnels[index]
    baseline = middle_of(tunnel.face, tunnel.first, tunnel.second).moved(0, 6)
    expect texts.filter(text => text.words == name).map(text => text.at) == [baseline]
  }
}

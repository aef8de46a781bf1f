import ./reading
import ./student

fn blank(side: Side) -> Text { draw(side, (_, area) => svg.rectangle(area, "white")).text() }

// The picture has row 1 at the front and column 1 at the left. Any other way round, a layer would
// be a mirror image, or be turned.
test "a layer is seen from above, with rows numbered at the left and columns below" {
  side = Side(each(3..8))
  (texts, boxes) = (reading.texts(blank(side)), reading.rectangles(blank(side)))
  for layer in 0..side {
    first = reading.rectangle_at(boxes, student.find_square(texts, (layer, 0, 0))).area
    for row in 0..side {
      for column in 0..side {
        expect reading.rectangle_at(boxes, student.find_square(texts, (layer, row, column))).area
          == Area { ..first, x: first.x + column * first.width, y: first.y - row * first.height }
      }
    }

    // The title is just above its own grid, and the first row's and column's numbers follow it.
    title =
      texts.find_where(text => text.words.starts_with("Layer {layer + 1}")) else panic("no title")
    grid_top = first.y - (side - 1) * first.height
    expect texts[title].at.x == first.x and grid_top - 15 < texts[title].at.y < grid_top
    expect first.x - 15 < texts[title + 1].at.x < first.x
    expect 0 < texts[title + 2].at.y - (first.y + first.height) < 15
  }
}

test "the first layer is called the top, and the last the bottom" {
  side = Side(each(3..8))
  expect reading.texts(blank(side)).map(text => text.words).filter(words => words.contains("("))
    == ["Layer 1 (top)", "Layer {side} (bottom)"]
}

import ./samples { enlarged, grid_of, Sketch }

fn layout_of(text: Str) -> Layout { measure(grid_of(text)) }

test "a plain cover has no light or dark zones" (color: Color) {
  expect measure(samples.paint(5, 7, (_, _) => color)).all(zone => zone == 0)
}

test "the zones go row by row, and a light one is positive" {
  expect layout_of("ffffff,000000")[..columns] == [92, 92, 92, -92, -92, -92]

  // The middle row of zones is half light and half dark.
  light_above = layout_of("ffffff 000000")
  expect List.filled_by(rows, row => light_above[row * columns])
    == [104, 104, 104, 104, 0, -104, -104, -104, -104]
}

test "green is lighter than red, and red than blue" {
  zones = layout_of("00ff00,ff0000,0000ff")
  expect zones[0] > zones[2] > zones[4]
}

test "the same shapes in other colors have the same layout" {
  expect layout_of("ffffff,000000 000000,000000") == layout_of("f0c040,802020 802020,802020")
}

test "faint grain counts for little" { expect layout_of("818181,7f7f7f")[0] == 92 / 8 }

test "the zones' sizes add up to no more than the whole" (sketch: Sketch) {
  expect measure(sketch.grid()).sum(zone => Int(zone).abs()) <= whole
}

test "a finer grid of the same picture has the same layout" (sketch: Sketch) {
  expect measure(enlarged(sketch.grid(), 2, 3)) == measure(sketch.grid())
}

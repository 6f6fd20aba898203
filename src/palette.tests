import ./grid { Color }
import ./samples { enlarged, grid_of, Sketch }

fn palette_of(text: Str) -> Palette { measure(grid_of(text)) }

test "a reference color takes the whole palette" {
  expect palette_of("000000")[0] == 5_000
  expect palette_of("0000ff")[2] == 5_000
  expect palette_of("00ff00")[6] == 5_000
  expect palette_of("ff0000")[18] == 5_000
}

test "a share is in proportion to the area" {
  shares = palette_of("000000,ffffff ffffff,ffffff")
  expect (shares[0], shares[26]) == (1_250, 3_750)
}

test "a color between two references is shared between them" {
  shares = palette_of("330000")  // This is two fifths of the way from black to half red.
  expect (shares[0], shares[9]) == (3_000, 2_000)
}

test "the shares add up to the whole, less rounding" (sketch: Sketch) {
  expect whole - size < measure(sketch.grid()).sum(share => Int(share)) <= whole
}

test "moving the colors doesn't change the palette" (a: Color, b: Color, c: Color) {
  expect measure(samples.paint(3, 1, (x, _) => [a, b, c][x]))
    == measure(samples.paint(1, 3, (_, y) => [c, a, b][y]))
}

test "a finer grid of the same picture has the same palette" (sketch: Sketch) {
  expect measure(enlarged(sketch.grid(), 2, 3)) == measure(sketch.grid())
}

// Artwork for the tests.
import ./grid { Color, Grid }

// These are written as in a request. Dusk is the moon retouched, at a distance of 311 from it, and
// no other two are alike.
pub const moon = "102040,f0e0c0 102040,102040 102040,102040"
pub const dusk = "142444,f8e8c0 102040,102040 0c1c3c,102040"
pub const sun = "c02000 c02000 ffd040"
pub const sea = "ffffff 00a0a0 004040"

// Reads rows as they're written in a request.
pub fn grid_of(text: Str) -> Grid {
  grid.parse(text.words().list()) else panic("it's not a grid")
}

pub fn paint(width: Int, height: Int, color_at: fn(Int, Int) -> Color) -> Grid {
  rows = List.filled_by(height, y => List.filled_by(width, x => hex(color_at(x, y))).join(","))
  grid_of(rows.join(" "))
}

fn hex(color: Color) -> Text { "{color.red.hex(2)}{color.green.hex(2)}{color.blue.hex(2)}" }

pub fn enlarged(artwork: Grid, across: Int, down: Int) -> Grid {
  paint(
    artwork.width * across,
    artwork.height * down,
    (x, y) => artwork.colors[y / down * artwork.width + x / across],
  )
}

type SketchSide = Int where 1 <= it <= 7

// A grid that can be generated. Its colors repeat to fill it.
pub data Sketch { width: SketchSide, height: SketchSide, colors: [Color; 11] }

pub fn Sketch.grid(self) -> Grid {
  paint(@width, @height, (x, y) => @colors[(y * @width + x) % @colors.size])
}

// A cover's artwork as a small grid of colors, and how one is written in a request.
import server/store

pub const max_side = 64

pub type Side = Int where 1 <= it <= max_side
pub data Color { red: u8, green: u8, blue: u8 }

// The colors go row by row, from the top left.
pub type Grid {
  pub readonly width: Side,
  pub readonly height: Side,
  pub readonly colors: List<Color>,
} where colors.size == width * height

pub Grid is store.Row

// Reads rows such as "102040,f0e0c0", which all have to be the same length.
pub fn parse(rows: [Str]) -> Grid? {
  height = try Side.of(rows.size)
  width = try Side.of(rows[0].split(',').count())
  var colors = List<Color>()
  for row in rows {
    cells = row.split(',').list()
    if cells.size != width { return none }
    for cell in cells { colors.push(try parse_color(cell)) }
  }

  Grid { width, height, colors }
}

fn parse_color(hex: Str) -> Color? {
  if hex.size != 6 { return none }
  [_, red, green, blue] = (try u32.of(try hex.parse_digits(16))).be_bytes()
  Color { red, green, blue }
}

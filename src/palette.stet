// Measures which colors a cover uses and how much of each, wherever they are.
//
// The reference colors are the 27 that have each of red, green and blue at none, half or full. A
// cell is shared among those around its color, so a slight change of tint is a slight change of
// palette. Giving it all to the nearest would put a cliff between some neighboring colors.
import ./grid { Grid }

pub const size = 27

// The shares of a palette add up to this, less rounding, so two differ by at most twice as much.
const whole = 5_000

// Each reference color's share of the cover.
pub type Palette = [i16; size]

pub fn measure(artwork: Grid) -> Palette {
  var totals: [Int; size] = [0; size]
  for color in artwork.colors {
    for r, red in level_weights(color.red) {
      for g, green in level_weights(color.green) {
        for b, blue in level_weights(color.blue) { totals[9 * r + 3 * g + b] += red * green * blue }
      }
    }
  }

  grand_total = totals.sum()
  var shares: Palette = [0; size]
  for at, total in totals { shares[at] = i16(total * whole / grand_total) }
  shares
}

// Shares a channel among none, half and full, in 255ths.
fn level_weights(channel: u8) -> [Int; 3] {
  above_half = 2 * Int(channel) - 255
  [max(-above_half, 0), 255 - above_half.abs(), max(above_half, 0)]
}

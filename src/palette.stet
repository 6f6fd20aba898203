// Measures which colors a cover uses and how much of each, wherever they are.
//
// The reference colors are the 27 that have each of red, green and blue at none, half or full. A
// cell is shared among those around its color, so a slight change of tint is a slight change of
// palette. Giving it all to the nearest would put a cliff between some neighboring colors.
import ./grid { Grid }

pub const size = 27

// The shares of a palette add up to this, less rounding, so two differ by at most twice as much.
const whole = 5_000

// Each reference color's share of the cover.
pub type Palette = [i16; size]

pub fn measure(artwork: Grid) -> Palette {
  claim never panics
  claim terminates

  var totals: [Int; size] = [0; size]
  for done, color in artwork.colors {
    invariant all_counted(totals, done * cell_weight)

    for r, red in level_weights(color.red) {
      invariant all_counted(
        totals,
        done * cell_weight + level_weights(color.red)[..r].sum() * 255 * 255,
      )

      spec before_red = totals.sum()
      for g, green in level_weights(color.green) {
        invariant all_counted(
          totals,
          before_red + red * level_weights(color.green)[..g].sum() * 255,
        )

        spec before_green = totals.sum()
        for b, blue in level_weights(color.blue) {
          invariant all_counted(
            totals,
            before_green + red * green * level_weights(color.blue)[..b].sum(),
          )

          totals[9 * r + 3 * g + b] += red * green * blue
        }
      }
    }
  }

  grand_total = totals.sum()
  var shares: Palette = [0; size]
  for at, total in totals { shares[at] = i16(total * whole / grand_total) }
  shares
}

// Shares a channel among none, half and full, in 255ths.
fn level_weights(channel: u8) -> [Int; 3] {
  claim result.sum() == 255 and every weight in result { 0 <= weight <= 255 }

  above_half = 2 * Int(channel) - 255
  [max(-above_half, 0), 255 - above_half.abs(), max(above_half, 0)]
}

// ## What the claims mean

// Each cell adds this much to the totals in all.
const cell_weight = 255 * 255 * 255

spec fn all_counted(totals: [Int], weight: Int) -> Bool {
  totals.sum() == weight and every total in totals { total >= 0 }
}

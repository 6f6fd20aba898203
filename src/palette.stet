// Measures which colors a cover uses and how much of each, wherever they are.
//
// The reference colors are the 27 that have each of red, green and blue at none, half or full. A
// cell is shared among those around its color, so a slight change of tint is a slight change of
// palette. Giving it all to the nearest would put a cliff between some neighboring colors.
import ./grid { Color, Grid }

pub const size = 27

// The shares of a palette add up to this, less rounding, so two differ by at most twice as much.
const whole = 5_000

// Each reference color's share of the cover.
pub type Palette = [i16; size]

pub fn measure(artwork: Grid) -> Palette {
  claim is_palette_of(result, artwork)
  claim never panics
  claim terminates

  var totals: [Int; size] = [0; size]
  for done, color in artwork.colors {
    invariant every at in 0..size { totals[at] == exact_total(artwork.colors[..done], at) }
    invariant totals.sum() == done * cell_weight and every total in totals { total >= 0 }

    spec before = totals
    for r, red in level_weights(color.red) {
      invariant adds_color(totals, before, color, 9 * r)

      for g, green in level_weights(color.green) {
        invariant adds_color(totals, before, color, 9 * r + 3 * g)

        for b, blue in level_weights(color.blue) {
          invariant adds_color(totals, before, color, 9 * r + 3 * g + b)

          totals[9 * r + 3 * g + b] += red * green * blue
        }
      }
    }

    proof adds_a_cell(totals, before, color)
  }

  grand_total = totals.sum()
  var shares: Palette = [0; size]
  for at, total in totals { shares[at] = i16(total * whole / grand_total) }
  shares
}

// Shares a channel among none, half and full, in 255ths.
fn level_weights(channel: u8) -> [Int; 3] {
  claim every level in 0..3 { result[level] == nearness(channel, level) }

  above_half = 2 * Int(channel) - 255
  [max(-above_half, 0), 255 - above_half.abs(), max(above_half, 0)]
}

// ## What the claims mean

// Each cell adds this much to the totals in all.
const cell_weight = 255 * 255 * 255

pub spec fn is_palette_of(shares: Palette, artwork: Grid) -> Bool {
  every at in 0..size {
    shares[at]
      == exact_total(artwork.colors, at) * 5_000 / max(artwork.colors.size * cell_weight, 1)
  }
}

spec fn exact_total(colors: [Color], at: Int) -> Int { colors.sum(color => weight(color, at)) }

// How much of a cell goes to the reference color at this position.
spec fn weight(color: Color, at: Int) -> Int {
  claim 0 <= result <= cell_weight

  nearness(color.red, at / 9) * nearness(color.green, at / 3 % 3) * nearness(color.blue, at % 3)
}

// This falls evenly from 255, for a channel that's at the level, to 0 at the next level.
spec fn nearness(channel: u8, level: Int) -> Int {
  claim 0 <= result <= 255

  max(255 - (2 * Int(channel) - 255 * level).abs(), 0)
}

// The totals before `end` have had this color added.
spec fn adds_color(totals: [Int; size], before: [Int; size], color: Color, end: Int) -> Bool {
  every at in 0..size {
    totals[at] == before[at] + if at < end { weight(color, at) } else { 0 }
  }
}

proof fn adds_a_cell(totals: [Int; size], before: [Int; size], color: Color) {
  require adds_color(totals, before, color, size)
  claim totals.sum() == before.sum() + cell_weight

  prove every n in 0..=size {
    totals[..n].sum() == before[..n].sum() + range_list(0, n).sum(at => weight(color, at))
  }

  prove range_list(0, size).sum(at => weight(color, at)) == cell_weight by { shares_out(color) }
}

proof fn shares_out(color: Color) {
  claim range_list(0, size).sum(at => weight(color, at)) == cell_weight

  // Each channel's levels add up to 255, so their products add up to its cube.
  prove nearness(color.red, 0) + nearness(color.red, 1) + nearness(color.red, 2) == 255
  prove nearness(color.green, 0) + nearness(color.green, 1) + nearness(color.green, 2) == 255
  prove nearness(color.blue, 0) + nearness(color.blue, 1) + nearness(color.blue, 2) == 255
  prove every k in 0..9 {
    range_list(0, 3 * k + 3).sum(at => weight(color, at))
      == range_list(0, 3 * k).sum(at => weight(color, at))
        + nearness(color.red, k / 3) * nearness(color.green, k % 3) * 255
  }
}

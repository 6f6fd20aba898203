// Measures where a cover is light and where it's dark, whatever its colors are.
//
// The grid is stretched over a fixed set of zones, and each zone is compared with the cover's
// average. So a paler or a darker version of a design has the same layout.
import ./grid { Color, Grid }

// The zones are square on a cover of the usual shape.
const columns = 6
const rows = 9
pub const size = columns * rows

// The zones' sizes add up to at most this, so two layouts differ by at most twice as much.
const whole = 5_000

// A cover whose zones are closer than this to its average lightness has a layout that fades toward
// none at all. Otherwise the grain of a plain cover would count as much as a bold shape.
const faint_contrast = 8_000

// How much lighter each zone is than the cover as a whole, row by row. A dark zone is negative.
pub type Layout = [i16; size]

pub fn measure(artwork: Grid) -> Layout {
  claim is_layout_of(result, artwork)
  claim never panics
  claim terminates

  totals = zone_totals(artwork)
  prove every n in 0..=size { 0 <= totals[..n].sum() <= size * max_total } by {
    sum_bounds(totals[..n], total => total, 0, max_total)
  }

  grand_total = totals.sum()
  prove 0 <= grand_total <= size * max_total

  // To stay exact, these aren't divided by `scale`, which cancels out.
  scale = size * artwork.width * artwork.height
  offsets = totals.map(total => size * total - grand_total)
  prove every offset in offsets { -size * max_total <= offset <= size * max_total }
  prove every n in 0..=size {
    0 <= offsets[..n].sum(offset => offset.abs()) <= size * size * max_total
  } by {
    sum_bounds(offsets[..n], offset => offset.abs(), 0, size * max_total)
  }

  contrast = max(offsets.sum(offset => offset.abs()), size * faint_contrast * scale)
  prove totals == exact_totals(artwork)
  prove offsets == exact_offsets(artwork)
  var zones: Layout = [0; size]
  for at, offset in offsets { zones[at] = i16(offset * whole / contrast) }
  zones
}

// No cell adds more than this to a zone's total.
const most_per_zone = columns * rows * 255_000
const max_total = grid.max_side * grid.max_side * size * most_per_zone

// Returns each zone's average lightness, times the number of cells in the grid.
fn zone_totals(artwork: Grid) -> [Int; size] {
  claim every zone in 0..size {
    result[zone] == exact_total(artwork, zone, artwork.colors.size)
  }

  claim every total in result { 0 <= total <= max_total }

  var totals: [Int; size] = [0; size]
  for at, color in artwork.colors {
    invariant every total in totals { 0 <= total <= at * size * most_per_zone }
    invariant every zone in 0..size { totals[zone] == exact_total(artwork, zone, at) }

    spec before = totals
    for row in 0..rows {
      invariant adds_cell(totals, before, artwork, at, row * columns)

      down = overlap(at / artwork.width, artwork.height, row, rows)
      if down == 0 { continue }
      for column in 0..columns {
        invariant every total in totals {
          0 <= total <= (at * size + row * columns + column) * most_per_zone
        }

        // The zones are filled in order, so each gets this cell once.
        invariant adds_cell(totals, before, artwork, at, row * columns + column)

        across = overlap(at % artwork.width, artwork.width, column, columns)
        totals[row * columns + column] += across * down * lightness(color)
      }
    }
  }

  totals
}

// Returns how much of a side a cell and a zone share, where the side is `cells * zones` long.
fn overlap(cell: Int, cells: Int, zone: Int, zones: Int) -> Int {
  claim result == exact_overlap(cell, cells, zone, zones)
  claim 0 <= result <= max(zones, 0)

  max(min((cell + 1) * zones, (zone + 1) * cells) - max(cell * zones, zone * cells), 0)
}

// This is Rec. 601 luma, from 0 for black to 255,000 for white.
fn lightness(color: Color) -> Int {
  299 * Int(color.red) + 587 * Int(color.green) + 114 * Int(color.blue)
}

// ## What the claims mean

pub spec fn is_layout_of(zones: Layout, artwork: Grid) -> Bool {
  offsets = exact_offsets(artwork)
  faintest = size * 8_000 * size * artwork.width * artwork.height
  contrast = max(offsets.sum(offset => offset.abs()), faintest)
  every zone in 0..size { zones[zone] == offsets[zone] * 5_000 / contrast }
}

spec fn exact_offsets(artwork: Grid) -> [Int] {
  exact_totals(artwork).map(total => size * total - exact_totals(artwork).sum())
}

spec fn exact_totals(artwork: Grid) -> [Int] {
  range_list(0, size).map(zone => exact_total(artwork, zone, artwork.colors.size))
}

spec fn exact_total(artwork: Grid, zone: Int, cell_count: Int) -> Int {
  range_list(0, cell_count).sum(at => light_in_zone(artwork, at, zone))
}

// A cell's lightness, times the area that it shares with the zone.
spec fn light_in_zone(artwork: Grid, at: Int, zone: Int) -> Int {
  color = artwork.colors.get(at) else return 0
  across = exact_overlap(at % artwork.width, artwork.width, zone % 6, 6)
  down = exact_overlap(at / artwork.width, artwork.height, zone / 6, 9)
  across * down * (299 * Int(color.red) + 587 * Int(color.green) + 114 * Int(color.blue))
}

spec fn exact_overlap(cell: Int, cells: Int, zone: Int, zones: Int) -> Int {
  start = max(cell * zones, zone * cells)
  end = min((cell + 1) * zones, (zone + 1) * cells)
  if start < end { end - start } else { 0 }
}

// The zones before `end` have had the cell at `at` added.
spec fn adds_cell(
  totals: [Int; size],
  before: [Int; size],
  artwork: Grid,
  at: Int,
  end: Int,
) -> Bool {
  every zone in 0..size {
    totals[zone] == before[zone] + if zone < end { light_in_zone(artwork, at, zone) } else { 0 }
  }
}

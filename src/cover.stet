// A measured draft, and the rule for when two of them are lookalikes.
import time
import ./grid { Grid }
import ./layout { Layout }
import ./palette { Palette }

// Palettes are up to 10,000 apart, and so are layouts. The distance is the sum of the two.
pub const max_distance = 5_000
pub const max_days_apart = 90

// This is half of the limit on the sum, so lookalikes always have a quality to be told about.
const max_quality_distance = max_distance / 2

pub data Cover { designer: Text, due: time.Date, palette: Palette, layout: Layout }
pub type Quality = palette | layout

// What a designer is told about someone else's cover that resembles their own.
pub data Likeness { designer: Text, due: time.Date, qualities: List<Quality>, distance: Int }

pub fn measure(designer: Str, due: time.Date, artwork: Grid) -> Cover {
  Cover { designer, due, palette: palette.measure(artwork), layout: layout.measure(artwork) }
}

pub fn distance(a: Cover, b: Cover) -> Int {
  difference(a.palette, b.palette) + difference(a.layout, b.layout)
}

pub fn days_apart(a: Cover, b: Cover) -> Int {
  (Int(a.due.day_number()) - b.due.day_number()).abs()
}

pub fn resembles(a: Cover, b: Cover) -> Bool {
  a.designer != b.designer and days_apart(a, b) <= max_days_apart and distance(a, b) <= max_distance
}

pub fn likeness(own: Cover, other: Cover) -> Likeness {
  var qualities = List<Quality>()
  if difference(own.palette, other.palette) <= max_quality_distance { qualities.push(:palette) }
  if difference(own.layout, other.layout) <= max_quality_distance { qualities.push(:layout) }
  Likeness { designer: other.designer, due: other.due, qualities, distance: distance(own, other) }
}

fn difference(a: [i16], b: [i16]) -> Int {
  require a.size == b.size and a.size <= layout.size

  var total = 0
  for at in 0..a.size { total += (Int(a[at]) - b[at]).abs() }
  total
}

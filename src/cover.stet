// A measured draft, and the rule for when two of them are lookalikes.
import time
import ./grid { Grid }
import ./layout { Layout }
import ./palette { Palette }

// Palettes are up to 10,000 apart, and so are layouts. The distance is the sum of the two.
pub const max_distance = 5_000
pub const max_days_apart = 90

// This is half of the limit on the sum, so lookalikes always have a quality to be told about.
const max_quality_distance = max_distance / 2

// The book that plain DRAFT and WITHDRAW act on.
pub const plain_book = "-"

pub type Series = standalone | named(Text)

pub data Cover {
  designer: Text,
  book: Text,
  series: Series,
  due: time.Date,
  palette: Palette,
  layout: Layout,
}

pub type Quality = palette | layout

// The names of a reader's book and of someone else's.
pub data BookPair { own: Text, other: Text }

// A notice that was saved before there were books is about these.
pub const plain_pair = BookPair { own: plain_book, other: plain_book }

// What a designer is told about someone else's cover that resembles one of their own.
pub data Likeness {
  designer: Text,
  due: time.Date,
  qualities: List<Quality>,
  distance: Int,
  books: BookPair = plain_pair,
}

pub fn measure(designer: Str, book: Str, series: Series, due: time.Date, artwork: Grid) -> Cover {
  claim result.designer == designer and result.book == book and result.series == series
  claim is_cover_of(result, due, artwork)

  Cover {
    designer,
    book,
    series,
    due,
    palette: palette.measure(artwork),
    layout: layout.measure(artwork),
  }
}

pub fn distance(a: Cover, b: Cover) -> Int {
  claim result == exact_distance(a, b)
  claim 0 <= result <= (palette.size + layout.size) * 65_535

  difference(a.palette, b.palette) + difference(a.layout, b.layout)
}

pub fn days_apart(a: Cover, b: Cover) -> Int {
  (Int(a.due.day_number()) - b.due.day_number()).abs()
}

pub fn resembles(a: Cover, b: Cover) -> Bool {
  claim result == are_alike(a, b)

  a.designer != b.designer
    and days_apart(a, b) <= max_days_apart
    and distance(a, b) <= max_distance
    and (a.series is :standalone or a.series != b.series)
}

pub fn likeness(own: Cover, other: Cover) -> Likeness {
  claim describes(result, own, other)

  // Nobody is warned without being told what matches.
  claim if are_alike(own, other) { result.qualities.size > 0 }

  var qualities = List<Quality>()
  if difference(own.palette, other.palette) <= max_quality_distance { qualities.push(:palette) }
  if difference(own.layout, other.layout) <= max_quality_distance { qualities.push(:layout) }
  Likeness {
    designer: other.designer,
    due: other.due,
    qualities,
    distance: distance(own, other),
    books: book_pair(own, other),
  }
}

pub fn book_pair(own: Cover, other: Cover) -> BookPair {
  BookPair { own: own.book, other: other.book }
}

fn difference(a: [i16], b: [i16]) -> Int {
  require a.size == b.size and a.size <= layout.size
  claim result == exact_difference(a, b)
  claim 0 <= result <= a.size * 65_535

  var total = 0
  for at in 0..a.size { total += (Int(a[at]) - b[at]).abs() }
  total
}

// ## What the claims mean

pub spec fn is_cover_of(each: Cover, due: time.Date, artwork: Grid) -> Bool {
  opaque

  each.due == due
    and palette.is_palette_of(each.palette, artwork)
    and layout.is_layout_of(each.layout, artwork)
}

// This is the comparison of one pair, in the README's numbers.
pub spec fn are_alike(a: Cover, b: Cover) -> Bool {
  a.designer != b.designer
    and not in_one_series(a.series, b.series)
    and exact_days_apart(a, b) <= 90
    and exact_distance(a, b) <= 5_000
}

pub spec fn in_one_series(a: Series, b: Series) -> Bool {
  a is :named(first) and b is :named(second) and first == second
}

pub spec fn describes(about: Likeness, own: Cover, other: Cover) -> Bool {
  about.designer == other.designer
    and names_books(about.books, own, other)
    and about.due == other.due
    and about.distance == exact_distance(own, other)
    and about.qualities.has(:palette) == (exact_difference(own.palette, other.palette) <= 2_500)
    and about.qualities.has(:layout) == (exact_difference(own.layout, other.layout) <= 2_500)
}

pub spec fn names_books(books: BookPair, own: Cover, other: Cover) -> Bool {
  books.own == own.book and books.other == other.book
}

pub spec fn exact_days_apart(a: Cover, b: Cover) -> Int {
  gap(a.due.day_number(), b.due.day_number())
}

pub spec fn exact_distance(a: Cover, b: Cover) -> Int {
  exact_difference(a.palette, b.palette) + exact_difference(a.layout, b.layout)
}

pub spec fn exact_difference(a: [i16], b: [i16]) -> Int {
  if a.size == 0 or b.size == 0 { return 0 }
  exact_difference(a[..a.size - 1], b[..b.size - 1]) + gap(a[a.size - 1], b[b.size - 1])
}

pub spec fn gap(a: Int, b: Int) -> Int {
  if a < b { b - a } else { a - b }
}

// The distance is the same in both directions, so both designers get the same verdict.
pub proof fn is_symmetric(a: Cover, b: Cover) {
  claim distance(a, b) == distance(b, a)
  claim resembles(a, b) == resembles(b, a)
  claim likeness(a, b).qualities == likeness(b, a).qualities

  difference_is_symmetric(a.palette, b.palette)
  difference_is_symmetric(a.layout, b.layout)
}

// A draft has just one cover.
pub proof fn same_draft_same_cover(a: Cover, b: Cover, due: time.Date, artwork: Grid) {
  require a.designer == b.designer and a.book == b.book and a.series == b.series
  require is_cover_of(a, due, artwork) and is_cover_of(b, due, artwork)
  claim a == b
}

// A copy of someone else's cover for the same day never goes unnoticed, outside a series.
pub proof fn a_copy_is_alike(a: Cover, b: Cover) {
  require a.designer != b.designer and a.due == b.due and not in_one_series(a.series, b.series)
  require a.palette == b.palette and a.layout == b.layout
  claim resembles(a, b)
}

pub proof fn triangle_inequality(a: Cover, b: Cover, c: Cover) {
  claim exact_distance(a, c) <= exact_distance(a, b) + exact_distance(b, c)
  claim exact_distance(a, b) <= exact_distance(a, c) + exact_distance(b, c)

  difference_is_a_metric(a.palette, b.palette, c.palette)
  difference_is_a_metric(a.layout, b.layout, c.layout)
}

proof fn difference_is_a_metric(a: [i16], b: [i16], c: [i16]) {
  require a.size == b.size and b.size == c.size
  claim exact_difference(a, c) <= exact_difference(a, b) + exact_difference(b, c)
  claim exact_difference(a, b) <= exact_difference(a, c) + exact_difference(b, c)
}

proof fn difference_is_symmetric(a: [i16], b: [i16]) {
  claim exact_difference(a, b) == exact_difference(b, a)
}

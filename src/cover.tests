import ./samples { dusk, grid_of, moon, Sketch }

const september = time.Date { year: 2027, month: 9, day: 14 }

fn cover_of(designer: Str, text: Str) -> Cover {
  measure(designer, "-", :standalone, september, grid_of(text))
}

// Returns the qualities that match, or none if the covers aren't lookalikes.
fn verdict(first: Str, second: Str) -> List<Quality>? {
  (a, b) = (cover_of("ann", first), cover_of("bo", second))
  if resembles(a, b) { likeness(a, b).qualities } else { none }
}

test "a retouched copy matches in both qualities" {
  expect verdict(moon, dusk) == [:palette, :layout]
}

test "a copy with half of its light moved matches only in palette" {
  expect verdict(
    "ffffff,000000 ffffff,000000 000000,000000",
    "ffffff,ffffff 000000,000000 000000,000000",
  ) == [:palette]
}

test "a copy with its light recolored matches only in layout" {
  expect verdict("ffffff 000000 000000", "ffff00 000000 000000") == [:layout]
}

test "one quality isn't enough if the other is far off" {
  expect verdict(moon, "102040,102040 102040,102040 f0e0c0,102040") is none
  expect verdict(moon, "c02000,ffff00 c02000,c02000 c02000,c02000") is none
}

test "fine detail isn't like the color that it blends into on a smaller grid" {
  expect verdict(
    "000000,ffffff,000000,ffffff ffffff,ffffff,ffffff,ffffff",
    "808080,808080 ffffff,ffffff",
  ) is none
}

test "lookalikes are due within 90 days of each other" {
  days = each(-700_000, -91, -90, 0, 90, 91, 2_000_000)
  ann = cover_of("ann", moon)
  bo = Cover { ..ann, designer: "bo", due: september.plus_days(days) else panic("it's a date") }
  expect resembles(ann, bo) == (-90 <= days <= 90)
}

test "lookalikes are within 5,000 of each other, and a quality matches within 2,500" {
  ann = cover_of("ann", "000000")
  var bo = cover_of("bo", "000000")
  bo.palette[1] = 2_500
  bo.layout[0] = -2_500
  expect resembles(ann, bo) and likeness(ann, bo).qualities == [:palette, :layout]

  bo.palette[1] = 2_501
  expect not resembles(ann, bo)

  bo.layout[0] = -2_499
  expect resembles(ann, bo) and likeness(ann, bo).qualities == [:layout]
}

test "nobody resembles themselves, even in another book" {
  ann = cover_of("ann", moon)
  expect not resembles(ann, Cover { ..ann, book: each("-", "dune") })
}

test "two books are excused only if they're in the same series" {
  (first, second, is_excused) = each<(Series, Series, Bool)>(
    (:standalone, :standalone, false),
    (:standalone, :named("saga"), false),
    (:named("saga"), :named("saga-2"), false),
    (:named("saga"), :named("saga"), true),
  )

  ann = Cover { ..cover_of("ann", moon), series: first }
  bo = Cover { ..cover_of("bo", moon), series: second }
  expect resembles(ann, bo) != is_excused and resembles(bo, ann) != is_excused
}

test "a distance is the same in both directions, and at most 20,000" (
  first: Sketch,
  second: Sketch,
) {
  (a, b) = (
    measure("ann", "-", :standalone, september, first.grid()),
    measure("bo", "-", :standalone, september, second.grid()),
  )
  expect distance(a, b) == distance(b, a)
  expect 0 <= distance(a, b) <= 20_000
}

import time

// Two of these covers are as far apart as their shades.
fn shaded(designer: Str, shade: i16, day: Int = 0) -> Cover {
  var made = Cover {
    designer,
    book: "-",
    series: :standalone,
    due: time.Date.from_day_number(day),
    palette: [0; 27],
    layout: [0; 54],
  }

  made.palette[0] = shade
  made
}

fn in_saga(each: Cover) -> Cover { Cover { ..each, series: :named("saga") } }

// Returns what everyone hears of ann's revision, while bo's shade is 0 and cy's is 8,000. Bo's book
// is in the series saga.
fn heard(before: Cover?, after: Cover?) -> List<Text> {
  var tree = cover_tree.build([in_saga(shaded("bo", 0)), shaded("cy", 8_000)])
  if before is some(own) { tree = tree.adding(own) }
  notices(tree, before, after).map(notice => match notice.news {
    :alike(other) => "{notice.reader}: like {other.designer} {other.due} {other.qualities}"
    :apart(other, reason, _) => "{notice.reader}: unlike {other} {reason.name}"
    :renamed(..) => panic("no name has changed")
  })
}

test "each designer hears of the other's cover and date" {
  expect heard(none, shaded("ann", 2_600, day: 7))
    == ["ann: like bo 1970-01-01 [layout]", "bo: like ann 1970-01-08 [layout]"]
}

test "a standing resemblance isn't announced again, even if its qualities change" {
  expect heard(shaded("ann", 0), shaded("ann", each(0, 1, 2_600), day: each(0, 90))) == []
}

test "both designers hear why a resemblance ended" {
  (after, reason) = each(
    (some(shaded("ann", -5_001)), "looks"),
    (some(shaded("ann", -5_001, day: 91)), "looks"),
    (some(shaded("ann", -5_000, day: 91)), "dates"),
    (some(in_saga(shaded("ann", -5_001, day: 91))), "looks"),
    (some(in_saga(shaded("ann", -5_000, day: 91))), "dates"),
    (some(in_saga(shaded("ann", -5_000, day: 90))), "series"),
    (none, "withdrawn"),
  )
  expect heard(shaded("ann", 0), after) == ["ann: unlike bo {reason}", "bo: unlike ann {reason}"]
}

test "one revision can end one resemblance and start another" {
  expect heard(shaded("ann", 0), shaded("ann", 8_000)) == [
    "ann: unlike bo looks",
    "bo: unlike ann looks",
    "ann: like cy 1970-01-01 [palette, layout]",
    "cy: like ann 1970-01-01 [palette, layout]",
  ]
}

test "a designer whose resemblance stands hears nothing of another that starts" {
  expect heard(shaded("ann", 0), shaded("ann", 4_000))
    == ["ann: like cy 1970-01-01 [layout]", "cy: like ann 1970-01-01 [layout]"]
}

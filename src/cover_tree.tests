import random
import time

// Returns covers on a coarse lattice of dates and looks, so that many tie, and many are at exactly
// the limits or one past them.
fn lattice_cover(edit rng: random.Rng, designer: Int, seasons: Int = 4) -> Cover {
  day = 21_000 + 45 * rng.below(seasons * 2) + rng.below(2)
  var made = Cover {
    designer: "{designer}",
    book: "-",
    series: :standalone,
    due: time.Date.from_day_number(day),
    palette: [0; 27],
    layout: [0; 54],
  }

  made.palette[0] = i16(2_500 * rng.below(3) + rng.below(2))
  made.layout[53] = i16(2_500 * rng.below(5) - 5_000)
  made
}

fn designers(covers: [Cover]) -> List<Text> { covers.map(each => each.designer).sorted() }

fn expect_exact_search(tree: Tree, covers: [Cover], own: Cover) {
  expect designers(tree.lookalikes(own)) == designers(covers.filter(other => resembles(own, other)))
}

test "a search finds what comparing every pair finds" {
  count = each(0, 1, 8, 9, 17, 300)
  var rng = random.new(1)
  covers = List.filled_by(count, i => lattice_cover(edit rng, i))
  tree = build(covers)
  expect tree.size() == count
  for own in covers { expect_exact_search(tree, covers, own) }
  expect_exact_search(tree, covers, lattice_cover(edit rng, -1))
}

// `Tree.lookalikes` is proved to stay within `comparisons`, so this limits the real search.
test "over ten years of books, a search skips most of the covers" {
  var rng = random.new(2)
  covers = List.filled_by(2_000, i => lattice_cover(edit rng, i, seasons: 40))
  tree = build(copy covers)
  claim every own in covers { comparisons(tree, own) < 300 }
}

fn depth(tree: Tree) -> Int {
  if tree is :fork(fork) { 1 + max(depth(fork.near), depth(fork.far)) } else { 0 }
}

test "the search stays exact as covers come, change and go" {
  var rng = random.new(each(1, 2, 3)), tree = build([]), latest = Map<Int, Cover>()
  for step in 0..1_200 {
    designer = rng.below(120)
    if latest.swap_remove(designer) is some(earlier) { tree = tree.removing(earlier) }

    // The tree grows for the first half, and then drains.
    own = lattice_cover(edit rng, designer)
    if step < 600 or rng.below(30) == 0 {
      latest[designer] = own
      tree = tree.adding(own)
    }

    expect tree.size() == latest.size
    expect_exact_search(tree, latest.values(), own)
  }
}

test "covers that are identical, or come in order of date, leave the tree shallow" {
  days_between = each(0, 1)
  var rng = random.new(3), tree = build([])
  first = lattice_cover(edit rng, 0)
  covers = List.filled_by(2_000, i => Cover {
    ..first,
    designer: "{i}",
    due: time.Date.from_day_number(21_000 + i * days_between),
  })

  for each in covers { tree = tree.adding(each) }
  expect depth(tree) <= 20  // This is the most that 2,000 covers allow, at three quarters a level.

  for each in covers[..1_990] { tree = tree.removing(each) }
  expect depth(tree) == 1
  expect designers(tree.covers()) == designers(covers[1_990..])
}

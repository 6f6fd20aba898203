import random
import time

// Returns covers on a coarse lattice of dates and looks, so that many tie, and many are at exactly
// the limits or one past them.
fn lattice_cover(edit rng: random.Rng, designer: Int, seasons: Int = 4) -> Cover {
  day = 21_000 + 45 * rng.below(seasons * 2) + rng.below(2)
  var made = Cover {
    designer: "{designer}",
    due: time.Date.from_day_number(day),
    palette: [0; 27],
    layout: [0; 54],
  }

  made.palette[0] = i16(2_500 * rng.below(3) + rng.below(2))
  made.layout[53] = i16(2_500 * rng.below(5) - 5_000)
  made
}

fn designers(covers: [Cover]) -> List<Text> { covers.map(each => each.designer).sorted() }

fn expect_exact_search(tree: Tree, covers: [Cover], own: Cover) {
  expect designers(tree.lookalikes(own)) == designers(covers.filter(other => resembles(own, other)))
}

// Counts the covers that a search for `own` has to compare, vantages included.
fn comparisons(tree: Tree, own: Cover) -> Int {
  :fork(fork) = tree else return tree.size()
  from_vantage = separation(fork.vantage, own)
  near = if from_vantage - reach <= fork.radius { comparisons(fork.near, own) } else { 0 }
  far = if from_vantage + reach >= fork.radius { comparisons(fork.far, own) } else { 0 }
  1 + near + far
}

test "a search finds what comparing every pair finds" {
  count = each(0, 1, 8, 9, 17, 300)
  var rng = random.new(1)
  covers = List.filled_by(count, i => lattice_cover(edit rng, i))
  tree = build(covers)
  expect tree.size() == count
  for own in covers { expect_exact_search(tree, covers, own) }
  expect_exact_search(tree, covers, lattice_cover(edit rng, -1))
}

test "over ten years of books, a search skips most of the covers" {
  var rng = random.new(2)
  covers = List.filled_by(2_000, i => lattice_cover(edit rng, i, seasons: 40))
  tree = build(covers)
  expect covers.all(own => comparisons(tree, own) < 300)
}

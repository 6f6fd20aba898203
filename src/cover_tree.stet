// A vantage-point tree, which finds a cover's lookalikes without comparing it with every other.
//
// A tree never changes. An edit returns a new one, which shares all but one path with the old.
import ./cover { are_alike, Cover, days_apart, distance, max_days_apart, max_distance, resembles }

const leaf_size = 8

pub type Tree = leaf(List<Cover>) | fork(Frozen<Fork>)

// The covers within `radius` of the vantage are near, and those beyond it are far. One that's at
// exactly that separation may be on either side, so that even identical covers can be split evenly.
// The vantage is only a landmark, and stays when its own cover is removed.
type Fork { vantage: Cover, radius: Int, near: Tree, far: Tree, size: Int }
  claim all_within(contents(@near), @vantage, @radius)
  claim all_beyond(contents(@far), @vantage, @radius)

// This is the tree's metric. It weighs looks and dates so that the limit on each comes to `reach`,
// which lets one search rule out covers by either.
fn separation(a: Cover, b: Cover) -> Int {
  claim result == exact_separation(a, b)

  max(distance(a, b) * max_days_apart, days_apart(a, b) * max_distance)
}

const reach = max_distance * max_days_apart

pub fn Tree.size(self) -> Int {
  match self {
    :leaf(covers) => covers.size
    :fork(fork) => fork.size
  }
}

// Returns a balanced tree of these covers.
pub fn build(take covers: List<Cover>) -> Tree {
  claim is_permutation(contents(result), covers)
  claim terminates
  decreases covers.size

  if covers.size <= leaf_size { return :leaf(covers) }

  // An outlier makes a good vantage, since the others are spread out as seen from it.
  vantage = covers.max_by(each => separation(covers[0], each)) else panic("there are covers")
  ranked = covers.sorted_by(each => separation(vantage, each))
  middle = ranked.size / 2
  radius = separation(vantage, ranked[middle])
  join(vantage, radius, build(copy ranked[..middle]), build(copy ranked[middle..]))
}

fn join(vantage: Cover, radius: Int, take near: Tree, take far: Tree) -> Tree {
  proved require all_within(contents(near), vantage, radius)
  proved require all_beyond(contents(far), vantage, radius)
  claim contents(result) == contents(near) + contents(far)

  size = near.size() + far.size()
  :fork(Frozen.of(Fork { vantage, radius, near, far, size }))
}

// Returns the covers that resemble `own`.
pub fn Tree.lookalikes(self, own: Cover) -> List<Cover> {
  // The search finds exactly the covers that comparing `own` with each one would find.
  claim result == contents(self).filter(other => are_alike(own, other))

  // It measures no distance to a cover in a branch that can be ruled out.
  claim cover.distance.calls.size <= comparisons(self, own)

  var found = List<Cover>()
  @search(own, edit found)
  found
}

fn Tree.search(self, own: Cover, edit found: List<Cover>) {
  claim found == old found + contents(self).filter(other => are_alike(own, other))
  claim cover.distance.calls.size <= comparisons(self, own)

  match self {
    :leaf(covers) => found.append(covers.filter(other => resembles(own, other)))
    :fork(fork) => {
      // By the triangle inequality, a lookalike's separation from the vantage is within `reach` of
      // this one.
      from_vantage = separation(fork.vantage, own)
      prove every other in contents(self) {
        if are_alike(own, other) {
          cover.gap(exact_separation(fork.vantage, other), from_vantage) <= reach
        }
      } by {
        cover.triangle_inequality(fork.vantage, own, other)
      }

      if from_vantage - reach <= fork.radius { fork.near.search(own, edit found) }
      if from_vantage + reach >= fork.radius { fork.far.search(own, edit found) }
    }
  }
}

// Returns the tree with one more cover.
pub fn Tree.adding(self, added: Cover) -> Tree {
  claim is_permutation(contents(result), contents(self) + [added])

  match self {
    :leaf(covers) => build((copy covers) + [added])
    :fork(fork) => {
      from_vantage = separation(fork.vantage, added)
      is_near = from_vantage < fork.radius
        or (from_vantage == fork.radius and fork.near.size() < fork.far.size())
      near = if is_near { fork.near.adding(added) } else { copy fork.near }
      far = if is_near { copy fork.far } else { fork.far.adding(added) }
      rebalanced(join(fork.vantage, fork.radius, near, far))
    }
  }
}

// Returns the tree without a cover.
pub fn Tree.removing(self, removed: Cover) -> Tree {
  claim is_permutation(contents(result), contents(self).filter(each => each != removed))

  match self {
    :leaf(covers) => :leaf(covers.filter(each => each != removed))
    :fork(fork) => {
      from_vantage = separation(fork.vantage, removed)
      near = if from_vantage <= fork.radius { fork.near.removing(removed) } else { copy fork.near }
      far = if from_vantage >= fork.radius { fork.far.removing(removed) } else { copy fork.far }
      rebalanced(join(fork.vantage, fork.radius, near, far))
    }
  }
}

// Rebuilds a fork that's lopsided, or small enough for a leaf. It takes edits in proportion to a
// fork's size to make it lopsided again, so the cost is spread over them.
fn rebalanced(tree: Tree) -> Tree {
  claim is_permutation(contents(result), contents(tree))

  :fork(fork) = tree else return tree
  larger = max(fork.near.size(), fork.far.size())
  if fork.size > leaf_size and 4 * larger <= 3 * fork.size { tree } else { build(tree.covers()) }
}

fn Tree.covers(self) -> List<Cover> {
  claim result == contents(self)

  match self {
    :leaf(covers) => covers
    :fork(fork) => fork.near.covers() + fork.far.covers()
  }
}

// ## What the claims mean

pub spec fn contents(tree: Tree) -> [Cover] {
  match tree {
    :leaf(covers) => covers
    :fork(fork) => contents(fork.near) + contents(fork.far)
  }
}

// Counts the covers that a search for `own` has to compare, vantages included.
spec fn comparisons(tree: Tree, own: Cover) -> Int {
  claim result >= 0

  match tree {
    :leaf(covers) => covers.size
    :fork(fork) => {
      from_vantage = exact_separation(fork.vantage, own)
      near = if from_vantage - reach <= fork.radius { comparisons(fork.near, own) } else { 0 }
      far = if from_vantage + reach >= fork.radius { comparisons(fork.far, own) } else { 0 }
      1 + near + far
    }
  }
}

spec fn exact_separation(a: Cover, b: Cover) -> Int {
  max(cover.exact_distance(a, b) * max_days_apart, cover.exact_days_apart(a, b) * max_distance)
}

spec fn all_within(covers: [Cover], vantage: Cover, radius: Int) -> Bool {
  every each in covers { exact_separation(vantage, each) <= radius }
}

spec fn all_beyond(covers: [Cover], vantage: Cover, radius: Int) -> Bool {
  every each in covers { exact_separation(vantage, each) >= radius }
}

// Keeps a tree of the books' latest covers, in which to search for lookalikes.
part of state

const only_row = 0

fn State.tree(self) -> Tree {
  claim if @is_indexed() { are_latest(contents(result), @books) }

  if @index.get(only_row) is some(tree) { return tree }
  cover_tree.build(@latest_covers())
}

fn State.latest_covers(self) -> List<Cover> {
  claim are_latest(result, @books)

  keys = @books.keys_in(:all)
  var covers = List<Cover>()
  for done, key in keys {
    invariant every each: Cover {
      covers.count_of(each)
        == if is_latest(each, @books) and keys[..done].has(key_of(each)) { 1 } else { 0 }
    }

    covers.push(@cover_of(key) else panic("it's in the table"))
  }

  covers
}

// After a start, each read builds a tree of its own until this call or a change has kept one.
pub fn State.keep_index(edit self) { @index.put(only_row, @tree()) }

fn State.cover_of(self, key: BookKey) -> Cover? {
  claim (result is none) == (@books.row(key) is none)
  claim if result is some(own) { key_of(own) == key }
  claim every each: Cover {
    (result == each) == (key_of(each) == key and is_latest(each, @books))
  }

  Book { draft, series } = try @books.get(key)
  cover.measure(key.0, key.1, series, draft.due, draft.artwork)
}

// ## What the claims mean

spec fn key_of(each: Cover) -> BookKey { (each.designer, each.book) }

spec fn is_latest(each: Cover, books: Books) -> Bool {
  books.row(key_of(each)) is some(book)
    and each.series == book.series
    and cover.is_cover_of(each, book.draft.due, book.draft.artwork)
}

// These are the covers of the books' latest drafts, once each, and no others.
spec fn are_latest(covers: [Cover], books: Books) -> Bool {
  every each: Cover {
    covers.count_of(each) == if is_latest(each, books) { 1 } else { 0 }
  }
}

// This is true after any start, whatever was saved, since there's no tree until one is built.
spec fn State.is_indexed(self) -> Bool {
  if @index.row(only_row) is some(tree) { are_latest(contents(tree), @books) }
}

// This is the cover of the book's draft, or none if there's no such book.
spec fn is_current(version: Cover?, key: BookKey, books: Books) -> Bool {
  match version {
    some(own) => key_of(own) == key and is_latest(own, books)
    none => books.row(key) is none
  }
}

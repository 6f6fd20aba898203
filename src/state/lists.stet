// Works out the answers to LIST and BOOKS.
part of state

pub data Summary { name: Text, due: time.Date, series: Series, lookalikes: Int }

// Returns the keys of the designer's books, or of the only one that's asked for.
fn State.books_of(self, designer: Str, only: Text?) -> List<BookKey> {
  claim fails == (only is some(name) and @books.row((designer, name)) is none)
  claim if succeeds {
    result.all_distinct(key => key) and every key: BookKey {
      result.has(key) == (is_asked_for(key, designer, only) and @books.row(key) is not none)
    }
  }

  name = only else return @books.keys_in(:under(designer))
  if not @books.has((designer, name)) { fail Refusal.no_such_book }
  [(designer, name)]
}

// Returns the covers that resemble any of the designer's, or only that book's, closest first.
pub fn State.likenesses(self, designer: Str, only: Text?) -> List<Likeness> {
  claim fails == (only is some(name) and @books.row((designer, name)) is none)
  claim if succeeds and @books.count_in(:under(designer)) == 0 { result.is_empty() }
  claim if succeeds and @is_indexed() { lists_lookalikes(result, designer, only, @books) }
  claim if succeeds {
    every i in 1..result.size { rank(result[i - 1]) <= rank(result[i]) }
  }

  keys = @books_of(designer, only)
  if keys.is_empty() { return [] }

  tree = @tree()
  var found = List<Likeness>()
  for done, key in keys {
    invariant every about in found { keys[..done].has((designer, about.books.own)) }
    invariant if @is_indexed() {
      every about in found { is_true_likeness(about, designer, @books) }
    }

    invariant every own: Cover {
      if @is_indexed() and is_latest(own, @books) and keys[..done].has(key_of(own)) {
        has_each_lookalike(found, own, @books)
      }
    }

    own = @cover_of(key) else panic("it's in the table")
    found.append(@likenesses_of(own, tree))
  }

  found.sort_by(
    each => (each.distance, each.designer[..], each.books.own[..], each.books.other[..])
  )
  found
}

fn State.likenesses_of(self, own: Cover, tree: Tree) -> List<Likeness> {
  claim every about in result { about.books.own == own.book }
  claim if are_latest(contents(tree), @books) and is_latest(own, @books) {
    has_each_lookalike(result, own, @books)
      and every about in result { is_true_likeness(about, own.designer, @books) }
  }

  others = tree.lookalikes(own)
  found = others.map(other => cover.likeness(own, other))
  prove if are_latest(contents(tree), @books) and is_latest(own, @books) {
    has_each_lookalike(found, own, @books)
      and every about in found { is_true_likeness(about, own.designer, @books) }
  } by {
    prove every other: Cover {
      others.count_of(other)
        == if is_latest(other, @books) and cover.are_alike(own, other) { 1 } else { 0 }
    }

    prove every other in others { is_latest(other, @books) and cover.are_alike(own, other) }
    prove every other in others { found.count(about => is_line_for(about, own, other)) == 1 } by {
      prove every each in others { (key_of(each) == key_of(other)) == (each == other) } by {
        if key_of(each) == key_of(other) and @books.row(key_of(other)) is some(book) {
          cover.same_draft_same_cover(each, other, book.draft.due, book.draft.artwork)
        }
      }

      prove others.count(each => key_of(each) == key_of(other)) == others.count_of(other)
    }
  }

  found
}

// Returns a summary of each of the designer's books, by due date and then name.
pub fn State.summaries(self, designer: Str) -> List<Summary> {
  claim result.size == @books.count_in(:under(designer))
  claim every name: Text {
    if @books.row((designer, name)) is not none {
      any each in result { each.name == name }
    }
  }

  claim if @is_indexed() {
    every each in result { is_true_summary(each, designer, @books) }
  }

  claim every i in 1..result.size {
    (result[i - 1].due, result[i - 1].name) <= (result[i].due, result[i].name)
  }

  tree = @tree()
  keys = @books.keys_in(:under(designer))
  found = keys.map(key => @summary_of(key, tree))
  prove every key in keys { key.0 == designer }
  prove every i in 0..keys.size { found[i].name == keys[i].1 }
  prove every name: Text {
    if @books.row((designer, name)) is not none {
      keys.has((designer, name)) and any each in found { each.name == name }
    }
  }

  found.sorted_by(each => (each.due, each.name[..]))
}

fn State.summary_of(self, key: BookKey, tree: Tree) -> Summary {
  claim result.name == key.1
  claim if are_latest(contents(tree), @books) { is_true_summary(result, key.0, @books) }

  own = @cover_of(key) else panic("it's in the table")
  lookalikes = tree.lookalikes(own).size
  prove if are_latest(contents(tree), @books) { has_lookalikes(own, lookalikes, @books) }
  Summary { name: own.book, due: own.due, series: own.series, lookalikes }
}

// ## What the claims mean

// For each book that's asked for, the list has each latest draft that resembles it once. It has no
// others.
spec fn lists_lookalikes(listed: [Likeness], designer: Str, only: Text?, books: Books) -> Bool {
  (every own: Cover {
    if is_latest(own, books) and is_asked_for(key_of(own), designer, only) {
      has_each_lookalike(listed, own, books)
    }
  })
    and every about in listed {
      is_asked_for((designer, about.books.own), designer, only)
        and is_true_likeness(about, designer, books)
    }
}

spec fn is_asked_for(key: BookKey, designer: Str, only: Text?) -> Bool {
  key.0 == designer and (only is none or only == key.1)
}

spec fn has_each_lookalike(listed: [Likeness], own: Cover, books: Books) -> Bool {
  every other: Cover {
    if is_latest(other, books) and cover.are_alike(own, other) {
      listed.count(about => is_line_for(about, own, other)) == 1
    }
  }
}

spec fn is_line_for(about: Likeness, own: Cover, other: Cover) -> Bool {
  about.designer == other.designer and cover.names_books(about.books, own, other)
}

spec fn is_true_likeness(about: Likeness, reader: Str, books: Books) -> Bool {
  any own: Cover {
    own.designer == reader and is_latest(own, books) and any other: Cover {
      is_latest(other, books) and cover.are_alike(own, other) and cover.describes(about, own, other)
    }
  }
}

spec fn rank(about: Likeness) -> (Int, Text, Text, Text) {
  (about.distance, about.designer, about.books.own, about.books.other)
}

spec fn is_true_summary(summary: Summary, designer: Str, books: Books) -> Bool {
  books.row((designer, summary.name)) is some(book)
    and summary.due == book.draft.due
    and summary.series == book.series
    and any own: Cover {
      is_current(own, (designer, summary.name), books)
        and has_lookalikes(own, summary.lookalikes, books)
    }
}

spec fn has_lookalikes(own: Cover, count: Int, books: Books) -> Bool {
  any tree: Tree {
    are_latest(contents(tree), books)
      and count == contents(tree).count(other => cover.are_alike(own, other))
  }
}

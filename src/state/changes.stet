// The four changes that a designer can make to a book. A new draft, a change of series and a
// withdrawal are revisions, and a rename isn't one.
part of state

// Makes this the book's latest draft. The book keeps its series, unless one is given. `from` is the
// number of the connection that sent it.
pub fn State.publish(
  edit self,
  designer: Str,
  from: Int,
  name: Str,
  draft: Draft,
  series: Series? = none,
) {
  claim if (old self).is_superseded(designer, from) {
    fails Refusal.superseded
  } else if (old @books).row((designer, name)) is not none {
    succeeds
  } else if (old @books).count_in(:under(designer)) >= 50 {
    fails Refusal.too_many_books
  } else if old @books.size() >= 2_000 {
    fails Refusal.too_many_drafts
  } else {
    succeeds
  }

  claim if fails { identical(self, old self) }
  claim if succeeds {
    @books.row((designer, name)) is some(book)
      and identical(book.draft, draft)
      and book.series == match (series, (old @books).row((designer, name))) {
        (some(given), _) => given
        (none, some(was)) => was.series
        (none, none) => :standalone
      }
  }

  claim if succeeds {
    @superseded_before.row(designer) == from and @revises_only(old self, designer, name)
  }

  @refuse_superseded(designer, from)
  earlier_series = @books.read((designer, name), book => copy book.series)
  if earlier_series is none {
    if @books.count_under(designer) >= max_books_each { fail Refusal.too_many_books }
    if @books.size() >= max_books { fail Refusal.too_many_drafts }
  }

  @revise(designer, from, name, Book { draft, series: series else earlier_series else :standalone })
}

// Moves a book that has a draft into this series, or out of any.
pub fn State.set_series(edit self, designer: Str, from: Int, name: Str, series: Series) {
  claim if (old self).is_superseded(designer, from) {
    fails Refusal.superseded
  } else if (old @books).row((designer, name)) is some(was) {
    succeeds and identical(@books.row((designer, name)), some(Book { ..was, series }))
  } else {
    fails Refusal.no_such_book
  }

  claim if fails { identical(self, old self) }
  claim if succeeds {
    @superseded_before.row(designer) == from and @revises_only(old self, designer, name)
  }

  @refuse_superseded(designer, from)
  book = @books.get((designer, name)) else fail Refusal.no_such_book
  @revise(designer, from, name, Book { ..book, series })
}

// Removes the book, if the designer has it.
pub fn State.withdraw(edit self, designer: Str, from: Int, name: Str) {
  claim if (old self).is_superseded(designer, from) { fails Refusal.superseded } else { succeeds }
  claim if fails { identical(self, old self) }
  claim if succeeds {
    @books.row((designer, name)) is none
      and @superseded_before.row(designer) == from
      and @revises_only(old self, designer, name)
  }

  @refuse_superseded(designer, from)
  @revise(designer, from, name, none)
}

// The book and its notices are saved in one change, so a crash can't keep one without the other.
fn State.revise(edit self, designer: Str, from: Int, name: Str, book: Book?) {
  proved require not @is_superseded(designer, from)
  claim @superseded_before.row(designer) == from
    and @superseded_before.differs_only_at(old @superseded_before, designer)
  claim identical(@books.row((designer, name)), book)
  claim if (old self).is_indexed() { @is_indexed() }
  claim @revises_only(old self, designer, name)

  @superseded_before.put(designer, from)

  var tree = @tree()
  key: BookKey = (designer, name)
  before = @cover_of(key)
  if book is some(latest) { @books.put(key, latest) } else { @books.remove(key) }
  after = @cover_of(key)

  @inboxes.deliver_all(revision.notices(tree, before, after))

  if before is some(own) { tree = tree.removing(own) }
  if after is some(own) { tree = tree.adding(own) }
  @index.put(only_row, tree)
}

// Gives the book a new name. That mustn't be another of their books', whose draft would be lost.
pub fn State.rename(edit self, designer: Str, from: Int, name: Str, new_name: Str) {
  claim if (old self).is_superseded(designer, from) {
    fails Refusal.superseded
  } else if (old @books).row((designer, name)) is none {
    fails Refusal.no_such_book
  } else if new_name != name and (old @books).row((designer, new_name)) is not none {
    fails Refusal.name_taken
  } else {
    succeeds
  }

  claim if fails { identical(self, old self) }
  claim if succeeds {
    @superseded_before.row(designer) == from
      and @superseded_before.differs_only_at(old @superseded_before, designer)
  }

  claim if new_name == name {
    identical(self, State { ..old self, superseded_before: @superseded_before })
  }

  claim if succeeds and new_name != name {
    is_moved(@books, old @books, (designer, name), (designer, new_name))
      and if (old self).is_indexed() and (old @inboxes).is_valid() {
        @announces_rename(old self, designer, name, new_name)
      }
  }

  claim if (old self).is_indexed() { @is_indexed() }

  @refuse_superseded(designer, from)
  book = @books.get((designer, name)) else fail Refusal.no_such_book
  if new_name != name and @books.has((designer, new_name)) { fail Refusal.name_taken }

  @superseded_before.put(designer, from)
  if new_name == name { return }

  tree = @tree()
  own = @cover_of((designer, name)) else panic("it's in the table")
  @books.remove((designer, name))  // This comes first, since the table may be full.
  @books.put((designer, new_name), book)

  told = revision.rename_notices(tree, own, new_name)
  prove if (old self).is_indexed() {
    every reader: Text {
      inboxes.addressed_to(told, reader).size
        == if owns_lookalike(reader, own, old @books) { 1 } else { 0 }
    }
  } by {
    prove every other: Cover { contents(tree).has(other) == is_latest(other, old @books) }
  }

  @inboxes.deliver_all(told)
  prove if (old self).is_indexed() and (old @inboxes).is_valid() {
    @tells_of_rename(old self, own, new_name)
  }

  renamed = Cover { ..own, book: new_name }
  prove every each: Cover {
    is_latest(each, @books) == (each == renamed or (each != own and is_latest(each, old @books)))
  }

  @index.put(only_row, tree.removing(own).adding(renamed))
}

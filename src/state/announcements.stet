// What the claims mean when they say that a change is to one book, and gives just the right
// notices. These are only specs, so nothing here runs.
part of state

// No book has changed, and nobody has been given a notice.
spec fn State.has_no_news_since(self, before: State) -> Bool {
  (every key: BookKey { identical(@books.row(key), before.books.row(key)) })
    and every designer: Text { @inboxes.given(designer) == before.inboxes.given(designer) }
}

// ## A revision

spec fn State.revises_only(self, before: State, designer: Str, name: Str) -> Bool {
  @books.differs_only_at(before.books, (designer, name))
    and if before.is_indexed() and before.inboxes.is_valid() {
      @announces_revision(before, designer, name)
    }
}

// No other book has changed, and the inboxes have received just the news of this one's change of
// cover, among the latest drafts.
spec fn State.announces_revision(self, before: State, designer: Str, name: Str) -> Bool {
  @books.differs_only_at(before.books, (designer, name))
    and any revised: Revision { @is_after(before, (designer, name), revised) }
}

spec data Revision { covers: List<Cover>, was: Cover?, now: Cover?, told: List<Notice> }

spec fn State.is_after(self, before: State, key: BookKey, revised: Revision) -> Bool {
  Revision { covers, was, now, told } = revised
  are_latest(covers, before.books)
    and is_current(was, key, before.books)
    and is_current(now, key, @books)
    and revision.is_the_news(told, covers, was, now)
    and @inboxes.received(before.inboxes, told)
}

// ## A rename

// The book is now under a key that was free, and nothing else about it or any other has changed.
spec fn is_moved(books: Books, before: Books, key: BookKey, new_key: BookKey) -> Bool {
  before.row(key) is not none
    and before.row(new_key) is none
    and books.row(key) is none
    and identical(books.row(new_key), before.row(key))
    and every other: BookKey {
      other == key or other == new_key or identical(books.row(other), before.row(other))
    }
}

// Just the book's name has changed, and the inboxes have received just the news of that.
spec fn State.announces_rename(
  self,
  before: State,
  designer: Str,
  name: Str,
  new_name: Str,
) -> Bool {
  is_moved(@books, before.books, (designer, name), (designer, new_name)) and any own: Cover {
    is_current(own, (designer, name), before.books) and @tells_of_rename(before, own, new_name)
  }
}

// Each designer who has a lookalike of `own` has been given one notice, which has both names.
// Nobody else has been given any.
spec fn State.tells_of_rename(self, before: State, own: Cover, new_name: Str) -> Bool {
  every reader: Text {
    if owns_lookalike(reader, own, before.books) {
      @inboxes.given(reader) == before.inboxes.given(reader) + 1
        and @inboxes.notice(reader, @inboxes.given(reader))
          == :renamed(own.designer, own.book, new_name)
    } else {
      @inboxes.given(reader) == before.inboxes.given(reader)
    }
  }
}

spec fn owns_lookalike(reader: Str, own: Cover, books: Books) -> Bool {
  any other: Cover {
    other.designer == reader and is_latest(other, books) and cover.are_alike(own, other)
  }
}

// The saved data, and the changes that designers make to it.
part state/changes, state/index, state/lists, state/superseding, state/upgrade

import time
import server/saved_state
import server/store
import ./cover { Cover, Likeness, Series }
import ./cover_tree { contents, Tree }
import ./grid { Grid }
import ./inboxes { Inboxes }
import ./revision { News, Notice }

pub const max_books = 2_000
const max_books_each = 50

pub data Draft { due: time.Date, artwork: Grid }

pub type Refusal = superseded | no_such_book | name_taken | too_many_books | too_many_drafts

// A designer, and their name for the book.
type BookKey = (Text, Text)

data Book { draft: Draft, series: Series }

pub type State {
  pub inboxes: Inboxes = Inboxes.new(),
  books: store.Table<BookKey, Book> = store.Table(max_rows: max_books),

  // The one row here has the cover of each book. It isn't saved, but as a table it's rolled back
  // along with the books if a change fails.
  index: store.Table<Int, Tree, store.Unsaved> = store.Table(),

  // By designer, the roster's number for the connection whose revision or rename was accepted last.
  // Their connections with lower numbers are superseded. Only here is it tested and set in the
  // order that changes are saved. It mustn't be saved itself, since the numbers begin again at each
  // start.
  superseded_before: store.Table<Text, Int, store.Unsaved> = store.Table(),
}

pub const database = saved_state.Database<State>.new()

pub State is saved_state.Stored {
  // This runs after every change, and nothing is saved if a rule is broken.
  fn rules(before: State, after: State, edit tx: saved_state.Tx) {
    tx.guard_rule(
      "the index has as many covers as there are books",
      after.tree().size() == after.books.size(),
    )

    only_own_books = after.books.all_changes(before.books, (key, _, _) => key.0 == tx.user_id)
    kept_books = tx.keeps_rule("only its designer can change a book", only_own_books)
    proved require kept_books

    only_own_marks = after.inboxes.only_seen_by(before.inboxes, tx.user_id)
    kept_marks = tx.keeps_rule("only their reader can mark notices as seen", only_own_marks)
    proved require kept_marks

    // These are proved for every change, and cost nothing as it runs.
    if not tx.skips_proof {
      proved require if before.is_indexed() { after.is_indexed() }
      proved require if before.inboxes.is_valid() {
        after.inboxes.is_valid() and after.inboxes.keeps_notices_of(before.inboxes)
      }

      proved require if before.is_indexed() and before.inboxes.is_valid() {
        after.has_no_news_since(before)
          or any name: Text { after.announces_revision(before, tx.user_id, name) }
          or any name: Text {
            any new_name: Text { after.announces_rename(before, tx.user_id, name, new_name) }
          }
      }

      proved require after.keeps_superseded(before, tx.user_id)
    }
  }
}

// ## What the claims mean

type Books = store.Table<BookKey, Book>

// No book has changed, and nobody has been given a notice.
spec fn State.has_no_news_since(self, before: State) -> Bool {
  (every key: BookKey { identical(@books.row(key), before.books.row(key)) })
    and every designer: Text { @inboxes.given(designer) == before.inboxes.given(designer) }
}

spec fn State.revises_only(self, before: State, designer: Str, name: Str) -> Bool {
  @books.differs_only_at(before.books, (designer, name))
    and if before.is_indexed() and before.inboxes.is_valid() {
      @announces_revision(before, designer, name)
    }
}

// No other book has changed, and the inboxes have received just the news of this one's change of
// cover, among the latest drafts.
spec fn State.announces_revision(self, before: State, designer: Str, name: Str) -> Bool {
  @books.differs_only_at(before.books, (designer, name))
    and any revised: Revision { @is_after(before, (designer, name), revised) }
}

spec data Revision { covers: List<Cover>, was: Cover?, now: Cover?, told: List<Notice> }

spec fn State.is_after(self, before: State, key: BookKey, revised: Revision) -> Bool {
  Revision { covers, was, now, told } = revised
  are_latest(covers, before.books)
    and is_current(was, key, before.books)
    and is_current(now, key, @books)
    and revision.is_the_news(told, covers, was, now)
    and @inboxes.received(before.inboxes, told)
}

// The book is now under a key that was free, and nothing else about it or any other has changed.
spec fn is_moved(books: Books, before: Books, key: BookKey, new_key: BookKey) -> Bool {
  before.row(key) is not none
    and before.row(new_key) is none
    and books.row(key) is none
    and identical(books.row(new_key), before.row(key))
    and every other: BookKey {
      other == key or other == new_key or identical(books.row(other), before.row(other))
    }
}

// Just the book's name has changed, and the inboxes have received just the news of that.
spec fn State.announces_rename(
  self,
  before: State,
  designer: Str,
  name: Str,
  new_name: Str,
) -> Bool {
  is_moved(@books, before.books, (designer, name), (designer, new_name)) and any own: Cover {
    is_current(own, (designer, name), before.books) and @tells_of_rename(before, own, new_name)
  }
}

// Each designer who has a lookalike of `own` has been given one notice, which has both names.
// Nobody else has been given any.
spec fn State.tells_of_rename(self, before: State, own: Cover, new_name: Str) -> Bool {
  every reader: Text {
    if owns_lookalike(reader, own, before.books) {
      @inboxes.given(reader) == before.inboxes.given(reader) + 1
        and @inboxes.notice(reader, @inboxes.given(reader))
          == :renamed(own.designer, own.book, new_name)
    } else {
      @inboxes.given(reader) == before.inboxes.given(reader)
    }
  }
}

spec fn owns_lookalike(reader: Str, own: Cover, books: Books) -> Bool {
  any other: Cover {
    other.designer == reader and is_latest(other, books) and cover.are_alike(own, other)
  }
}

// The news names the revised book. If it's an ALIKE, both books exist, and they're neither by one
// designer nor in one series.
spec fn is_fair_news(news: News, reader: Str, revised: BookKey, books: Books) -> Bool {
  match news {
    :alike(about) => (revised == (reader, about.books.own)
        or revised == (about.designer, about.books.other))
      and about.designer != reader
      and books.row((reader, about.books.own)) is some(own)
      and books.row((about.designer, about.books.other)) is some(other)
      and (own.series is :standalone or own.series != other.series)
    :parted(designer, _, pair) => revised == (reader, pair.own) or revised == (designer, pair.other)
    :apart(..) | :renamed(..) => false
  }
}

spec fn State.has_only_fair_news(self, before: State, revised: BookKey) -> Bool {
  every reader: Text {
    every number: Int {
      if number > before.inboxes.given(reader) and @inboxes.notice(reader, number) is some(news) {
        is_fair_news(news, reader, revised, @books)
      }
    }
  }
}

// `State.rules` proves these two conditions of every change that gives anyone a notice, other than
// a rename.
pub proof fn a_revision_is_fair(before: State, after: State, designer: Str, name: Str) {
  require after.inboxes.is_valid() and after.announces_revision(before, designer, name)
  claim after.has_only_fair_news(before, (designer, name))

  prove every revised: Revision {
    if after.is_after(before, (designer, name), revised) {
      after.has_only_fair_news(before, (designer, name))
    }
  } by {
    prove every other in revised.covers { is_latest(other, before.books) }
    prove every notice in revised.told {
      is_fair_news(notice.news, notice.reader, (designer, name), after.books)
    }
  }
}

// A revision that leaves its book as it was, as one that's sent again does, gives no notice.
pub proof fn a_repeat_is_no_news(before: State, after: State, designer: Str, name: Str) {
  require after.announces_revision(before, designer, name)
  require identical(after.books.row((designer, name)), before.books.row((designer, name)))
  claim after.has_no_news_since(before)
}

// A renamed book has the same lookalikes as before.
pub proof fn a_rename_keeps_lookalikes(before: State, after: State, own: Cover, new_name: Str) {
  require is_latest(own, before.books)
  require after.announces_rename(before, own.designer, own.book, new_name)
  claim is_latest(Cover { ..own, book: new_name }, after.books)
  claim every other: Cover {
    (is_latest(other, after.books) and cover.are_alike(Cover { ..own, book: new_name }, other))
      == (is_latest(other, before.books) and cover.are_alike(own, other))
  }
}

// Nobody is given an ALIKE or an APART for a rename, and its designer is given nothing.
pub proof fn a_rename_raises_no_alarm(
  before: State,
  after: State,
  designer: Str,
  name: Str,
  new_name: Str,
) {
  require after.announces_rename(before, designer, name, new_name)
  claim after.inboxes.given(designer) == before.inboxes.given(designer)
  claim every reader: Text {
    every number in before.inboxes.given(reader) + 1..=after.inboxes.given(reader) {
      after.inboxes.notice(reader, number) is some(:renamed(..))
    }
  }
}

pub proof fn a_new_broker_is_valid() { claim State {}.is_indexed() and State {}.inboxes.is_valid() }

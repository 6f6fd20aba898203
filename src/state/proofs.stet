// What follows from the store's rules, stated as the harms that can't happen.
part of state

pub proof fn a_new_broker_is_valid() { claim State {}.is_indexed() and State {}.inboxes.is_valid() }

// `State.rules` proves these two conditions of every change that gives anyone a notice, other than
// a rename.
pub proof fn a_revision_is_fair(before: State, after: State, designer: Str, name: Str) {
  require after.inboxes.is_valid() and after.announces_revision(before, designer, name)
  claim after.has_only_fair_news(before, (designer, name))

  prove every revised: Revision {
    if after.is_after(before, (designer, name), revised) {
      after.has_only_fair_news(before, (designer, name))
    }
  } by {
    prove every other in revised.covers { is_latest(other, before.books) }
    prove every notice in revised.told {
      is_fair_news(notice.news, notice.reader, (designer, name), after.books)
    }
  }
}

// A revision that leaves its book as it was, as one that's sent again does, gives no notice.
pub proof fn a_repeat_is_no_news(before: State, after: State, designer: Str, name: Str) {
  require after.announces_revision(before, designer, name)
  require identical(after.books.row((designer, name)), before.books.row((designer, name)))
  claim after.has_no_news_since(before)
}

// A renamed book has the same lookalikes as before.
pub proof fn a_rename_keeps_lookalikes(before: State, after: State, own: Cover, new_name: Str) {
  require is_latest(own, before.books)
  require after.announces_rename(before, own.designer, own.book, new_name)
  claim is_latest(Cover { ..own, book: new_name }, after.books)
  claim every other: Cover {
    (is_latest(other, after.books) and cover.are_alike(Cover { ..own, book: new_name }, other))
      == (is_latest(other, before.books) and cover.are_alike(own, other))
  }
}

// Nobody is given an ALIKE or an APART for a rename, and its designer is given nothing.
pub proof fn a_rename_raises_no_alarm(
  before: State,
  after: State,
  designer: Str,
  name: Str,
  new_name: Str,
) {
  require after.announces_rename(before, designer, name, new_name)
  claim after.inboxes.given(designer) == before.inboxes.given(designer)
  claim every reader: Text {
    every number in before.inboxes.given(reader) + 1..=after.inboxes.given(reader) {
      after.inboxes.notice(reader, number) is some(:renamed(..))
    }
  }
}

// ## What the claims mean

// The news names the revised book. If it's an ALIKE, both books exist, and they're neither by one
// designer nor in one series.
spec fn is_fair_news(news: News, reader: Str, revised: BookKey, books: Books) -> Bool {
  match news {
    :alike(about) => (revised == (reader, about.books.own)
        or revised == (about.designer, about.books.other))
      and about.designer != reader
      and books.row((reader, about.books.own)) is some(own)
      and books.row((about.designer, about.books.other)) is some(other)
      and (own.series is :standalone or own.series != other.series)
    :apart(designer, _, pair) => revised == (reader, pair.own) or revised == (designer, pair.other)
    :renamed(..) => false
  }
}

spec fn State.has_only_fair_news(self, before: State, revised: BookKey) -> Bool {
  every reader: Text {
    every number: Int {
      if number > before.inboxes.given(reader) and @inboxes.notice(reader, number) is some(news) {
        is_fair_news(news, reader, revised, @books)
      }
    }
  }
}

// How an inbox keeps a notice on disk. Only this module knows that old data has a second shape of
// APART, since it's read back as the same News as any other.
import server/store
import ./cover { BookPair, Likeness }
import ./revision { News, Parting }

pub type SavedNews =
  | alike(Likeness)
  | apart_with_books(designer: Text, reason: Parting, books: BookPair)
  | apart_from_before_books(designer: Text, reason: Parting)  // Nothing writes this any more.
  | renamed(designer: Text, old_name: Text, new_name: Text)

// These are the names on disk, where the old shape had "apart" first.
pub SavedNews is store.Row {
  apart_with_books as "parted"
  apart_from_before_books as "apart"
}

pub fn SavedNews.of(news: News) -> SavedNews {
  claim result.news() == news

  match news {
    :alike(likeness) => :alike(likeness)
    :apart(designer, reason, books) => :apart_with_books(designer, reason, books)
    :renamed(designer, old_name, new_name) => :renamed(designer, old_name, new_name)
  }
}

pub fn SavedNews.news(self) -> News {
  match self {
    :alike(likeness) => :alike(likeness)
    :apart_with_books(designer, reason, books) => :apart(designer, reason, books)
    :apart_from_before_books(designer, reason) => :apart(designer, reason, cover.plain_pair)
    :renamed(designer, old_name, new_name) => :renamed(designer, old_name, new_name)
  }
}

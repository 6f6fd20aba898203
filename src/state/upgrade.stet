// Reads data from before there were books, when each designer had one draft. The store converts it
// as it starts.
part of state

pub Draft is store.Row

Book is store.Row {
  version = 2
  fn upgrade(take old: Draft) -> Book { Book { draft: old, series: :standalone } }
}

pub State is store.Tables {
  books as store.named("drafts").key_version(2, by: plain_book_of)
}

// Before there were books, a draft's key was its designer.
fn plain_book_of(designer: Text) -> BookKey? { (designer, cover.plain_book) }

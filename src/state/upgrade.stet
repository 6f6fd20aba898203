// Reads data from before there were books, when each designer had one draft. The store converts it
// as it starts.
part of state

// A row was just a Draft.
pub Draft is store.Row

Book is store.Row {
  version = 2
  fn upgrade(take old: Draft) -> Book { Book { draft: old, series: :standalone } }
}

// A row's key was just its designer.
fn plain_book_of(designer: Text) -> BookKey? { (designer, cover.plain_book) }

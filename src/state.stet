// The saved tables, and the rules that every change to them has to keep.
part state/announcements
part state/changes
part state/index
part state/lists
part state/proofs
part state/superseding
part state/upgrade

import time
import server/saved_state
import server/store
import ./cover { Cover, Likeness, Series }
import ./cover_tree { contents, Tree }
import ./grid { Grid }
import ./inboxes { Inboxes }
import ./revision { News, Notice }

pub const max_books = 2_000
const max_books_each = 50

pub data Draft { due: time.Date, artwork: Grid }

// A case's name is its word in the protocol. `too_many_drafts` means that the broker has max_books.
pub type Refusal = superseded | no_such_book | name_taken | too_many_books | too_many_drafts

// A designer, and their name for the book.
type BookKey = (Text, Text)

data Book { draft: Draft, series: Series }
type Books = store.Table<BookKey, Book>

pub type State {
  pub inboxes: Inboxes = Inboxes.new(),
  books: store.Table<BookKey, Book> = store.Table(max_rows: max_books),

  // The one row here has the cover of each book. It isn't saved, but as a table it's rolled back
  // along with the books if a change fails.
  index: store.Table<Int, Tree, store.Unsaved> = store.Table(),

  // By designer, the roster's number for the connection whose revision or rename was accepted last.
  // Their connections with lower numbers are superseded. Only here is it tested and set in the
  // order that changes are saved. It mustn't be saved itself, since the numbers begin again at each
  // start.
  superseded_before: store.Table<Text, Int, store.Unsaved> = store.Table(),
}

pub State is store.Tables {
  books as store.named("drafts").key_version(2, by: plain_book_of)
}

pub const database = saved_state.Database<State>.new()

pub State is saved_state.Stored {
  // This runs after every change, and nothing is saved if a rule is broken.
  fn rules(before: State, after: State, edit tx: saved_state.Tx) {
    tx.guard_rule(
      "the index has as many covers as there are books",
      after.tree().size() == after.books.size(),
    )

    only_own_books = after.books.all_changes(before.books, (key, _, _) => key.0 == tx.user_id)
    kept_books = tx.keeps_rule("only its designer can change a book", only_own_books)
    proved require kept_books

    only_own_marks = after.inboxes.only_seen_by(before.inboxes, tx.user_id)
    kept_marks = tx.keeps_rule("only their reader can mark notices as seen", only_own_marks)
    proved require kept_marks

    // These are proved for every change, and cost nothing as it runs.
    if not tx.skips_proof {
      proved require if before.is_indexed() { after.is_indexed() }
      proved require if before.inboxes.is_valid() {
        after.inboxes.is_valid() and after.inboxes.keeps_notices_of(before.inboxes)
      }

      proved require if before.is_indexed() and before.inboxes.is_valid() {
        after.has_no_news_since(before)
          or any name: Text { after.announces_revision(before, tx.user_id, name) }
          or any name: Text {
            any new_name: Text { after.announces_rename(before, tx.user_id, name, new_name) }
          }
      }

      proved require after.keeps_superseded(before, tx.user_id)
    }
  }
}

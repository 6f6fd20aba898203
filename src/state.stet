// The saved data, and the changes that designers make to it.
import time
import server/saved_state
import server/store
import ./grid { Grid }

pub const max_drafts = 2_000

pub data Draft { due: time.Date, artwork: Grid }
pub type Refusal = too_many_drafts

pub type State {
  drafts: store.Table<Text, Draft> = store.Table(max_rows: max_drafts),  // by designer
}

pub State is store.Tables

pub const database = saved_state.Database<State>.new()

pub State is saved_state.Stored {
  fn rules(_before: State, _after: State, edit _tx: saved_state.Tx) {}
}

// Makes this the designer's latest draft.
pub fn State.publish(edit self, designer: Str, draft: Draft) {
  if @drafts.size() >= max_drafts and not @drafts.has(designer) { fail Refusal.too_many_drafts }
  @drafts.put(designer, draft)
}

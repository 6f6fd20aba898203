// Once a revision or a rename is accepted, its designer's earlier connections can make no more.
part of state

pub fn State.refuse_superseded(self, designer: Str, from: Int) {
  if @superseded_before.get(designer) is some(latest) and from < latest { fail Refusal.superseded }
}

// ## What the claims mean

// A revision or a rename has been accepted from a connection of theirs that signed in later.
spec fn State.is_superseded(self, designer: Str, connection: Int) -> Bool {
  @superseded_before.row(designer) is some(latest) and connection < latest
}

// A superseded connection stays so, and only the designer's own can have become so.
spec fn State.keeps_superseded(self, before: State, designer: Str) -> Bool {
  (every other: Text {
    other == designer or @superseded_before.row(other) == before.superseded_before.row(other)
  })
    and every connection: Int {
      if before.is_superseded(designer, connection) { @is_superseded(designer, connection) }
    }
}

import random
import ./samples { grid_of }

// Returns one of a few designs, in one of a few inks, so that drafts often meet and part.
fn random_draft(edit rng: random.Rng) -> Draft {
  ink = ["ffffff", "ffffc0", "ffff00"][rng.below(3)]
  cells = List.filled_by(3, _ => if rng.below(2) == 0 { ink } else { "000000" })
  Draft {
    due: time.Date.from_day_number(21_000 + 45 * rng.below(5) + rng.below(2)),
    artwork: grid_of("{ink},{cells[0]} {cells[1]},{cells[2]} 000000,000000"),
  }
}

// The model compares every pair. It shares the measures with the broker, and nothing else.
fn alike_pairs(latest: Map<BookKey, Cover>) -> Set<(BookKey, BookKey)> {
  var pairs = Set<(BookKey, BookKey)>()
  for own, a in latest {
    for other, b in latest {
      if own.0 == other.0 or time.days_between(a.due, b.due).abs() > 90 { continue }
      if a.series is :named(series) and b.series == :named(series) { continue }
      var gap = 0
      for i, share in a.palette { gap += (Int(share) - b.palette[i]).abs() }
      for i, zone in a.layout { gap += (Int(zone) - b.layout[i]).abs() }
      if gap <= 5_000 { pairs.add((own, other)) }
    }
  }

  pairs
}

fn pair_of(reader: Str, other: Str, books: cover.BookPair) -> (BookKey, BookKey) {
  ((reader, books.own), (other, books.other))
}

// Updates what the reader believes. Each notice has to tell them something new.
fn read_inbox(edit state: State, reader: Str, edit believed: Set<(BookKey, BookKey)>) {
  backlog = state.inboxes.backlog(reader, 0)
  for (_, news) in backlog.notices {
    match news {
      :alike(likeness) => expect believed.add(pair_of(reader, likeness.designer, likeness.books))
      :apart(other, _, books) => expect believed.swap_remove(pair_of(reader, other, books))
      :renamed(other, old_name, new_name) => {
        known =
          believed.keys().filter(((own, book)) => own.0 == reader and book == (other, old_name))
        expect not known.is_empty()
        for (own, book) in known {
          believed.swap_remove((own, book))
          expect believed.add((own, (other, new_name)))
        }
      }
    }
  }

  state.inboxes.mark_seen(reader, backlog.latest)
}

test "what designers have heard is what comparing every pair finds, and nothing is said twice" {
  var rng = random.new(each(1, 2, 3)), state = State {}
  var latest = Map<BookKey, Cover>(), believed = Set<(BookKey, BookKey)>()
  (count, names) = each<(Int, List<Text>)>((30, ["-"]), (11, ["-", "dune", "emma"]))
  choices: List<Series> = [:standalone, :named("saga"), :named("epic")]
  designers = List.filled_by(count, i => "designer-{i}")
  for step in 0..300 {
    designer = designers[rng.below(designers.size)]
    name = names[rng.below(names.size)]
    series = choices[rng.below(choices.size)]
    match rng.below(8) {
      0 => {
        state.withdraw(designer, 1, name)
        latest.swap_remove((designer, name))
      }
      1 => if edit latest.get((designer, name)) is some(book) {
        state.set_series(designer, 1, name, series)
        book.series = series
      } else {
        expect state.set_series(designer, 1, name, series) fails :no_such_book
      }
      2 => {
        new_name = names[rng.below(names.size)]
        if not latest.has((designer, name)) {
          expect state.rename(designer, 1, name, new_name) fails :no_such_book
        } else if new_name != name and latest.has((designer, new_name)) {
          expect state.rename(designer, 1, name, new_name) fails :name_taken
        } else {
          state.rename(designer, 1, name, new_name)
          book = latest.swap_remove((designer, name)) else panic("they have it")
          latest[(designer, new_name)] = Cover { ..book, book: new_name }

          // They get no notice of it, but they know what they've called their own book.
          believed = Set.of(believed.keys().map(((own, other)) => {
            (if own == (designer, name) { (designer, new_name) } else { own }, other)
          }))
        }
      }
      else => {
        draft = random_draft(edit rng)
        given = if rng.below(3) == 0 { some(series) } else { none }
        state.publish(designer, 1, name, draft, given)
        kept = given else latest.get((designer, name))?.series else :standalone
        latest[(designer, name)] = cover.measure(designer, name, kept, draft.due, draft.artwork)
      }
    }

    if step % 100 == 99 { state.index.clear() }  // This is what a restart does.

    for reader in designers { read_inbox(edit state, reader, edit believed) }
    expect believed == alike_pairs(latest)
    expect state.likenesses(designer, none)
        .map(each => pair_of(designer, each.designer, each.books))
        .sorted()
      == believed.keys().filter(((own, _)) => own.0 == designer).sorted()
    for book in state.summaries(designer) {
      expect book.lookalikes == believed.count(((own, _)) => own == (designer, book.name))
    }
  }

  expect believed.size > 10
}

fn black_draft(day: Int) -> Draft {
  Draft { due: time.Date.from_day_number(day), artwork: grid_of("000000") }
}

fn black_book(day: Int) -> Book { Book { draft: black_draft(day), series: :standalone } }

test "a full broker takes revisions, but no new designer until one withdraws" {
  var state = State {}
  for i in 0..max_books { state.publish("{i}", 1, "-", black_draft(100 * i)) }
  expect state.publish("late", 1, "-", black_draft(0)) fails :too_many_drafts
  state.publish("0", 1, "-", black_draft(1))
  state.withdraw("1", 1, "-")
  state.publish("late", 1, "-", black_draft(0))
  expect state.likenesses("late", none).size == 1
}

test "a draft that a full broker refuses supersedes nothing, and being superseded comes first" {
  var state = State {}
  for i in 0..max_books { state.publish("{i}", 1, "-", black_draft(100 * i)) }
  expect state.publish("late", 3, "-", black_draft(0)) fails :too_many_drafts
  state.withdraw("late", 2, "-")
  expect state.publish("late", 1, "-", black_draft(0)) fails :superseded
}

test "a designer with 50 books may revise them, but not add one, however full the broker is" {
  var state = State {}
  for i in 0..50 { state.publish("ann", 1, "b{i}", black_draft(0)) }

  // One name begins with the other, but their books are counted apart.
  state.publish("anna", 1, "b50", black_draft(0))
  for i in 51..each(51, max_books) { state.publish("{i}", 1, "-", black_draft(100 * i)) }

  expect state.publish("ann", 3, "-", black_draft(0)) fails :too_many_books
  state.publish("ann", 2, "b0", black_draft(1))
  state.set_series("ann", 2, "b0", :named("saga"))
  expect state.publish("ann", 1, "-", black_draft(0)) fails :superseded
  state.withdraw("ann", 2, "b1")
  state.publish("ann", 2, "-", black_draft(0))
  expect state.likenesses("ann", none).size == 50 and state.likenesses("anna", none).size == 50
}

test "an inbox has room for all that one revision can bring" {
  expect inboxes.max_unseen >= max_books
}

// Returns the rule that the caller would break by this change, while ann and bo have a notice each.
fn broken_rule(caller: Str, change: fn(edit State)) -> Text? {
  var before = State {}
  for designer in ["ann", "bo"] { before.publish(designer, 1, "-", black_draft(0)) }
  var after = copy before, tx = saved_state.fake_tx(caller, Moment.epoch())
  change(edit after)
  saved_state.run_rules(before, after, edit tx)
  tx.broken_rule.map(rule => "{rule.text()}")
}

test "a change that leaves a draft out of the index is refused" {
  expect broken_rule("cy", (edit state) => state.books.put(("cy", "-"), black_book(0)))
    == "the index has as many covers as there are books"
}

test "a change to someone else's draft or series is refused" {
  caller = each("ann", "bo", "")
  book = each(some(black_book(1)), some(Book { ..black_book(0), series: :named("saga") }), none)
  expect broken_rule(caller, (edit state) => state.revise("ann", 1, "-", book))
    == if caller == "ann" { none } else { some("only its designer can change a book") }
}

test "a change that renames someone else's book is refused" {
  caller = each("ann", "bo", "")
  expect broken_rule(caller, (edit state) => state.rename("ann", 1, "-", "dune") catch _ {
    panic("she has that book")
  }) == if caller == "ann" { none } else { some("only its designer can change a book") }
}

test "a change that marks someone else's notices as seen is refused" {
  caller = each("ann", "bo", "")
  expect broken_rule(caller, (edit state) => state.inboxes.mark_seen("ann", 1) catch _ {
    panic("she has one")
  }) == if caller == "ann" { none } else { some("only their reader can mark notices as seen") }
}

// The whole broker against the plain model, with two books and one connection for each designer.
import server/scenarios { close, power_loss, start }
import ./helpers { after_ok, come_back, counted, receive, send, sign_in, with_server }
import ./model { Design, Designer, Desk, Due, lookalikes, news_for, news_of_rename, Series, Title }

with scenarios

type Action =
  | draft(Design, Due)
  | withdraw
  | draft_book(Title, Series?, Design, Due)
  | move_book(Title, Series)
  | rename_book(Title, Title)
  | withdraw_book(Title)
  | see(u8)
  | reconnect
  | cut_power

type Steps = List<(Designer, Action)> where it.size <= 16

fn expect_lists(desks: [Desk], reader: Designer) {
  expect send(reader.name, "LIST") == counted(lookalikes(desks, reader))

  var books = List<(Int, Text)>()
  for title in Title.all {
    reply = send(reader.name, "BOOK {title.word} LIST")
    if desks[Int(reader)].books[Int(title)] is some(work) {
      alike = lookalikes(desks, reader, title)
      expect reply == counted(alike)
      books.push((work.due.day, "{title.word} {work.due.date} {work.series.word} {alike.size}"))
    } else {
      expect reply == "ERR no_such_book\n"
    }
  }

  expect send(reader.name, "BOOKS") == counted(books.sorted().map(((_, line)) => line))
}

fn expect_unseen_again(designer: Designer, desk: Desk) {
  close(designer.name)
  expect come_back(designer.name, designer.name) == desk.inbox.unseen()
}

// Takes the step on both the broker and the model, and returns the notices after its reply.
fn act(edit desks: [Desk], actor: Designer, action: Action) -> Text {
  edit desk = desks[Int(actor)]
  match action {
    :draft(design, due) => {
      desk.draft(:plain, none, design, due)
      return after_ok(send(actor.name, "DRAFT {due.date} {design.artwork}"))
    }
    :withdraw => {
      desk.books[Int(Title.plain)] = none
      return after_ok(send(actor.name, "WITHDRAW"))
    }
    :draft_book(title, series, design, due) => {
      desk.draft(title, series, design, due)
      series_words = if series is some(given) { "SERIES {given.word} " } else { "" }
      return after_ok(
        send(actor.name, "BOOK {title.word} {series_words}DRAFT {due.date} {design.artwork}")
      )
    }
    :move_book(title, series) => {
      reply = send(actor.name, "BOOK {title.word} SERIES {series.word}")
      if edit desk.books[Int(title)] is some(work) {
        work.series = series
        return after_ok(reply)
      }

      expect reply == "ERR no_such_book\n"
    }
    :rename_book(title, new_title) => {
      reply = send(actor.name, "BOOK {title.word} RENAME {new_title.word}")
      if desk.books[Int(title)] is none {
        expect reply == "ERR no_such_book\n"
      } else if new_title != title and desk.books[Int(new_title)] is not none {
        expect reply == "ERR name_taken\n"
      } else {
        desk.books.swap(Int(title), Int(new_title))
        return after_ok(reply)
      }
    }
    :withdraw_book(title) => {
      desk.books[Int(title)] = none
      return after_ok(send(actor.name, "BOOK {title.word} WITHDRAW"))
    }
    :see(choice) => {
      number = Int(choice) % (desk.inbox.notices.size + 2)
      exists = number <= desk.inbox.notices.size
      expect send(actor.name, "SEEN {number}")
        == if exists { "OK\n" } else { "ERR no_such_notice\n" }
      if exists { desk.inbox.seen = max(desk.inbox.seen, number) }
    }
    :reconnect => expect_unseen_again(actor, desk)
    :cut_power => {
      power_loss()
      start([])
      for designer in Designer.all { expect_unseen_again(designer, desks[Int(designer)]) }
    }
  }

  ""
}

test "every designer is sent just what a plain model sends them" (steps: Steps) {
  with_server(() => {
    var desks = Designer.all.map(_ => Desk {})
    for designer in Designer.all { sign_in(designer.name) }

    // The covers start out alike, so that even a few steps have something to change.
    var opening = Designer.all.map(designer => (designer, Action.draft(:moon, :first)))
    opening.push((:ann, :draft_book(:dune, :saga, :dusk, :first)))
    opening.push((:bo, :move_book(:plain, :saga)))
    for (actor, action) in opening + steps {
      before = copy desks
      own_notices = act(edit desks, actor, action)
      for reader in Designer.all {
        lines = if reader == actor { copy own_notices } else { receive(reader.name) }
        news = if action is :rename_book(title, new_title) {
          news_of_rename(reader, actor, title, new_title, before)
        } else {
          news_for(reader, before, desks)
        }

        desks[Int(reader)].inbox.hear(lines, news)
        expect_lists(desks, reader)
      }
    }
  })
}

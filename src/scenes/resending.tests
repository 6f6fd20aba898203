// Sending the one unanswered change again does no harm, and there's a way to recover after several.
import tasks
import server/scenarios {
  close, kill, power_loss, set_disk_fault, start, wait, write_bytes, write_bytes_until,
}
import ../samples { dusk, sun }
import ./helpers {
  after_ok, come_back, expect_closed, Inbox, like_ann, like_bo, moon_draft, receive, send,
  sun_draft, with_ann_and_bo, with_ann_on, with_everyone,
}

with scenarios

const both_dunes = "OK 2\ndune 2027-08-01 - 0\ndune-2 2027-10-05 - 1\n"
const ann_heard = "ALIKE 1 bo 2027-09-14 palette,layout 311 dune-2 -\n"
const bo_heard = "ALIKE 1 ann 2027-10-05 palette,layout 311 - dune-2\n"

// On A1, ann has published dune, and dune-2, which resembles bo's book.
fn with_two_dunes(scene: fn()) {
  with_ann_on(1, () => {
    expect send("A1", "BOOK dune DRAFT 2027-08-01 {sun}") == "OK\n"
    expect send("A1", "BOOK dune-2 DRAFT 2027-10-05 {dusk}") == "OK\n{ann_heard}"
    scene()
  })
}

fn send_and_hang_up(connection: Str, lines: Str) {
  _ = write_bytes(connection, "{lines}\n", 0s)
  wait(1s)
  close(connection)
}

// Sends a line on a new connection of ann's, and returns its reply without any notices.
fn send_again(line: Str) -> Text {
  _ = come_back("ann", "A2")
  is_reply = ascii_set("OE")
  heard = write_bytes_until("A2", "{line}\n", 30s, reply => {
    reply.bytes().utf8_lossy().lines().any(each => is_reply.has(each[0]))
  })

  heard.bytes().utf8_lossy().lines().filter(each => is_reply.has(each[0])).join("\n")
}

// Signs ann and bo in again, and returns her books, her inbox and his.
fn books_and_inboxes() -> (Text, Text, Text) {
  (ann, bo) = (come_back("ann", "ann again"), come_back("bo", "bo again"))
  books = send("ann again", "BOOKS")
  for connection in ["ann again", "bo again"] { close(connection) }
  (books, ann, bo)
}

// ## One unanswered change

// A change of ann's, and what `books_and_inboxes` gives once it's been sent just once.
data Once {
  line: Text,
  books: Text = both_dunes,
  ann: Text = ann_heard,
  bo: Text = bo_heard,
  reply: Text = "OK",
  second_reply: Text? = none,  // if that's different once the change has been saved
}

fn every_kind_of_change() -> List<Once> {
  [
    Once {
      line: moon_draft,
      books: "OK 3\ndune 2027-08-01 - 0\n- 2027-09-14 - 1\ndune-2 2027-10-05 - 1\n",
      ann: "{ann_heard}ALIKE 2 {like_bo}",
      bo: "{bo_heard}ALIKE 2 {like_ann}",
    },
    Once {
      line: "BOOK dune-2 {sun_draft}",
      books: "OK 2\ndune 2027-08-01 - 0\ndune-2 2027-09-14 - 0\n",
      ann: "{ann_heard}APART 2 bo looks dune-2 -\n",
      bo: "{bo_heard}APART 2 ann looks - dune-2\n",
    },
    Once {
      line: "BOOK dune SERIES epic {moon_draft}",
      books: "OK 2\ndune 2027-09-14 epic 1\ndune-2 2027-10-05 - 1\n",
      ann: "{ann_heard}ALIKE 2 bo 2027-09-14 palette,layout 0 dune -\n",
      bo: "{bo_heard}ALIKE 2 ann 2027-09-14 palette,layout 0 - dune\n",
    },
    Once {
      line: "BOOK dune-2 SERIES saga",
      books: "OK 2\ndune 2027-08-01 - 0\ndune-2 2027-10-05 saga 0\n",
      ann: "{ann_heard}APART 2 bo series dune-2 -\n",
      bo: "{bo_heard}APART 2 ann series - dune-2\n",
    },
    Once {
      line: "BOOK dune-2 RENAME emma",
      books: "OK 2\ndune 2027-08-01 - 0\nemma 2027-10-05 - 1\n",
      bo: "{bo_heard}RENAMED 2 ann dune-2 emma\n",
      second_reply: "ERR no_such_book",
    },
    Once {
      line: "BOOK dune-2 WITHDRAW",
      books: "OK 1\ndune 2027-08-01 - 0\n",
      ann: "{ann_heard}APART 2 bo withdrawn dune-2 -\n",
      bo: "{bo_heard}APART 2 ann withdrawn - dune-2\n",
    },
    Once { line: "SEEN 1", ann: "" },
    Once { line: "WITHDRAW" },
    Once { line: "BOOK dune RENAME dune" },
    Once { line: "BOOK dune-2 RENAME dune", reply: "ERR name_taken" },
    Once { line: "BOOK emma SERIES saga", reply: "ERR no_such_book" },
  ]
}

type FirstTry = saved | saved_before_a_crash | lost | refused_by_the_disk | being_saved | held_up

test "one change that's sent again counts once, whatever became of the first try" {
  once = each(every_kind_of_change())
  first_try = each(FirstTry.all)
  with_two_dunes(() => {
    expect send("bo", "BOOK - SERIES saga") == "{bo_heard}OK\n"
    match first_try {
      :saved => send_and_hang_up("A1", once.line)
      :saved_before_a_crash => {
        send_and_hang_up("A1", once.line)
        power_loss()
        start([])
      }
      :lost => close("A1")
      :refused_by_the_disk => {
        set_disk_fault(:full, optional: true)
        send_and_hang_up("A1", once.line)
        set_disk_fault(:ok)
      }
      :being_saved => {
        set_disk_fault(:slow(3s), optional: true)
        send_and_hang_up("A1", once.line)
      }
      :held_up => _ = write_bytes("A1", once.line, 0s)  // All but the line's end has arrived.
    }

    was_made = first_try is :saved | :saved_before_a_crash | :being_saved
    expect send_again(once.line)
      == if was_made { once.second_reply else once.reply } else { once.reply }
    if first_try is :held_up { _ = send("A1", "") }
    wait(10s)
    expect books_and_inboxes() == (once.books, once.ann, once.bo)
  })
}

test "whatever fails while a change and its second try race, it counts once" {
  once =
    each(every_kind_of_change().filter(change => change.ann != ann_heard or change.bo != bo_heard))
  with_two_dunes(() => {
    expect send("bo", "BOOK - SERIES saga") == "{bo_heard}OK\n"
    _ = come_back("ann", "racing")
    replies = simulate(() => tasks.map(["A1", "racing"], name => send(name, once.line)))

    // Any reply but `down` is final, so even `no_such_book` has to mean that it was saved.
    if not replies[1].lines().any(line => line == "OK" or line == once.second_reply) {
      reply = send_again(once.line)
      expect reply == "OK" or reply == once.second_reply
    }

    wait(10s)  // A slow save may outlast its connection.
    expect books_and_inboxes() == (once.books, once.ann, once.bo)
  })
}

// This runs many times, each with a different fault: a crash, a power loss, a full disk or a failed
// sync, at each write in turn.
test "whatever fails, a confirmed draft is kept, and sending it again announces it just once" {
  with_ann_and_bo(() => {
    _ = send("ann", moon_draft)
    reply = simulate(() => send("bo", moon_draft))
    wait(10s)  // A slow save may outlast its connection.

    notice = "ALIKE 1 bo 2027-09-14 palette,layout 0\n"
    waiting = come_back("ann", "ann again")
    listing = send("ann again", "LIST")
    was_saved = waiting == notice and listing == "OK 1\nbo 2027-09-14 palette,layout 0\n"
    was_dropped = waiting == "" and listing == "OK 0\n"
    expect was_saved or (was_dropped and not reply.contains("OK"))

    heard = come_back("bo", "bo again") + send("bo again", moon_draft)
    expect heard.replace("OK\n", "") == "ALIKE 1 ann 2027-09-14 palette,layout 0\n"
    expect waiting + receive("ann again") == notice
  })
}

test "whatever fails, a rename is saved with its notice, and sending it again announces it once" {
  with_ann_on(1, () => {
    _ = after_ok(send("A1", "BOOK dune SERIES saga {moon_draft}"))
    reply = simulate(() => send("A1", "BOOK dune RENAME emma"))
    wait(10s)  // A slow save may outlast its connection.

    expect come_back("ann", "A2") == "ALIKE 1 bo 2027-09-14 palette,layout 0 dune -\n"
    outcome = come_back("bo", "bo again") + send("A2", "BOOKS")
    alike = "ALIKE 1 ann 2027-09-14 palette,layout 0 - dune\n"
    renamed = "RENAMED 2 ann dune emma\n"
    was_saved = outcome == "{alike}{renamed}OK 1\nemma 2027-09-14 saga 1\n"
    was_dropped = outcome == "{alike}OK 1\ndune 2027-09-14 saga 1\n"
    expect was_saved or (was_dropped and not reply.contains("OK"))

    expect send("A2", "BOOK dune RENAME emma")
      == if was_saved { "ERR no_such_book\n" } else { "OK\n" }
    expect receive("bo again") == if was_saved { "" } else { renamed }
    expect send("bo again", "LIST") == "OK 1\nann 2027-09-14 palette,layout 0 - emma\n"
  })
}

// The store may save changes that arrive together in one write, and roll them back together.
test "whatever fails while designers publish at once, each hears of the others once" {
  with_everyone(() => {
    designers = ["ann", "bo", "cy"]
    replies = simulate(() => tasks.map(designers, designer => send(designer, moon_draft)))

    // Only a draft that wasn't confirmed is sent again. A slow save's notices may precede the
    // reply.
    for i, designer in designers {
      _ = come_back(designer, "{designer} again")
      if not replies[i].contains("OK\n") {
        expect send("{designer} again", moon_draft).lines().has("OK")
      }
    }

    for designer in designers {
      others = designers.filter(other => other != designer)
      likenesses = others.map(other => "{other} 2027-09-14 palette,layout 0")
      var inbox = Inbox {}
      inbox.hear(come_back(designer, "{designer} later"), likenesses.map(each => "ALIKE {each}"))
      expect send("{designer} later", "LIST") == "OK 2\n{likenesses.join("\n")}\n"
    }
  })
}

test "a withdrawal and then a rename, each sent again before the next, leave one book" {
  with_two_dunes(() => {
    send_and_hang_up("A1", "BOOK dune WITHDRAW")
    expect come_back("ann", "A2") == ann_heard
    expect send("A2", "BOOK dune WITHDRAW") == "OK\n"

    send_and_hang_up("A2", "BOOK dune-2 RENAME dune")
    expect come_back("ann", "A3") == ann_heard
    expect send("A3", "BOOK dune-2 RENAME dune") == "ERR no_such_book\n"
    expect books_and_inboxes()
      == ("OK 1\ndune 2027-10-05 - 1\n", ann_heard, "{bo_heard}RENAMED 2 ann dune-2 dune\n")
  })
}

// ## Recovering after several

test "withdrawing an unused name stops changes that were held up, and BOOKS shows what's left" {
  with_two_dunes(() => {
    expect come_back("ann", "A2") == ann_heard
    expect send("A2", "BOOK unused WITHDRAW") == "OK\n"
    expect send("A2", "BOOKS") == both_dunes
    expect_closed("A1", "BOOK dune WITHDRAW\nBOOK dune-2 RENAME dune\n", "superseded")
    expect send("A2", "BOOKS") == both_dunes
  })
}

test "whatever fails, BOOKS is the last word on several changes once an unused name is withdrawn" {
  with_two_dunes(() => {
    expect come_back("ann", "A2") == ann_heard
    reply = simulate(() => {
      _ = write_bytes("A1", "BOOK dune WITHDRAW\nBOOK dune-2 RENAME dune\n", 0s)
      send("A2", "BOOK unused WITHDRAW\nBOOKS")
    })

    wait(10s)  // A slow save may outlast its connection.
    if each(true, false) { kill() } else { power_loss() }
    start([])
    (books, _, _) = books_and_inboxes()
    expect books == both_dunes
      or books is "OK 1\ndune-2 2027-10-05 - 1\n" | "OK 1\ndune 2027-10-05 - 1\n"
    if reply.starts_with("OK\nOK ") { expect reply == "OK\n{books}" }
  })
}

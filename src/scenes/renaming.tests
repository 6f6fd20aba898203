// A rename changes just a book's name, and those who have a lookalike of it hear once.
import tasks
import server/scenarios { kill, set_disk_fault, start }
import ../samples { dusk, sea, sun }
import ./helpers {
  after_ok, change, come_back, dusk_draft, expect_closed, Inbox, like_ann, moon_draft, receive,
  sea_draft, send, sun_draft, with_ann_on, with_everyone,
}

with scenarios

test "a renamed book goes by its new name in requests, lists and notices" {
  with_everyone(() => {
    change("bo", moon_draft)
    change(
      "ann",
      "DRAFT 2027-10-05 {dusk}",
      ann: "ALIKE 1 bo 2027-09-14 palette,layout 311",
      bo: "ALIKE 1 ann 2027-10-05 palette,layout 311",
    )

    change("ann", "BOOK - RENAME dune", bo: "RENAMED 2 ann - dune")
    expect send("ann", "BOOKS") == "OK 1\ndune 2027-10-05 - 1\n"
    expect send("bo", "LIST") == "OK 1\nann 2027-10-05 palette,layout 311 - dune\n"
    change("ann", "WITHDRAW")
    change(
      "ann",
      "BOOK dune DRAFT 2027-10-05 {sun}",
      ann: "APART 2 bo looks dune -",
      bo: "APART 3 ann looks - dune",
    )
  })
}

test "a designer with two lookalikes hears of a rename once, and older notices keep their wording" {
  with_everyone(() => {
    change("ann", "BOOK one SERIES saga {moon_draft}")
    change("bo", "BOOK two SERIES saga {moon_draft}")
    var cy = Inbox {}
    for (request, distance, name) in [(moon_draft, 0, "a"), (dusk_draft, 311, "b")] {
      cy.hear(after_ok(send("cy", "BOOK {name} {request}")), [
        "ALIKE ann 2027-09-14 palette,layout {distance} {name} one",
        "ALIKE bo 2027-09-14 palette,layout {distance} {name} two",
      ])
    }

    for designer in ["ann", "bo"] { expect receive(designer).count("ALIKE") == 2 }
    change("ann", "BOOK one RENAME first", cy: "RENAMED 5 ann one first")

    kill()
    start([])
    _ = come_back("ann", "ann again")
    expect send("ann again", "BOOKS") == "OK 1\nfirst 2027-09-14 saga 2\n"
    expect come_back("cy", "cy again") == "{cy.notices.join("")}RENAMED 5 ann one first\n"
    expect send("cy again", "SEEN 5") == "OK\n"
    expect come_back("cy", "cy later") == ""
  })
}

test "a book may be renamed to its own name or to -, and its old name is free again" {
  with_everyone(() => {
    change("bo", moon_draft)
    change(
      "ann",
      "BOOK dune {moon_draft}",
      ann: "ALIKE 1 bo 2027-09-14 palette,layout 0 dune -",
      bo: "ALIKE 1 ann 2027-09-14 palette,layout 0 - dune",
    )

    change("ann", "BOOK dune RENAME dune")
    change("ann", "BOOK dune RENAME -", bo: "RENAMED 2 ann dune -")
    expect send("bo", "LIST") == "OK 1\n{like_ann}"
    change("ann", "BOOK dune {sun_draft}")
    expect send("ann", "BOOKS") == "OK 2\n- 2027-09-14 - 1\ndune 2027-09-14 - 0\n"
  })
}

// ## Refusals

test "a rename with a bad name or no such book is refused, and leaves the connection open" {
  with_everyone(() => {
    change("ann", "BOOK dune {moon_draft}")
    expect send("ann", "BOOK dune RENAME Emma") == "ERR bad_name\n"
    expect send("ann", "BOOK nope RENAME a_b") == "ERR bad_name\n"
    expect send("ann", "BOOK nope RENAME emma") == "ERR no_such_book\n"
    expect send("ann", "BOOK nope RENAME nope") == "ERR no_such_book\n"
    change("ann", "BOOK dune RENAME emma")
    expect send("ann", "BOOK dune RENAME sand") == "ERR no_such_book\n"
    expect send("ann", "BOOK dune LIST") == "ERR no_such_book\n"
    expect_closed("ann", "BOOK emma RENAME\n", "unknown_command")
  })
}

test "a rename can't replace another of the designer's books" {
  with_ann_on(2, () => {
    _ = after_ok(send("A1", moon_draft))
    expect send("A1", "BOOK dune SERIES saga {sun_draft}") == "OK\n"
    for connection in ["A2", "bo"] { _ = receive(connection) }

    expect send("A2", "BOOK dune RENAME -") == "ERR name_taken\n"
    expect send("A2", "BOOK - RENAME dune") == "ERR name_taken\n"
    expect send("A2", "BOOK nope RENAME dune") == "ERR no_such_book\n"
    expect send("A2", "BOOKS") == "OK 2\n- 2027-09-14 - 1\ndune 2027-09-14 saga 0\n"
    expect receive("bo") == ""

    // The refusals superseded nothing, and a name that's only another designer's isn't taken.
    expect send("A1", "BOOK - RENAME emma") == "OK\n"
    expect send("A1", "BOOK dune RENAME -") == "OK\n"
    expect receive("bo") == "RENAMED 2 ann - emma\n"
  })
}

test "a full disk refuses a rename, unless the name stays the same" {
  with_ann_on(2, () => {
    _ = after_ok(send("A1", moon_draft))
    for connection in ["A2", "bo"] { _ = receive(connection) }
    set_disk_fault(:full)
    expect_closed("A2", "BOOK - RENAME dune\n", "down")
    expect send("A1", "BOOK - RENAME -") == "OK\n"
    expect send("bo", "LIST") == "OK 1\n{like_ann}"
  })
}

// ## Races

// Signs in again, and returns the waiting notices that are about ann, without their numbers.
fn heard_of_ann(reader: Str) -> Text {
  come_back(reader, "{reader} again")
    .lines()
    .map(line => line.words().list())
    .filter(words => words[2] == "ann")
    .map(words => "{words[0]} {words[2..].join(" ")}")
    .join("; ")
}

test "a rename that races a new lookalike and a withdrawal leaves everyone with the right name" {
  with_everyone(() => {
    for designer in ["ann", "bo"] { _ = after_ok(send(designer, moon_draft)) }
    _ = receive("ann")
    requests = [("ann", "BOOK - RENAME dune"), ("bo", "WITHDRAW"), ("cy", "BOOK a {moon_draft}")]
    _ = simulate(only: [], () => tasks.map(requests, ((designer, line)) => send(designer, line)))

    expect heard_of_ann("bo") is "ALIKE ann 2027-09-14 palette,layout 0; APART ann withdrawn"
      | "ALIKE ann 2027-09-14 palette,layout 0; RENAMED ann - dune; APART ann withdrawn - dune"
    expect heard_of_ann("cy") is "ALIKE ann 2027-09-14 palette,layout 0 a dune"
      | "ALIKE ann 2027-09-14 palette,layout 0 a -; RENAMED ann - dune"
    expect send("cy again", "LIST") == "OK 1\nann 2027-09-14 palette,layout 0 a dune\n"
  })
}

test "when two connections give two books one name at once, neither book is lost" {
  with_ann_on(2, () => {
    expect send("A1", "BOOK sun {sun_draft}") == "OK\n"
    expect send("A1", "BOOK sea SERIES saga {sea_draft}") == "OK\n"
    requests = [("A1", "BOOK sun RENAME dune"), ("A2", "BOOK sea RENAME dune")]
    replies = simulate(only: [], () => tasks.map(requests, ((name, line)) => send(name, line)))
    expect replies.join("") + send(
      "A2",
      "BOOKS",
    ) is "OK\nERR name_taken\nOK 2\ndune 2027-09-14 - 0\nsea 2027-09-14 saga 0\n"
      | "ERR superseded\nOK\nOK 2\ndune 2027-09-14 saga 0\nsun 2027-09-14 - 0\n"
  })
}

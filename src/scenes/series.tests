// Books in one series are never alike.
import tasks
import server/scenarios { kill, power_loss, start, wait }
import ../samples { dusk, moon, sun }
import ./helpers {
  after_ok, change, come_back, moon_draft, receive, send, sun_draft, with_everyone,
}

with scenarios

test "books in one series aren't alike, and a book keeps its series through a new draft" {
  with_everyone(() => {
    change("ann", "BOOK one SERIES saga {moon_draft}")
    change("bo", "BOOK two SERIES saga {moon_draft}")
    change("bo", "BOOK two DRAFT 2027-10-05 {dusk}")

    _ = after_ok(send("cy", "BOOK lone {moon_draft}"))
    expect receive("ann") == "ALIKE 1 cy 2027-09-14 palette,layout 0 one lone\n"
    expect receive("bo") == "ALIKE 1 cy 2027-09-14 palette,layout 311 two lone\n"
    change(
      "bo",
      "BOOK two SERIES -",
      ann: "ALIKE 2 bo 2027-10-05 palette,layout 311 one two",
      bo: "ALIKE 2 ann 2027-09-14 palette,layout 311 two one",
    )

    if each(true, false) { kill() } else { power_loss() }
    start([])
    _ = come_back("ann", "ann again")
    expect send("ann again", "BOOKS") == "OK 1\none 2027-09-14 saga 2\n"
  })
}

test "a change of series starts and ends resemblances, and a withdrawal forgets the series" {
  with_everyone(() => {
    change("ann", "BOOK one SERIES saga {moon_draft}")
    for (request, notice) in [
      (moon_draft, "ALIKE 1 bo 2027-09-14 palette,layout 0 one two\n"),
      ("SERIES other", ""),
      ("SERIES saga", "APART 2 bo series one two\n"),
      ("WITHDRAW", ""),
      ("DRAFT 2027-12-13 {moon}", "ALIKE 3 bo 2027-12-13 palette,layout 0 one two\n"),
      ("SERIES saga DRAFT 2027-12-14 {moon}", "APART 4 bo dates one two\n"),
      ("SERIES - {sun_draft}", ""),
    ] {
      _ = after_ok(send("bo", "BOOK two {request}"))
      expect receive("ann") == notice
    }
  })
}

// The old draft in the new series would be APART for `series`, and the new draft in no series would
// be ALIKE to ann's second book.
test "whatever fails, a series and a draft that are sent together are saved together" {
  with_everyone(() => {
    change("ann", "BOOK one SERIES saga {moon_draft}")
    change("ann", "BOOK sun SERIES saga {sun_draft}")
    _ = after_ok(send("bo", "BOOK two {moon_draft}"))
    reply = simulate(() => send("bo", "BOOK two SERIES saga {sun_draft}"))
    wait(10s)  // A slow save may outlast its connection.

    _ = come_back("bo", "bo again")
    outcome = come_back("ann", "ann again") + send("bo again", "BOOKS")
    alike = "ALIKE 1 bo 2027-09-14 palette,layout 0 one two\n"
    was_saved = outcome == "{alike}APART 2 bo looks one two\nOK 1\ntwo 2027-09-14 saga 0\n"
    was_dropped = outcome == "{alike}OK 1\ntwo 2027-09-14 - 1\n"
    expect was_saved or (was_dropped and not reply.contains("OK"))
  })
}

test "designers who join a series at once each hear once that they've parted from the others" {
  with_everyone(() => {
    designers = ["ann", "bo", "cy"]
    for designer in designers { _ = after_ok(send(designer, moon_draft)) }
    for designer in designers { expect send(designer, "SEEN 2").ends_with("OK\n") }
    replies = simulate(
      only: [],
      () => tasks.map(designers, designer => send(designer, "BOOK - SERIES saga")),
    )

    for i, designer in designers {
      others = designers.filter(other => other != designer)
      heard = (replies[i] + receive(designer)).replace("OK\n", "")
      expect heard == "APART 3 {others[0]} series\nAPART 4 {others[1]} series\n"
        or heard == "APART 3 {others[1]} series\nAPART 4 {others[0]} series\n"
    }
  })
}

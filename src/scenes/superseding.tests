// Nothing from a connection that signed in earlier can undo a confirmed change.
import tasks
import server/scenarios { close, kill, set_disk_fault, start, wait, write_bytes }
import ../samples { sun }
import ./helpers {
  come_back, expect_closed, like_ann, like_bo, moon_draft, receive, sea_draft, send, sun_draft,
  with_ann_on, with_server,
}

with scenarios

// ## What a superseded connection may do

test "a superseded connection hears, lists and marks notices, until it tries to publish" {
  with_ann_on(2, () => {
    expect send("A2", moon_draft) == "OK\nALIKE 1 {like_bo}"
    expect receive("A1") == "ALIKE 1 {like_bo}"
    expect send("A1", "LIST") == "OK 1\n{like_bo}"
    expect send("A1", "SEEN 1") == "OK\n"
    expect_closed("A1", "{sun_draft}\n", "superseded")
    expect receive("A2") == ""
    expect receive("bo") == "ALIKE 1 {like_ann}"
  })
}

test "a SERIES from a superseded connection is refused, even with no such book or a bad disk" {
  request = each("dune SERIES saga", "emma SERIES saga", "dune SERIES saga {moon_draft}")
  fault = each<scenarios.DiskFault>(:ok, :error)
  with_ann_on(3, () => {
    expect send("A2", "BOOK dune {sun_draft}") == "OK\n"
    set_disk_fault(fault)
    _ = send("A3", "BOOK dune {sea_draft}")
    expect send("A1", "BOOK dune SERIES Saga") == "ERR bad_name\n"
    expect_closed("A1", "BOOK {request}\n", "superseded")
  })
}

test "a superseded connection's rename is refused, whatever its books and even with a bad disk" {
  names = each("dune RENAME sand", "dune RENAME dune", "dune RENAME -", "nope RENAME sand")
  fault = each<scenarios.DiskFault>(:ok, :error)
  with_ann_on(3, () => {
    for book in ["-", "emma"] { expect send("A1", "BOOK {book} {sun_draft}") == "OK\n" }
    expect send("A2", "BOOK emma RENAME dune") == "OK\n"
    set_disk_fault(fault)
    _ = send("bo", sea_draft)
    expect send("A1", "BOOK dune RENAME Sand") == "ERR bad_name\n"
    expect_closed("A1", "BOOK {names}\n", "superseded")
  })
}

// ## What supersedes

test "only an accepted change supersedes, and that outlasts its connection" {
  with_ann_on(2, () => {
    expect send("A2", "LIST") == "OK 0\n"
    expect send("A2", "DRAFT 2027-02-30 102040") == "ERR bad_date\n"
    expect send("A1", moon_draft) == "OK\nALIKE 1 {like_bo}"
    expect receive("A2") == "ALIKE 1 {like_bo}"
    expect send("A2", sun_draft) == "OK\nAPART 2 bo looks\n"
    expect receive("bo") == "ALIKE 1 {like_ann}APART 2 ann looks\n"
    close("A2")
    expect receive("A1") == "APART 2 bo looks\n"
    expect_closed("A1", "WITHDRAW\n", "superseded")
  })
}

test "a WITHDRAW with no draft supersedes, but not a later connection or another designer's" {
  with_ann_on(2, () => {
    expect send("A2", "WITHDRAW") == "OK\n"
    expect send("A1", "DRAFT 2027-02-30 102040") == "ERR bad_date\n"
    expect_closed("A1", "{moon_draft}\n", "superseded")
    expect receive("bo") == ""

    expect come_back("ann", "A3") == ""
    expect send("A3", moon_draft) == "OK\nALIKE 1 {like_bo}"
    expect receive("bo") == "ALIKE 1 {like_ann}"
    expect send("bo", sun_draft) == "OK\nAPART 2 ann looks\n"
    expect receive("A3") == "APART 2 bo looks\n"
  })
}

test "a draft that's the same as before supersedes, and after a restart any connection may publish" {
  with_ann_on(2, () => {
    for connection in ["A1", "A2"] { expect send(connection, sun_draft) == "OK\n" }
    expect_closed("A1", "{sea_draft}\n", "superseded")

    kill()
    start([])
    expect come_back("ann", "A3") == ""
    expect send("A3", moon_draft) == "OK\nALIKE 1 {like_bo}"
  })
}

test "superseding goes by designer, and a SERIES counts even if it changes nothing" {
  with_server(() => {
    for connection in ["A1", "A2"] { expect come_back("ann", connection) == "" }
    expect send("A1", "BOOK dune {moon_draft}") == "OK\n"
    expect send("A2", "BOOK emma SERIES saga") == "ERR no_such_book\n"
    expect send("A1", "BOOK emma DRAFT 2027-08-01 {sun}") == "OK\n"
    expect send("A2", "BOOK dune SERIES -") == "OK\n"

    both = "OK 2\nemma 2027-08-01 - 0\ndune 2027-09-14 - 0\n"
    expect send("A1", "BOOKS") == both
    expect_closed("A1", "BOOK emma WITHDRAW\n", "superseded")
    expect send("A2", "BOOKS") == both
  })
}

test "a rename supersedes even if the name stays the same, but not if it's refused" {
  with_ann_on(2, () => {
    expect send("bo", "WITHDRAW") == "OK\n"
    expect send("A1", "BOOK dune {moon_draft}") == "OK\n"
    expect send("A2", "BOOK nope RENAME emma") == "ERR no_such_book\n"
    expect send("A1", "BOOK dune RENAME emma") == "OK\n"
    expect send("A2", "BOOK emma RENAME emma") == "OK\n"
    expect_closed("A1", "BOOK emma RENAME dune\n", "superseded")
    expect send("A2", "BOOKS") == "OK 1\nemma 2027-09-14 - 0\n"
  })
}

// ## With a slow or bad disk

test "drafts that were left waiting on a dropped connection don't replace a confirmed one" {
  delay = each(0s, 5ms, 2s)
  with_ann_on(1, () => {
    if delay > 0s { set_disk_fault(:slow(delay)) }
    _ = write_bytes("A1", "{sun_draft}\n{sea_draft}\n", 0s)
    close("A1")
    expect come_back("ann", "A2") == ""
    expect send("A2", moon_draft) == "OK\nALIKE 1 {like_bo}"

    wait(10s)
    expect send("A2", "LIST") == "OK 1\n{like_bo}"
    expect receive("bo") == "ALIKE 1 {like_ann}"

    set_disk_fault(:ok)
    start([])
    expect come_back("ann", "A3") == "ALIKE 1 {like_bo}"
    expect send("A3", "LIST") == "OK 1\n{like_bo}"
  })
}

test "a WITHDRAW with no draft still succeeds on a full disk, and supersedes" {
  with_ann_on(2, () => {
    set_disk_fault(:full)
    expect_closed("bo", "{sun_draft}\n", "down")
    expect send("A2", "WITHDRAW") == "OK\n"
    expect_closed("A1", "WITHDRAW\n", "superseded")
  })
}

test "a change that a bad disk refuses supersedes nothing, and revives nothing" {
  fault = each<scenarios.DiskFault>(:full, :error)
  accepted = each(sun_draft, "WITHDRAW")  // With no draft, a WITHDRAW writes nothing to the disk.
  with_ann_on(5, () => {
    expect send("A3", accepted) == "OK\n"
    set_disk_fault(fault)
    replies = simulate(only: [], () => tasks.map(["A5", "A4"], name => send(name, moon_draft)))
    expect replies == ["ERR down\n", "ERR down\n"]
    expect_closed("A1", "{moon_draft}\n", "superseded")

    set_disk_fault(:ok)
    wait(10s)
    expect_closed("A2", "{moon_draft}\n", "superseded")
    expect send("A3", sea_draft) == "OK\n"
  })
}

// Ann's WITHDRAW writes nothing itself, but it may be rolled back along with bo's draft.
test "whatever fails in another designer's save, a confirmed WITHDRAW supersedes" {
  with_ann_on(2, () => {
    (_, reply) =
      simulate(() => tasks.all(() => send("bo", sun_draft), () => send("A2", "WITHDRAW")))
    wait(10s)
    if reply == "OK\n" { expect not send("A1", sea_draft).contains("OK") }
  })
}

// The older connections send their changes before the newest does, at the same time, and afterward.
test "whatever fails, nothing from an earlier connection undoes a confirmed change" {
  (change, undoing, listing) = each(
    (moon_draft, "{sun_draft}\nWITHDRAW\n", "OK 1\n{like_ann}"),
    ("WITHDRAW", "{moon_draft}\n{moon_draft}\n", "OK 0\n"),
  )

  with_ann_on(4, () => {
    reply = simulate(() => {
      _ = write_bytes("A1", undoing, 0s)
      close("A1")
      tasks.all(() => send("A4", change), () => write_bytes("A2", undoing, 10s)).0
    })

    _ = write_bytes("A3", undoing, 10s)
    wait(10s)  // A slow save may outlast its connection.
    _ = come_back("bo", "bo again")
    if reply.lines().has("OK") { expect send("bo again", "LIST") == listing }
  })
}

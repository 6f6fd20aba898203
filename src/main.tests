// These tests run the real main on a simulated network, disk and clock.
import server/scenarios {
  checkpoint, close, power_loss, send_sigterm, set_disk_fault, start, wait, write_bytes,
}
import ./samples { moon }
import ./scenes/helpers {
  change, come_back, expect_closed, moon_draft, receive, send, sign_in, token_of, with_ann_and_bo,
  with_everyone, with_server,
}

with scenarios

test "only a designer with a token may publish" {
  with_server(() => {
    expect_closed("first", "{moon_draft}\n", "hello_first")
    expect_closed("second", "HELLO ann\n{moon_draft}\n", "bad_token")
    sign_in("ann")
    expect send("ann", moon_draft) == "OK\n"
  })
}

test "a bad draft is refused, and a line that isn't a command closes the connection" {
  with_server(() => {
    sign_in("ann")
    expect send("ann", "DRAFT") == "ERR bad_date\n"
    expect send("ann", "DRAFT 2027-02-29 {moon}") == "ERR bad_date\n"
    expect send("ann", "DRAFT 2027-09-14") == "ERR bad_grid\n"
    expect send("ann", "DRAFT 2027-09-14 {moon} 102040") == "ERR bad_grid\n"
    expect_closed("ann", "PAINT\n{moon_draft}\n", "unknown_command")

    sign_in("bo")
    expect_closed("bo", "DRAFT 2027-09-14 {"102040,".repeat(5000)}\n", "too_long")
  })
}

test "a draft that can't be saved isn't confirmed, and resembles nothing" {
  with_server(() => {
    sign_in("ann")
    set_disk_fault(:full)
    expect_closed("ann", "{moon_draft}\n", "down")

    set_disk_fault(:ok)
    sign_in("bo")
    expect send("bo", moon_draft) == "OK\n"
    expect send("bo", "LIST") == "OK 0\n"
  })
}

test "a shutdown doesn't wait for an idle designer" {
  with_server(() => {
    sign_in("ann")
    since = checkpoint()
    send_sigterm()
    expect since.exit_codes() == [0]
    expect checkpoint().at - since.at < 1000
  })
}

test "confirmed drafts survive a power failure, even if the disk is then full" {
  with_server(() => {
    for designer in ["ann", "bo"] {
      sign_in(designer)
      _ = send(designer, moon_draft)
    }

    power_loss()
    set_disk_fault(each(:ok, :full))
    start([])
    _ = send("later", "HELLO {token_of("ann")}")
    expect send("later", "LIST") == "OK 1\nbo 2027-09-14 palette,layout 0\n"
  })
}

test "a draft whose designer hangs up during a slow save is announced once it's saved" {
  with_ann_and_bo(() => {
    _ = send("ann", moon_draft)
    set_disk_fault(:slow(5s))
    expect write_bytes("bo", "{moon_draft}\n", 1s).bytes() == ""
    close("bo")
    expect send("ann", "LIST") == "OK 0\n"

    wait(10s)
    expect receive("ann") == "ALIKE 1 bo 2027-09-14 palette,layout 0\n"
    expect send("ann", "LIST") == "OK 1\nbo 2027-09-14 palette,layout 0\n"
    expect come_back("bo", "bo again") == "ALIKE 1 ann 2027-09-14 palette,layout 0\n"
  })
}

test "a bad name or a missing book is refused, and leaves the connection open" {
  with_everyone(() => {
    expect send("ann", "BOOK Dune DRAFT 2027-02-30 {moon}") == "ERR bad_name\n"
    expect send("ann", "BOOK dune SERIES a_b") == "ERR bad_name\n"
    expect send("ann", "BOOK {"a".repeat(41)} WITHDRAW") == "ERR bad_name\n"
    expect send("ann", "BOOK dune SERIES saga DRAFT 2027-02-30 {moon}") == "ERR bad_date\n"
    expect send("ann", "BOOK dune SERIES saga") == "ERR no_such_book\n"
    expect send("ann", "BOOK dune LIST") == "ERR no_such_book\n"
    expect send("ann", "BOOK - LIST") == "ERR no_such_book\n"
    change("ann", "BOOK dune WITHDRAW")
    for request in ["LIST", "BOOKS"] { expect send("ann", request) == "OK 0\n" }
    expect_closed("ann", "BOOK dune SEEN 0\n", "unknown_command")
  })
}

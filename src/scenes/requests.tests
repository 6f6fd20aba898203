// Who may send a request, and which refusals close the connection.
import server/scenarios
import ../samples { moon }
import ./helpers {
  change, come_back, expect_closed, moon_draft, send, sign_in, token_of, with_ann_and_bo,
  with_everyone, with_server,
}

with scenarios

test "only a designer with a token may publish" {
  with_server(() => {
    expect_closed("first", "{moon_draft}\n", "hello_first")
    expect_closed("second", "HELLO ann\n{moon_draft}\n", "bad_token")
    sign_in("ann")
    expect send("ann", moon_draft) == "OK\n"
  })
}

test "a bad draft is refused, and a line that isn't a command closes the connection" {
  with_server(() => {
    sign_in("ann")
    expect send("ann", "DRAFT") == "ERR bad_date\n"
    expect send("ann", "DRAFT 2027-02-29 {moon}") == "ERR bad_date\n"
    expect send("ann", "DRAFT 2027-09-14") == "ERR bad_grid\n"
    expect send("ann", "DRAFT 2027-09-14 {moon} 102040") == "ERR bad_grid\n"
    expect_closed("ann", "PAINT\n{moon_draft}\n", "unknown_command")

    sign_in("bo")
    expect_closed("bo", "DRAFT 2027-09-14 {"102040,".repeat(5000)}\n", "too_long")
  })
}

test "a line may end in CR LF, but one that isn't UTF-8 or a second HELLO closes the connection" {
  with_ann_and_bo(() => {
    expect send("ann", "BOOK dune {moon_draft}\r") == "OK\n"
    lines = concat(["BOOK dun", [0xFF], " WITHDRAW\nBOOK dune WITHDRAW\n"])
    expect_closed("ann", lines, "unknown_command")

    expect come_back("ann", "ann again") == ""
    expect send("ann again", "BOOKS") == "OK 1\ndune 2027-09-14 - 0\n"
    expect_closed("ann again", "HELLO {token_of("ann")}\n", "unknown_command")
  })
}

test "a bad name or a missing book is refused, and leaves the connection open" {
  with_everyone(() => {
    expect send("ann", "BOOK Dune DRAFT 2027-02-30 {moon}") == "ERR bad_name\n"
    expect send("ann", "BOOK dune SERIES a_b") == "ERR bad_name\n"
    expect send("ann", "BOOK {"a".repeat(41)} WITHDRAW") == "ERR bad_name\n"
    expect send("ann", "BOOK dune SERIES saga DRAFT 2027-02-30 {moon}") == "ERR bad_date\n"
    expect send("ann", "BOOK dune SERIES saga") == "ERR no_such_book\n"
    expect send("ann", "BOOK dune LIST") == "ERR no_such_book\n"
    expect send("ann", "BOOK - LIST") == "ERR no_such_book\n"
    change("ann", "BOOK dune WITHDRAW")
    for request in ["LIST", "BOOKS"] { expect send("ann", request) == "OK 0\n" }
    expect_closed("ann", "BOOK dune SEEN 0\n", "unknown_command")
  })
}

// These tests run the real main on a simulated network, disk and clock.
import tasks
import server/scenarios {
  checkpoint, close, kill, power_loss, send_sigterm, set_disk_fault, start, wait, write_bytes,
}
import ./samples { dusk, moon, sun }
import ./scenes/helpers {
  after_ok, change, come_back, counted, dusk_draft, expect_closed, Inbox, moon_draft, receive, send,
  sign_in, sun_draft, token_of, with_ann_and_bo, with_everyone, with_server,
}

with scenarios

test "only a designer with a token may publish" {
  with_server(() => {
    expect_closed("first", "{moon_draft}\n", "hello_first")
    expect_closed("second", "HELLO ann\n{moon_draft}\n", "bad_token")
    sign_in("ann")
    expect send("ann", moon_draft) == "OK\n"
  })
}

test "a bad draft is refused, and a line that isn't a command closes the connection" {
  with_server(() => {
    sign_in("ann")
    expect send("ann", "DRAFT") == "ERR bad_date\n"
    expect send("ann", "DRAFT 2027-02-29 {moon}") == "ERR bad_date\n"
    expect send("ann", "DRAFT 2027-09-14") == "ERR bad_grid\n"
    expect send("ann", "DRAFT 2027-09-14 {moon} 102040") == "ERR bad_grid\n"
    expect_closed("ann", "PAINT\n{moon_draft}\n", "unknown_command")

    sign_in("bo")
    expect_closed("bo", "DRAFT 2027-09-14 {"102040,".repeat(5000)}\n", "too_long")
  })
}

test "a draft that can't be saved isn't confirmed, and resembles nothing" {
  with_server(() => {
    sign_in("ann")
    set_disk_fault(:full)
    expect_closed("ann", "{moon_draft}\n", "down")

    set_disk_fault(:ok)
    sign_in("bo")
    expect send("bo", moon_draft) == "OK\n"
    expect send("bo", "LIST") == "OK 0\n"
  })
}

test "a shutdown doesn't wait for an idle designer" {
  with_server(() => {
    sign_in("ann")
    since = checkpoint()
    send_sigterm()
    expect since.exit_codes() == [0]
    expect checkpoint().at - since.at < 1000
  })
}

test "LIST gives the lookalikes of the latest draft, closest first" {
  with_everyone(() => {
    _ = send("bo", "DRAFT 2027-10-05 {dusk}")
    _ = send("cy", moon_draft)
    expect send("ann", "LIST") == "OK 0\n"

    _ = send("ann", moon_draft)
    expect send("ann", "LIST")
      == "OK 2\ncy 2027-09-14 palette,layout 0\nbo 2027-10-05 palette,layout 311\n"

    _ = send("cy", sun_draft)
    _ = send("bo", "WITHDRAW")
    expect receive("ann") == "APART 3 cy looks\nAPART 4 bo withdrawn\n"
    expect send("ann", "LIST") == "OK 0\n"
  })
}

test "confirmed drafts survive a power failure, even if the disk is then full" {
  with_server(() => {
    for designer in ["ann", "bo"] {
      sign_in(designer)
      _ = send(designer, moon_draft)
    }

    power_loss()
    set_disk_fault(each(:ok, :full))
    start([])
    _ = send("later", "HELLO {token_of("ann")}")
    expect send("later", "LIST") == "OK 1\nbo 2027-09-14 palette,layout 0\n"
  })
}

test "both designers hear when their covers meet, only once, and again when they part" {
  with_everyone(() => {
    expect send("cy", "DRAFT 2028-09-14 {moon}") == "OK\n"
    expect send("ann", moon_draft) == "OK\n"
    wait(2h)

    expect send("bo", "DRAFT 2027-10-05 {dusk}")
      == "OK\nALIKE 1 ann 2027-09-14 palette,layout 311\n"
    expect receive("ann") == "ALIKE 1 bo 2027-10-05 palette,layout 311\n"

    expect send("bo", moon_draft) == "OK\n"
    expect send("ann", dusk_draft) == "OK\n"

    expect send("ann", sun_draft) == "OK\nAPART 2 bo looks\n"
    expect receive("bo") == "APART 2 ann looks\n"
    expect receive("cy") == ""
  })
}

test "notices wait for a designer who is away, until they say that they've seen them" {
  with_ann_and_bo(() => {
    _ = send("ann", moon_draft)
    close("ann")
    _ = send("bo", moon_draft)
    _ = send("bo", "DRAFT 2028-01-01 {moon}")

    expect come_back("ann", "monday")
      == "ALIKE 1 bo 2027-09-14 palette,layout 0\nAPART 2 bo dates\n"
    expect send("monday", "SEEN 1") == "OK\n"
    expect come_back("ann", "tuesday") == "APART 2 bo dates\n"
    expect send("tuesday", "SEEN 3") == "ERR no_such_notice\n"
    for number in ["", "-1", "x", "1 2", "9223372036854775808"] {
      expect send("tuesday", "SEEN {number}") == "ERR bad_number\n"
    }

    expect send("tuesday", "SEEN 2") == "OK\n"
    expect come_back("ann", "wednesday") == ""
  })
}

type Stop = shutdown | crash | power_failure

test "after a restart, seen notices stay gone and the numbers carry on" {
  seen = each(1, 2)
  with_ann_and_bo(() => {
    _ = send("ann", moon_draft)
    _ = send("bo", moon_draft)
    _ = send("bo", sun_draft)
    _ = receive("ann")
    expect send("ann", "SEEN {seen}") == "OK\n"

    match each(Stop.all) {
      :shutdown => send_sigterm()
      :crash => kill()
      :power_failure => power_loss()
    }

    start([])
    expect come_back("ann", "ann again") == if seen == 1 { "APART 2 bo looks\n" } else { "" }
    expect come_back("bo", "bo again")
      == "ALIKE 1 ann 2027-09-14 palette,layout 0\nAPART 2 ann looks\n"
    expect send("bo again", moon_draft) == "OK\nALIKE 3 ann 2027-09-14 palette,layout 0\n"
    expect receive("ann again") == "ALIKE 3 bo 2027-09-14 palette,layout 0\n"
  })
}

test "whatever fails, a confirmed SEEN holds, and no number is used twice" {
  with_ann_and_bo(() => {
    _ = send("bo", moon_draft)
    _ = send("ann", moon_draft)
    reply = simulate(() => send("ann", "SEEN 1"))

    waiting = come_back("ann", "ann again")
    was_dropped = waiting == "ALIKE 1 bo 2027-09-14 palette,layout 0\n"
    expect waiting == "" or (was_dropped and not reply.contains("OK"))
    expect send("ann again", "WITHDRAW") == "OK\nAPART 2 bo withdrawn\n"
  })
}

test "each of a designer's connections hears, even one that's partway through a line" {
  with_ann_and_bo(() => {
    _ = send("ann", moon_draft)
    expect write_bytes("tablet", "HELLO {token_of("ann")}\nLI", 1s).bytes() == "OK ann\n"
    _ = send("bo", moon_draft)
    for connection in ["ann", "tablet"] {
      expect receive(connection) == "ALIKE 1 bo 2027-09-14 palette,layout 0\n"
    }

    expect send("tablet", "ST") == "OK 1\nbo 2027-09-14 palette,layout 0\n"
  })
}

fn white_bar_on(black: Str) -> Text {
  List.filled_by(9, row => if row == 2 { "ffffff" } else { black }).join(" ")
}

test "colors are taken as sent, so one design in two blacks raises no warning" {
  with_everyone(() => {
    change("ann", "DRAFT 2027-09-14 {white_bar_on("000000")}")
    change("bo", "DRAFT 2027-09-14 {white_bar_on("231f20")}")
    expect send("ann", "LIST") == "OK 0\n"
    change(
      "bo",
      "DRAFT 2027-09-14 {white_bar_on("000000")}",
      ann: "ALIKE 1 bo 2027-09-14 palette,layout 0",
      bo: "ALIKE 1 ann 2027-09-14 palette,layout 0",
    )
  })
}

// With `only: []` there are no faults, and just the order of the server's tasks changes.
test "designers who publish at once each hear of the others once" {
  with_everyone(() => {
    designers = ["ann", "bo", "cy"]
    replies = simulate(only: [], () => tasks.map(designers, designer => send(designer, moon_draft)))
    for i, designer in designers {
      lines = (replies[i] + receive(designer)).lines()
        .map(line => line.words().list().first_items(3).join(" "))
      others = designers.filter(other => other != designer)
      expect lines == ["OK", "ALIKE 1 {others[0]}", "ALIKE 2 {others[1]}"]
        or lines == ["OK", "ALIKE 1 {others[1]}", "ALIKE 2 {others[0]}"]
    }
  })
}

test "a draft whose designer hangs up during a slow save is announced once it's saved" {
  with_ann_and_bo(() => {
    _ = send("ann", moon_draft)
    set_disk_fault(:slow(5s))
    expect write_bytes("bo", "{moon_draft}\n", 1s).bytes() == ""
    close("bo")
    expect send("ann", "LIST") == "OK 0\n"

    wait(10s)
    expect receive("ann") == "ALIKE 1 bo 2027-09-14 palette,layout 0\n"
    expect send("ann", "LIST") == "OK 1\nbo 2027-09-14 palette,layout 0\n"
    expect come_back("bo", "bo again") == "ALIKE 1 ann 2027-09-14 palette,layout 0\n"
  })
}

test "a designer who stops reading holds nobody up, and is told what their full inbox dropped" {
  with_ann_and_bo(() => {
    _ = send("ann", "DRAFT 2027-09-14 000000")
    for _ in 0..21 {
      reply = write_bytes("bo", "DRAFT 2027-09-14 000000\nWITHDRAW\n".repeat(50), 10s)
      expect reply.bytes().utf8_lossy().count("OK\n") == 100
    }

    lines = come_back("ann", "ann again").lines().map(line => copy line)
    expect lines.size == 2_001
    expect lines[..2] == ["MISSED 100", "ALIKE 101 bo 2027-09-14 palette,layout 0"]
    expect lines[2_000] == "APART 2100 bo withdrawn"
  })
}

test "notices name both books, and a change to one book leaves the others alone" {
  with_everyone(() => {
    change("bo", moon_draft)
    change(
      "ann",
      "BOOK dune DRAFT 2027-10-05 {dusk}",
      ann: "ALIKE 1 bo 2027-09-14 palette,layout 311 dune -",
      bo: "ALIKE 1 ann 2027-10-05 palette,layout 311 - dune",
    )

    change("ann", "BOOK 1984 DRAFT 2027-10-05 {sun}")
    change("ann", "WITHDRAW")
    expect send("ann", "BOOKS") == "OK 2\n1984 2027-10-05 - 0\ndune 2027-10-05 - 1\n"
    change(
      "ann",
      "BOOK dune WITHDRAW",
      ann: "APART 2 bo withdrawn dune -",
      bo: "APART 2 ann withdrawn - dune",
    )
  })
}

test "a designer's own books are never alike, and LIST has a line for each pair that is" {
  with_everyone(() => {
    change("ann", "BOOK emma {moon_draft}")
    change("ann", "BOOK dune {dusk_draft}")
    change("ann", moon_draft)
    expect send("ann", "LIST") == "OK 0\n"

    var bo = Inbox {}, ann = Inbox {}
    bo.hear(after_ok(send("bo", moon_draft)), [
      "ALIKE ann 2027-09-14 palette,layout 0",
      "ALIKE ann 2027-09-14 palette,layout 0 - emma",
      "ALIKE ann 2027-09-14 palette,layout 311 - dune",
    ])

    ann.hear(receive("ann"), [
      "ALIKE bo 2027-09-14 palette,layout 0",
      "ALIKE bo 2027-09-14 palette,layout 0 emma -",
      "ALIKE bo 2027-09-14 palette,layout 311 dune -",
    ])

    _ = after_ok(send("cy", "BOOK dune {moon_draft}"))
    _ = receive("ann")
    lines: List<Text> = [
      "bo 2027-09-14 palette,layout 0",
      "bo 2027-09-14 palette,layout 0 emma -",
      "cy 2027-09-14 palette,layout 0 - dune",
      "cy 2027-09-14 palette,layout 0 emma dune",
      "bo 2027-09-14 palette,layout 311 dune -",
      "cy 2027-09-14 palette,layout 311 dune dune",
    ]

    expect send("ann", "LIST") == counted(lines)
    expect send("ann", "BOOK dune LIST") == counted(lines[4..])
    expect send("ann", "BOOK - LIST") == counted([lines[0], lines[2]])
  })
}

test "a bad name or a missing book is refused, and leaves the connection open" {
  with_everyone(() => {
    expect send("ann", "BOOK Dune DRAFT 2027-02-30 {moon}") == "ERR bad_name\n"
    expect send("ann", "BOOK dune SERIES a_b") == "ERR bad_name\n"
    expect send("ann", "BOOK {"a".repeat(41)} WITHDRAW") == "ERR bad_name\n"
    expect send("ann", "BOOK dune SERIES saga DRAFT 2027-02-30 {moon}") == "ERR bad_date\n"
    expect send("ann", "BOOK dune SERIES saga") == "ERR no_such_book\n"
    expect send("ann", "BOOK dune LIST") == "ERR no_such_book\n"
    expect send("ann", "BOOK - LIST") == "ERR no_such_book\n"
    change("ann", "BOOK dune WITHDRAW")
    for request in ["LIST", "BOOKS"] { expect send("ann", request) == "OK 0\n" }
    expect_closed("ann", "BOOK dune SEEN 0\n", "unknown_command")
  })
}

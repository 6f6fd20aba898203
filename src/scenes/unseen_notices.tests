// A notice reaches each of its reader's connections, until it's seen or crowded out.
import server/scenarios { close, kill, power_loss, send_sigterm, start, write_bytes }
import ../samples { moon }
import ./helpers {
  after_ok, come_back, moon_draft, receive, send, sun_draft, token_of, with_ann_and_bo,
}

with scenarios

test "notices wait for a designer who is away, until they say that they've seen them" {
  with_ann_and_bo(() => {
    _ = send("ann", moon_draft)
    close("ann")
    _ = send("bo", moon_draft)
    _ = send("bo", "DRAFT 2028-01-01 {moon}")

    expect come_back("ann", "monday")
      == "ALIKE 1 bo 2027-09-14 palette,layout 0\nAPART 2 bo dates\n"
    expect send("monday", "SEEN 1") == "OK\n"
    expect come_back("ann", "tuesday") == "APART 2 bo dates\n"
    expect send("tuesday", "SEEN 3") == "ERR no_such_notice\n"
    for number in ["", "-1", "x", "1 2", "9223372036854775808"] {
      expect send("tuesday", "SEEN {number}") == "ERR bad_number\n"
    }

    expect send("tuesday", "SEEN 2") == "OK\n"
    expect come_back("ann", "wednesday") == ""
  })
}

test "each of a designer's connections hears, even one that's partway through a line" {
  with_ann_and_bo(() => {
    _ = send("ann", moon_draft)
    expect write_bytes("tablet", "HELLO {token_of("ann")}\nLI", 1s).bytes() == "OK ann\n"
    _ = send("bo", moon_draft)
    for connection in ["ann", "tablet"] {
      expect receive(connection) == "ALIKE 1 bo 2027-09-14 palette,layout 0\n"
    }

    expect send("tablet", "ST") == "OK 1\nbo 2027-09-14 palette,layout 0\n"
  })
}

test "a designer who stops reading holds nobody up, and is told what their full inbox dropped" {
  with_ann_and_bo(() => {
    _ = send("ann", "DRAFT 2027-09-14 000000")
    for _ in 0..21 {
      reply = write_bytes("bo", "DRAFT 2027-09-14 000000\nWITHDRAW\n".repeat(50), 10s)
      expect reply.bytes().utf8_lossy().count("OK\n") == 100
    }

    lines = come_back("ann", "ann again").lines().map(line => copy line)
    expect lines.size == 2_001
    expect lines[..2] == ["MISSED 100", "ALIKE 101 bo 2027-09-14 palette,layout 0"]
    expect lines[2_000] == "APART 2100 bo withdrawn"
  })
}

test "renames can crowd a warning out of an inbox, and LIST still shows the lookalike" {
  with_ann_and_bo(() => {
    expect send("ann", moon_draft) == "OK\n"
    close("ann")
    _ = after_ok(send("bo", "BOOK a {moon_draft}"))
    for _ in 0..20 {
      reply = write_bytes("bo", "BOOK a RENAME b\nBOOK b RENAME a\n".repeat(50), 10s)
      expect reply.bytes() == "OK\n".repeat(100)
    }

    renames = List.filled_by(1_000, i => "RENAMED {2 * i + 2} bo a b\nRENAMED {2 * i + 3} bo b a\n")
    expect come_back("ann", "ann again") == "MISSED 1\n{renames.join("")}"
    expect send("ann again", "LIST") == "OK 1\nbo 2027-09-14 palette,layout 0 - a\n"
  })
}

type Stop = shutdown | crash | power_failure

test "after a restart, seen notices stay gone and the numbers carry on" {
  seen = each(1, 2)
  with_ann_and_bo(() => {
    _ = send("ann", moon_draft)
    _ = send("bo", moon_draft)
    _ = send("bo", sun_draft)
    _ = receive("ann")
    expect send("ann", "SEEN {seen}") == "OK\n"

    match each(Stop.all) {
      :shutdown => send_sigterm()
      :crash => kill()
      :power_failure => power_loss()
    }

    start([])
    expect come_back("ann", "ann again") == if seen == 1 { "APART 2 bo looks\n" } else { "" }
    expect come_back("bo", "bo again")
      == "ALIKE 1 ann 2027-09-14 palette,layout 0\nAPART 2 ann looks\n"
    expect send("bo again", moon_draft) == "OK\nALIKE 3 ann 2027-09-14 palette,layout 0\n"
    expect receive("ann again") == "ALIKE 3 bo 2027-09-14 palette,layout 0\n"
  })
}

test "whatever fails, a confirmed SEEN holds, and no number is used twice" {
  with_ann_and_bo(() => {
    _ = send("bo", moon_draft)
    _ = send("ann", moon_draft)
    reply = simulate(() => send("ann", "SEEN 1"))

    waiting = come_back("ann", "ann again")
    was_dropped = waiting == "ALIKE 1 bo 2027-09-14 palette,layout 0\n"
    expect waiting == "" or (was_dropped and not reply.contains("OK"))
    expect send("ann again", "WITHDRAW") == "OK\nAPART 2 bo withdrawn\n"
  })
}

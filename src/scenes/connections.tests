// How long a connection may stay, and how a ninth displaces a designer's earliest.
import tasks
import server/listener
import server/scenarios { close, set_disk_fault, wait, write_bytes }
import ../main
import ../talk
import ./helpers {
  come_back, counted, displace_ann, expect_closed, like_ann, like_bo, moon_draft, receive, send,
  sign_in, sun_draft, token_of, with_ann_and_bo, with_ann_on, with_program, with_server,
}

with scenarios

// Sends more LISTs than the network has room for the replies to, and reads nothing.
fn block_output(connection: Str) { _ = write_bytes(connection, "LIST\n".repeat(4_000), 0s) }

// Runs a broker that has room for just this many connections.
fn small_broker(slots: Int) -> u8 {
  main.run_broker(listener.Options { ..talk.options, max_connections: slots }) catch e {
    panic("{e}")
  }

  0
}

// ## Timeouts

test "a connection that stalls before its HELLO or partway through a line is closed" {
  with_server(() => {
    sign_in("ann")
    expect write_bytes("ann", "DRAFT 2027", 35s).is_closed()
    expect write_bytes("stranger", "", 65s).is_closed()
  })
}

test "a connection is closed once its output has been blocked for 60 seconds, and no sooner" {
  blocked_for = each(59s, 61s)
  with_server(() => {
    for designer in ["ann", "bo"] {
      sign_in(designer)
      _ = send(designer, moon_draft)
    }

    // These replies are more than the network holds, and ann reads none of them for now.
    requests = 4_000
    expect not write_bytes("ann", "LIST\n".repeat(requests), 0s).is_closed()
    wait(blocked_for)

    reply = write_bytes("ann", "", 1s)
    if blocked_for < 60s {
      expect reply.bytes().utf8_lossy().count("OK 1\n") == requests and not reply.is_closed()
    } else {
      expect reply.is_closed()
      expect come_back("ann", "ann again") == "ALIKE 1 bo 2027-09-14 palette,layout 0\n"
    }
  })
}

test "a connection that keeps its seat while its output is blocked keeps its 60 seconds" {
  with_ann_on(1, () => {
    expect send("A1", moon_draft) == "OK\nALIKE 1 {like_bo}"
    block_output("A1")
    for i in 2..=8 { expect come_back("ann", "A{i}") == "ALIKE 1 {like_bo}" }
    wait(each(30s, 59s))

    reply = write_bytes("A1", "", 1s)
    expect reply.bytes() == "OK 1\n{like_bo}".repeat(4_000) and not reply.is_closed()
  })
}

// ## Eight seats for each designer

test "a ninth sign-in closes the earliest connection, and loses no draft or notice" {
  with_ann_on(8, () => {
    expect send("A1", moon_draft) == "OK\nALIKE 1 {like_bo}"
    for i in 2..=8 { expect receive("A{i}") == "ALIKE 1 {like_bo}" }
    expect come_back("ann", "A9") == "ALIKE 1 {like_bo}"
    expect_closed("A1", "", "too_many_connections")

    expect receive("bo") == "ALIKE 1 {like_ann}"
    expect send("bo", "WITHDRAW") == "OK\nAPART 2 ann withdrawn\n"
    for i in 2..=9 { expect receive("A{i}") == "APART 2 bo withdrawn\n" }
  })
}

test "connections that have ended don't count" {
  with_ann_on(1, () => {
    for _ in 0..20 {
      expect come_back("ann", "brief") == ""
      close("brief")
    }

    expect send("A1", moon_draft) == "OK\nALIKE 1 {like_bo}"
  })
}

test "when many connections sign in at once, each is answered and just eight stay open" {
  with_ann_on(1, () => {
    names = List.filled_by(10, i => "B{i}")
    hello = "HELLO {token_of("ann")}"
    replies = simulate(only: [], () => tasks.map(names, name => send(name, hello)))
    heard = List.filled_by(10, i => replies[i] + receive(names[i]))
    expect heard.count(lines => lines == "OK ann\n") == 8
    expect heard.count(lines => lines == "OK ann\nERR too_many_connections\n") == 2
    expect_closed("A1", "", "too_many_connections")
  })
}

test "however many connections one designer leaves idle, just the last eight stay open" {
  unfinished = each("", "DRAFT 2027-09-14 102040")
  count = each(8, 9, 40)
  with_ann_on(0, () => {
    for i in 1..=count {
      expect write_bytes("A{i}", "HELLO {token_of("ann")}\n{unfinished}", 1s).bytes() == "OK ann\n"
    }

    for i in 1..=count - 8 { expect_closed("A{i}", "", "too_many_connections") }
    for i in count - 7..=count { expect not write_bytes("A{i}", "", 0s).is_closed() }
    expect send("bo", "LIST") == "OK 0\n"
  })
}

// ## Closing a displaced connection

test "a connection that loses its seat finishes the request that's under way, and no more" {
  with_ann_on(8, () => {
    set_disk_fault(:slow(2s))
    expect write_bytes("A1", "{moon_draft}\n{sun_draft}\n", 0s).bytes() == ""
    expect come_back("ann", "A9") == ""
    wait(10s)
    reply = write_bytes("A1", "", 1s)
    expect reply.bytes() == "OK\nALIKE 1 {like_bo}ERR too_many_connections\n" and reply.is_closed()
    expect receive("bo") == "ALIKE 1 {like_ann}"
  })
}

test "a connection that loses its seat while its output is blocked is closed within 5 seconds" {
  blocked_for = each(3s, 5s)
  with_ann_on(8, () => {
    expect send("A1", moon_draft) == "OK\nALIKE 1 {like_bo}"
    block_output("A1")
    expect come_back("ann", "A9") == "ALIKE 1 {like_bo}"
    wait(blocked_for - 100ms)  // The sign-in has already waited that long for more lines.

    reply = write_bytes("A1", "", 1s)
    expect reply.is_closed()
    expect reply.bytes().ends_with("{like_bo}ERR too_many_connections\n") == (blocked_for < 5s)
    expect send("A2", "SEEN 1") == "ALIKE 1 {like_bo}OK\n"
  })
}

test "cutting off a displaced connection that has already hung up closes no other" {
  with_ann_and_bo(() => {
    displace_ann()
    sign_in("cy")
    wait(6s)
    expect send("cy", "LIST") == "OK 0\n"
    for i in 1..=8 { expect send("A{i}", "LIST") == "OK 0\n" }
  })
}

// The network holds the replies to 1,000 LISTs. With 2,500 the rest fit in the connection's own
// buffer, so it goes on to the lines after them, and with 4,000 it doesn't get that far.
test "whatever a connection was doing, it keeps nobody out 5 seconds after a ninth signs in" {
  lists = "LIST\n".repeat(each(0, 1_000, 2_500, 4_000))
  lines = each(
    "",
    "DRAFT 2027-09-14 ",
    "PAINT\nLIST\n",
    "WITHDRAW\nLIST\n",  // It has been superseded.
    "DRAFT 2027-09-14 {"102040,".repeat(5_000)}\n",
  )

  // There's just room for bo, and for nine connections of ann's.
  with_program(
    () => small_broker(10),
    () => {
      sign_in("bo")
      expect send("bo", moon_draft) == "OK\n"
      for connection in ["A1", "A2"] { expect come_back("ann", connection) == "" }
      expect send("A2", moon_draft) == "OK\nALIKE 1 {like_bo}"

      _ = write_bytes("A1", "{lists}{lines}", 0s)
      for i in 3..=9 { _ = come_back("ann", "A{i}") }
      wait(5s - 100ms)  // The sign-in has already waited 100 ms for more lines.
      sign_in("cy")
    },
  )
}

test "connections that are displaced while the disk is stuck are closed, and only 8 keep a slot" {
  with_program(
    () => small_broker(24),
    () => {
      set_disk_fault(:slow(20s))
      for i in 1..=24 {
        expect come_back("ann", "A{i}") == ""
        _ = write_bytes("A{i}", "BOOK b{i} {moon_draft}\n", 0s)
      }

      wait(5s - 200ms)  // The last two steps have each waited 100 ms.
      for i in 1..=16 {
        reply = write_bytes("A{i}", "", 0s)
        expect reply.is_closed() and reply.bytes() == ""
      }

      for i in 1..=8 { expect come_back("cy", "C{i}") == "" }
      expect send("C8", "LIST") == "OK 0\n"

      // The first eight changes were already on their way to the disk.
      set_disk_fault(:ok)
      wait(60s)
      for i in 17..=24 { expect receive("A{i}") == "OK\n" }
      saved = List.filled_by(16, i => "b{if i < 8 { i + 1 } else { i + 9 }} 2027-09-14 - 0")
      expect send("A24", "BOOKS") == counted(saved.sorted())
    },
  )
}

// What the scenes share. A scene runs the real main on a simulated network, disk and clock.
import server/scenarios { close, write_bytes }
import ../main
import ../samples { dusk, moon, sea, sun }

// ## Requests and replies that many scenes use

pub const moon_draft = "DRAFT 2027-09-14 {moon}"
pub const dusk_draft = "DRAFT 2027-09-14 {dusk}"
pub const sun_draft = "DRAFT 2027-09-14 {sun}"
pub const sea_draft = "DRAFT 2027-09-14 {sea}"

// What ann and bo are told of each other's book, once both have sent `moon_draft`.
pub const like_bo = "bo 2027-09-14 palette,layout 0\n"
pub const like_ann = "ann 2027-09-14 palette,layout 0\n"

// Returns the reply to a LIST or a BOOKS that has these lines.
pub fn counted(lines: [Text]) -> Text {
  "OK {lines.size}\n{lines.map(line => "{line}\n").join("")}"
}

// Returns the notices that followed an OK.
pub fn after_ok(reply: Str) -> Text {
  reply.strip_prefix("OK\n") else panic("it was refused: {reply}")
}

// ## Talking to the broker

pub fn token_of(designer: Str) -> Text { "the-secret-token-of-{designer}" }

// Sends a line on the named connection, which stays open, and returns what arrives.
pub fn send(connection: Str, line: Str) -> Text {
  write_bytes(connection, "{line}\n", 10s).bytes().utf8_lossy()
}

pub fn receive(connection: Str) -> Text { write_bytes(connection, "", 1s).bytes().utf8_lossy() }

// Signs in on a connection that has the designer's name.
pub fn sign_in(designer: Str) {
  expect send(designer, "HELLO {token_of(designer)}") == "OK {designer}\n"
}

// Signs in on a new connection, and returns the notices that were waiting.
pub fn come_back(designer: Str, connection: Str) -> Text {
  reply = send(connection, "HELLO {token_of(designer)}")
  reply.strip_prefix("OK {designer}\n") else panic("the sign-in failed: {reply}")
}

// Expects the server to answer with one error, and to close the connection.
pub fn expect_closed(connection: Str, text: [u8], reason: Str) {
  reply = write_bytes(connection, text, 10s)
  expect reply.bytes().utf8_lossy() == "ERR {reason}\n"
  expect reply.is_closed()
}

// Ann signs in again on A1 to A8. Her first connection reads that it's displaced, and hangs up.
pub fn displace_ann() {
  for i in 1..=8 { expect come_back("ann", "A{i}") == "" }
  expect_closed("ann", "", "too_many_connections")
  close("ann")
}

// Makes a change under `with_everyone`, and expects each designer to hear just that line, or
// nothing for "".
pub fn change(actor: Str, line: Str, ann: Str = "", bo: Str = "", cy: Str = "") {
  own_notices = after_ok(send(actor, line))
  for (reader, notice) in [("ann", ann), ("bo", bo), ("cy", cy)] {
    heard = if reader == actor { copy own_notices } else { receive(reader) }
    expect heard == if notice == "" { "" } else { "{notice}\n" }
  }
}

// Every notice that a designer was ever sent, of which they've seen the first `seen`.
pub data Inbox { notices: List<Text> = [], seen: Int = 0 }

// Expects these lines to be the news under the next numbers. One revision's may come in any order.
pub fn Inbox.hear(edit self, lines: Str, news: [Text]) {
  var heard = List<Text>()
  for line in lines.lines() {
    @notices.push("{line}\n")
    words = line.words().list()
    expect words[1] == "{@notices.size}"
    heard.push("{words[0]} {words[2..].join(" ")}")
  }

  expect heard.sorted() == news
}

pub fn Inbox.unseen(self) -> Text { @notices[@seen..].join("") }

// ## Starting the broker

pub fn designers_file(names: [Str]) -> Text {
  names.map(name => "{name} 0 {token_of(name)}\n").join("")
}

pub fn with_program(program: concurrent fn() -> u8, scene: fn()) {
  scenarios.run(
    program,
    settings: ["--listen", "127.0.0.1:8090", "--designers", "designers", "--data", "data"],
    files: [("designers", designers_file(["ann", "bo", "cy"]))],
    scene,
  )
}

// Ann, bo and cy have tokens, and nobody has signed in.
pub fn with_server(scene: fn()) { with_program(main.main, scene) }

pub fn with_ann_and_bo(scene: fn()) {
  with_server(() => {
    for designer in ["ann", "bo"] { sign_in(designer) }
    scene()
  })
}

pub fn with_everyone(scene: fn()) {
  with_ann_and_bo(() => {
    sign_in("cy")
    scene()
  })
}

// Bo has published the moon, and then ann has signed in on A1, A2 and so on.
pub fn with_ann_on(connections: Int, scene: fn()) {
  with_server(() => {
    sign_in("bo")
    expect send("bo", moon_draft) == "OK\n"
    for i in 1..=connections { expect come_back("ann", "A{i}") == "" }
    scene()
  })
}

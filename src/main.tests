// These tests run the real main on a simulated network, disk and clock.
import server/scenarios { checkpoint, send_sigterm, set_disk_fault, write_bytes }

with scenarios

fn token_of(designer: Str) -> Text { "the-secret-token-of-{designer}" }

fn with_server(scenario: fn()) {
  designers = ["ann", "bo", "cy"].map(name => "{name} 0 {token_of(name)}\n").join("")
  scenarios.run(
    main,
    settings: ["--listen", "127.0.0.1:8090", "--designers", "designers", "--data", "data"],
    files: [("designers", designers)],
    scenario,
  )
}

// Sends a line on the named connection, which stays open, and returns what arrives.
fn send(connection: Str, line: Str) -> Text {
  write_bytes(connection, "{line}\n", 10s).bytes().utf8_lossy()
}

// Signs in on a connection that has the designer's name.
fn sign_in(designer: Str) {
  expect send(designer, "HELLO {token_of(designer)}") == "OK {designer}\n"
}

// Expects the server to answer with one error, and to close the connection.
fn expect_closed(connection: Str, text: Str, reason: Str) {
  reply = write_bytes(connection, text, 10s)
  expect reply.bytes().utf8_lossy() == "ERR {reason}\n"
  expect reply.is_closed()
}

const moon = "102040,f0e0c0 102040,102040 102040,102040"

test "only a designer with a token may publish" {
  with_server(() => {
    expect_closed("first", "DRAFT 2027-09-14 {moon}\n", "hello_first")
    expect_closed("second", "HELLO ann\nDRAFT 2027-09-14 {moon}\n", "bad_token")
    sign_in("ann")
    expect send("ann", "DRAFT 2027-09-14 {moon}") == "OK\n"
  })
}

test "a bad draft is refused, and a line that isn't a command closes the connection" {
  with_server(() => {
    sign_in("ann")
    expect send("ann", "DRAFT") == "ERR bad_date\n"
    expect send("ann", "DRAFT 2027-02-29 {moon}") == "ERR bad_date\n"
    expect send("ann", "DRAFT 2027-09-14") == "ERR bad_grid\n"
    expect send("ann", "DRAFT 2027-09-14 {moon} 102040") == "ERR bad_grid\n"
    expect_closed("ann", "PAINT\nDRAFT 2027-09-14 {moon}\n", "unknown_command")

    sign_in("bo")
    expect_closed("bo", "DRAFT 2027-09-14 {"102040,".repeat(5000)}\n", "too_long")
  })
}

test "a draft that can't be saved isn't confirmed" {
  with_server(() => {
    sign_in("ann")
    set_disk_fault(:full)
    expect_closed("ann", "DRAFT 2027-09-14 {moon}\n", "down")
  })
}

test "a shutdown doesn't wait for an idle designer" {
  with_server(() => {
    sign_in("ann")
    since = checkpoint()
    send_sigterm()
    expect since.exit_codes() == [0]
    expect checkpoint().at - since.at < 1000
  })
}

// Handles one connection. A reply or a notice is sent only once its change is safely on disk.
import error
import net
import server/auth { VerifiedUser }
import server/auth_throttle
import server/config
import server/listener
import server/rules
import server/saved_state
import server/slots
import ./inboxes { Inboxes, NoSuchNotice }
import ./protocol { BadRequest, Request }
import ./roster { Roster, Seat }
import ./state { database, Refusal, State }

const max_hello_size = 512

pub const options: listener.Options = listener.Options {
  request_read_timeout: 30s,
  shutdown_timeout: 4s,
  files_per_connection: 0,
  memory_per_connection: 128 << 10,
}

// What a request is answered with.
data Reply { lines: Text, closes: Bool = false }

// A connection was cut off while its change was still waiting its turn, so that wasn't made.
data CutOff {}

pub fn handle_connection(edit connection: listener.Connection, tokens: config.Tokens) {
  // A connection only reads the inbox of the designer who signed in, and only asks as them.
  claim before Inboxes.backlog(_, reader, _) {
    last sign_in returned some(caller) and reader == caller.user
  }

  claim before respond(asker, _, _) {
    last sign_in returned some(caller) and asker.user == caller.user
  }

  // It only acts on the request that it last parsed.
  claim before respond(_, _, request) { last protocol.parse returned parsed and request == parsed }

  // It takes one of the designer's seats, and begins no request once it has lost that seat.
  claim Roster.join.calls.size <= 1
  claim before respond(asker, number, _) {
    last Roster.is_seated(owner, checked) returned true
      and owner == asker.user
      and checked == number
      and any Roster.join(joined, _, _) returned given {
        joined == owner and given.number == number
      }
  }

  // Each backlog begins where the last one ended.
  claim before Inboxes.backlog(_, _, after) {
    if Inboxes.backlog called {
      last Inboxes.backlog returned earlier and after == earlier.latest
    } else {
      after == 0
    }
  }

  // The latest backlog is always sent before the next wait.
  claim before read_request(_, _, _) {
    last Inboxes.backlog returned backlog
      and last protocol.notice_lines(written) returned lines
      and written == backlog
      and last listener.Connection.send(_, bytes) returned _
      and bytes == lines
  }

  caller = sign_in(edit connection, tokens) else return

  // This comes before the reply, so a client that waits for it knows its connections' order.
  seat = Roster.join(caller.user, connection.socket, Clock.monotonic())
  connection.send("OK {caller.user}\n")
  connection.idle_timeout = forever  // A designer may only listen. TCP keepalive drops a dead one.

  // Output is flushed here, while the connection still has its seat. The listener would flush too,
  // but only afterward. A connection could then wait on its output for 60 seconds, without counting
  // toward the eight or ever being displaced.
  converse(edit connection, caller, seat) catch reason {
    // A read flushes before it waits, but it can fail in these ways without waiting.
    if reason is :too_long | :closed { connection.flush() }
    fail reason
  }

  connection.flush()
}

// Sends notices and answers requests, until it has sent a reply that closes the connection.
fn converse(edit connection: listener.Connection, caller: VerifiedUser, seat: Seat) {
  var sent = 0
  loop {
    backlog = database.state().inboxes.backlog(caller.user, sent)
    connection.send(protocol.notice_lines(backlog))
    sent = backlog.latest

    arrived = read_request(edit connection, seat, sent)
    if not Roster.is_seated(caller.user, seat.number) {
      return connection.send("ERR too_many_connections\n")
    }

    line = arrived else continue
    reply = reply_to(caller, seat.number, line)
    connection.send(reply.lines)
    if reply.closes { return }
  }
}

// Carries out the request on this line. If it's refused, this chooses the words.
fn reply_to(caller: VerifiedUser, connection_number: Int, line: [u8]) -> Reply {
  (Reply { lines: respond(caller, connection_number, protocol.parse(line)) }) catch e {
    match e {
      // The client may be speaking another protocol, so its later lines mustn't run as commands.
      BadRequest(reason) => refusal(reason.name, closes: reason is :unknown_command)
      Refusal(reason) => refusal(reason.name, closes: reason is :superseded)
      NoSuchNotice(_) => refusal("no_such_notice", closes: false)
      CutOff(_) => {
        Log.line("can't save a change: its connection was cut off")
        refusal("down", closes: true)
      }
      error.Error(failure) => {
        Log.line("can't save a change: {failure}")
        refusal("down", closes: true)
      }
    }
  }
}

fn refusal(word: Str, closes: Bool) -> Reply { Reply { lines: "ERR {word}\n", closes } }

// Returns the designer if the first line has their token, and otherwise refuses it.
fn sign_in(edit connection: listener.Connection, tokens: config.Tokens) -> VerifiedUser? {
  connection.mark_idle()
  token = protocol.parse_hello(connection.read_line(max_hello_size)) else {
    connection.send("ERR hello_first\n")
    return none
  }

  match auth_throttle.verify_token_text(connection.socket, token, tokens) {
    :valid(_) => {
      // The throttle only returns a name, and a change's caller has to come from a proof.
      identity = auth.verify_token_text(token, tokens) else panic("the token was just accepted")
      return identity.with_stamp("")
    }
    :invalid => connection.send("ERR bad_token\n")
    :try_later => connection.send("ERR try_later\n")
  }

  none
}

// Waits for the next line. Returns none once the designer has a notice after the number `sent`, or
// the connection has lost its seat.
fn read_request(edit connection: listener.Connection, seat: Seat, sent: Int) -> List<u8>? {
  news = database.watch(state => state.inboxes.latest(seat.designer) > sent) catch _ {
    fail listener.EndReason.aborted
  }

  Roster.wake_by(seat.number, news.key)
  connection.mark_idle()  // A shutdown doesn't wait for a connection that is between requests.
  connection.read_line_or(
    protocol.max_line_size,
    news.key,
    () => news.is_due() or not Roster.is_seated(seat.designer, seat.number),
  )
}

fn respond(caller: VerifiedUser, connection_number: Int, request: Request) -> Text {
  // It only makes the change that was asked for.
  claim before State.publish(_, _, from, name, draft, series) {
    request == :publish(name, series, draft) and from == connection_number
  }

  claim before State.set_series(_, _, from, name, series) {
    request == :set_series(name, series) and from == connection_number
  }

  claim before State.rename(_, _, from, name, new_name) {
    request == :rename(name, new_name) and from == connection_number
  }

  claim before State.withdraw(_, _, from, name) {
    request == :withdraw(name) and from == connection_number
  }

  claim before Inboxes.mark_seen(_, _, number) { request is :seen(asked) and number == asked }

  // A change is only confirmed once it has been made and saved.
  claim if succeeds and request is :publish(..) { State.publish returned _ }
  claim if succeeds and request is :set_series(..) { State.set_series returned _ }
  claim if succeeds and request is :rename(..) { State.rename returned _ }
  claim if succeeds and request is :withdraw(_) { State.withdraw returned _ }
  claim if succeeds and request is :seen(_) { Inboxes.mark_seen returned _ }
  claim if succeeds and request is not :list(_) | :books { saved_state.Database.change returned _ }

  // A LIST is answered with all the lookalikes of the caller's own books, or of the one asked for.
  claim if succeeds and request is :list(asked) {
    last State.likenesses(_, designer, only) returned found
      and designer == caller.user
      and only == asked
      and last protocol.listing(listed) returned lines
      and listed == found
      and result == lines
  }

  claim if succeeds and request is :books {
    last State.summaries(_, designer) returned found
      and designer == caller.user
      and last protocol.book_lines(listed) returned lines
      and listed == found
      and result == lines
  }

  // The change tests this too, but after a disk error the store runs none, and `down` would invite
  // the client to send a stale draft again.
  if request is :publish(..) | :set_series(..) | :rename(..) | :withdraw(_) {
    database.state().refuse_superseded(caller.user, connection_number)
  }

  match request {
    :publish(name, series, draft) =>
      save(caller, (state, tx) => state.publish(tx.user_id, connection_number, name, draft, series))
    :set_series(name, series) =>
      save(caller, (state, tx) => state.set_series(tx.user_id, connection_number, name, series))
    :rename(name, new_name) =>
      save(caller, (state, tx) => state.rename(tx.user_id, connection_number, name, new_name))
    :withdraw(name) =>
      save(caller, (state, tx) => state.withdraw(tx.user_id, connection_number, name))
    :seen(number) => save(caller, (state, tx) => state.inboxes.mark_seen(tx.user_id, number))
    :list(only) => return protocol.listing(database.state().likenesses(caller.user, only))
    :books => return protocol.book_lines(database.state().summaries(caller.user))
  }

  "OK\n"
}

// Each change is made for the caller, so that the store's rules know whose rows it may touch.
//
// A task that's waiting for the disk can't be canceled, and keeps its place in the listener even
// once its connection is cut off. So a designer has no more of those than they have seats.
inline fn save<E: Copy + Owned>(caller: VerifiedUser, change: saved_state.Edit<State, (), E>) {
  slots.run_when_free(
    caller.user,
    () => roster.max_seats,
    forever,
    () => database.change(rules.verified_user(caller), change),
  ) else fail CutOff {}
}

// The listener calls this whenever a connection ends, unless handle_connection returned normally.
pub fn send_goodbye(socket: net.Conn, reason: listener.EndReason) {
  match reason {
    :full => _ = Net.write(socket, "ERR try_later\n")
    :too_long => _ = Net.write(socket, "ERR too_long\n")
    :draining | :idle | :stopped(_) | :closed | :aborted => {}
  }
}

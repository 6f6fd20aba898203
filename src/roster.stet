// Each designer's connections, numbered in the order that they signed in. This is kept outside the
// store, so that a designer can sign in while the disk is full or slow.
import net
import tasks

must only panic explicitly  // A panic in one of these methods would end the broker.

pub const max_seats = 8

// A displaced connection has to be closed within 5 seconds. The rest is left for a busy core.
const time_to_finish = 4s

const displacement = tasks.Notify.new()

pub shared port Roster = Connections { join, leave, is_seated, wake_by, take_displaced }

pub type Connections {
  last_number: Int = 0,
  seats: Map<Text, List<Int>> = Map(),    // by designer, earliest first
  contacts: Map<Int, Contact> = Map(),    // by number, until the connection ends
  displaced: Deque<Displaced> = Deque(),  // earliest first
}
  // Nobody holds more than eight seats.
  claim every _, numbers in @seats { numbers.size <= 8 }

// How to reach a connection from outside its task. `key` is what it last waited on.
data Contact { socket: net.ConnId, key: tasks.Notify? = none }

pub data Displaced { socket: net.ConnId, since: MonotonicTime }

// A connection's place in the roster, which it gives up however it ends.
pub unique type Seat { pub readonly designer: Text, pub readonly number: Int }
  cleanup Roster.leave(designer, number)

pub fn new() -> Connections { Connections {} }

// Seats a connection that has just signed in. If that's one too many, the designer's earliest loses
// its seat, and is woken so that it can close.
fn Connections.join(edit self, designer: Str, socket: net.ConnId, now: MonotonicTime) -> Seat {
  claim result.designer == designer
  claim result.number > old @last_number and @last_number == result.number
  claim @seats_of(designer) == ((old self).seats_of(designer) + [result.number]).last_items(8)
  claim every other: Text {
    other == designer or @seats_of(other) == (old self).seats_of(other)
  }

  @last_number += 1
  @contacts[@last_number] = Contact { socket }
  edit numbers = @seats.get_or_insert(designer, [])
  numbers.push(@last_number)
  if numbers.size > max_seats {
    earliest = numbers.remove(0)
    if @contacts.get(earliest) is some(contact) {
      if contact.key is some(key) { key.wake_all() }
      @displaced.push_back(Displaced { socket: contact.socket, since: now })
      displacement.wake_all()
    }
  }

  Seat { designer, number: @last_number }
}

fn Connections.leave(edit self, designer: Str, number: Int) {
  claim @last_number == old @last_number
  claim @seats_of(designer) == (old self).seats_of(designer).filter(each => each != number)
  claim every other: Text {
    other == designer or @seats_of(other) == (old self).seats_of(other)
  }

  @contacts.swap_remove(number)
  if edit @seats.get(designer) is some(numbers) { numbers.retain(each => each != number) }
}

fn Connections.is_seated(self, designer: Str, number: Int) -> Bool {
  claim result == @seats_of(designer).has(number)

  @seats.get(designer) is some(numbers) and numbers.has(number)
}

// A read can wait on only one key, so a connection says here which one will wake it.
fn Connections.wake_by(edit self, number: Int, key: tasks.Notify) {
  claim @last_number == old @last_number and identical(@seats, old @seats)

  if edit @contacts.get(number) is some(contact) { contact.key = key }
}

fn Connections.take_displaced(edit self) -> Displaced? {
  claim @last_number == old @last_number and identical(@seats, old @seats)

  @displaced.pop_front()
}

// Cuts off each displaced connection that hasn't closed by itself in time. This is done from
// outside its task, so that it doesn't matter what that's waiting for: a write, a save, or the
// listener's last reads.
pub fn cut_off_displaced() {
  while displacement.wait_for_item(() => Roster.take_displaced()) is :ok(displaced) {
    time_left = displaced.since + time_to_finish - Clock.monotonic()
    if time_left > 0s and tasks.sleep(time_left) is not :woke { return }

    // The connection has usually ended by now, and these then do nothing. They can't hit a newer
    // one, since a ConnId isn't a file number: it stops working once its own connection is dropped.
    Net.cancel_holder(displaced.socket)
    Net.close(displaced.socket)
  }
}

spec fn Connections.seats_of(self, designer: Str) -> [Int] {
  if @seats.get(designer) is some(numbers) { numbers } else { [] }
}

// Numbers the connections in the order that they sign in. This is kept outside the store, so that a
// designer can sign in while the disk is full or slow.

pub shared port Roster = Connections { join }

pub type Connections { last_number: Int = 0 }

pub fn new() -> Connections { Connections {} }

// Returns the number of a connection that has just signed in.
fn Connections.join(edit self) -> Int {
  claim result > old @last_number and @last_number == result

  @last_number += 1
  @last_number
}

import ./cover

// Returns inboxes in which ann has this many notices, and anna has one.
fn filled(count: Int) -> Inboxes {
  var inboxes = Inboxes.new()
  inboxes.deliver(Notice { reader: "anna", news: :apart("ann", :dates, cover.plain_pair) })
  for i in 1..=count {
    inboxes.deliver(Notice { reader: "ann", news: :apart("{i}", :looks, cover.plain_pair) })
  }

  inboxes
}

fn numbers(backlog: Backlog) -> List<Int> { backlog.notices.map(((number, _)) => number) }

test "each designer's notices are numbered from 1" {
  inboxes = filled(3)
  expect inboxes.backlog("ann", 2)
    == Backlog { missed: 0, notices: [(3, :apart("3", :looks, cover.plain_pair))], latest: 3 }
  expect numbers(inboxes.backlog("ann", 0)) == [1, 2, 3]
  expect numbers(inboxes.backlog("anna", 0)) == [1]
  expect inboxes.backlog("bo", 0) == Backlog { missed: 0, notices: [], latest: 0 }
}

test "a notice that was seen is gone, and isn't counted as missed" {
  var inboxes = filled(3)
  inboxes.mark_seen("ann", 2)
  inboxes.mark_seen("ann", 1)
  expect inboxes.mark_seen("ann", 4) fails NoSuchNotice {}

  backlog = inboxes.backlog("ann", each(0, 1, 2))
  expect backlog.missed == 0 and numbers(backlog) == [3]
  expect numbers(inboxes.backlog("anna", 0)) == [1]
}

test "a full inbox drops its oldest notices, and says how many" {
  extra = each(0, 1, 5)
  var inboxes = filled(max_unseen + extra)
  backlog = inboxes.backlog("ann", 0)
  expect backlog.missed == extra
  expect numbers(backlog) == List.filled_by(max_unseen, i => extra + 1 + i)
  expect inboxes.backlog("ann", extra).missed == 0

  inboxes.mark_seen("ann", 2)
  expect inboxes.backlog("ann", 0).missed == max(extra - 2, 0)
}

test "an APART from before there were books is about the two books named -" {
  var inboxes = filled(1)
  inboxes.notices.put(("ann", 1), :apart_from_before_books("bo", :dates))
  expect inboxes.backlog("ann", 0).notices
    == [(1, :apart("bo", :dates, cover.BookPair { own: "-", other: "-" }))]
}

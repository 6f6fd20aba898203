// Each designer's notices, numbered from 1, which wait until the designer says they've seen them.
import server/store
import ./revision { News, Notice }
import ./saved_news { SavedNews }

// An inbox drops its oldest notice to stay within this. One revision gives a designer at most one
// notice about each other book, so this mustn't be less than the number of books.
pub const max_unseen = 2_000

pub data NoSuchNotice {}

// The numbers of the last notice that a designer has seen, and of the last that they were given.
data Marks { seen: Int = 0, latest: Int = 0 }

pub type Inboxes {
  marks: store.Table<Text, Marks> = store.Table(),
  notices: store.Table<(Text, Int), SavedNews> = store.Table(),
}

pub Inboxes is store.Tables

// What a connection has yet to send. The `missed` notices came before these, and were dropped.
pub data Backlog { missed: Int, notices: List<(Int, News)>, latest: Int }

pub fn Inboxes.new() -> Inboxes {
  claim result.is_valid()

  Inboxes {}
}

fn Inboxes.marks_of(self, reader: Str) -> Marks { @marks.get(reader) else Marks {} }

pub fn Inboxes.latest(self, reader: Str) -> Int { @marks_of(reader).latest }

pub fn Inboxes.deliver_all(edit self, told: [Notice]) {
  // Each notice reaches its reader's inbox once and in order, and nothing else arrives.
  claim if (old self).is_valid() { @is_valid() and @received(old self, told) }

  for done, notice in told {
    invariant if (old self).is_valid() { @is_valid() and @received(old self, told[..done]) }

    @deliver(notice)
  }
}

fn Inboxes.deliver(edit self, notice: Notice) {
  marks = @marks_of(notice.reader)
  number = marks.latest + 1
  @marks.put(notice.reader, Marks { ..marks, latest: number })
  @notices.insert((notice.reader, number), SavedNews.of(notice.news))
  if number - marks.seen > max_unseen { @notices.remove((notice.reader, number - max_unseen)) }
}

// Discards the notices up to and including this number.
pub fn Inboxes.mark_seen(edit self, reader: Str, number: Int) {
  claim fails == (number > (old self).given(reader))
  claim if succeeds { @seen(reader) == max((old self).seen(reader), number) }
  claim every other: Text { other == reader or @seen(other) == (old self).seen(other) }
  claim every each: Text { @given(each) == (old self).given(each) }
  claim if (old self).is_valid() { @is_valid() and @keeps_notices_of(old self) }

  marks = @marks_of(reader)
  if number > marks.latest { fail NoSuchNotice {} }
  if number <= marks.seen { return }
  @marks.put(reader, Marks { ..marks, seen: number })
  for key in @notices.all().under(reader).through((reader, number)).keys() { @notices.remove(key) }
}

// Returns the unseen notices after the number `sent`.
pub fn Inboxes.backlog(self, reader: Str, sent: Int) -> Backlog {
  claim if @is_valid() and sent <= @given(reader) { @is_backlog(result, reader, sent) }

  Marks { seen, latest } = @marks_of(reader)
  rows = @notices.all().under(reader).after((reader, sent)).to_list()
  spec first = max(max(sent, seen), latest - 2_000) + 1
  spec numbers = rows.map(((key, _)) => key.1)
  prove every (key, _) in rows { key.0 == reader and key.1 > sent }
  prove every (key, saved) in rows { @notices.row(key) == saved }
  prove every (key, saved) in rows { @notice(reader, key.1) == saved.news() }
  prove every key: (Text, Int) {
    if key.0 == reader and key.1 > sent and @notices.row(key) is not none {
      rows.map(row => row.0).has(key)
    }
  }

  prove every i in 1..rows.size { rows[i - 1].0.1 < rows[i].0.1 }
  prove if @is_valid() and sent <= latest { numbers == range_list(first, latest + 1) } by {
    prove every (key, _) in rows { @must_keep(reader, key.1) }
    prove every number in numbers { first <= number <= latest }
    prove every number in first..=latest { @notice(reader, number) is not none }
    prove every number in first..=latest { rows.map(row => row.0).has((reader, number)) }
    prove every number in first..=latest { numbers.has(number) }
    counts_up(numbers, first, latest)
  }

  notices = rows.map(((key, saved)) => (key.1, saved.news()))
  Backlog { missed: latest - max(sent, seen) - notices.size, notices, latest }
}

// Whether nobody but this designer has had notices marked as seen since `before`.
pub fn Inboxes.only_seen_by(self, before: Inboxes, designer: Str) -> Bool {
  @marks.all_changes(before.marks, (reader, was, now) => {
    reader == designer or (now?.seen else 0) == (was?.seen else 0)
  })
}

// ## What the claims mean

// The number of the last notice that the reader has seen.
pub spec fn Inboxes.seen(self, reader: Str) -> Int { @marks.row(reader)?.seen else 0 }

// The number of notices that the reader has ever been given.
pub spec fn Inboxes.given(self, reader: Str) -> Int { @marks.row(reader)?.latest else 0 }

pub spec fn Inboxes.notice(self, reader: Str, number: Int) -> News? {
  @notices.row((reader, number))?.news()
}

// A notice has to be kept if it's unseen, and among the reader's latest 2,000.
pub spec fn Inboxes.must_keep(self, reader: Str, number: Int) -> Bool {
  max(@seen(reader), @given(reader) - 2_000) < number <= @given(reader)
}

// Each inbox has just the notices that it must keep, so there are no gaps in their numbers.
pub spec fn Inboxes.is_valid(self) -> Bool {
  (every reader: Text { 0 <= @seen(reader) <= @given(reader) }) and every reader: Text {
    every number: Int {
      (@notice(reader, number) is not none) == @must_keep(reader, number)
    }
  }
}

// Each notice in `before` is still here under its number, unless it's been seen or crowded out.
// Neither mark goes back, so a seen notice never returns, and no number is used twice.
pub spec fn Inboxes.keeps_notices_of(self, before: Inboxes) -> Bool {
  (every reader: Text {
    @seen(reader) >= before.seen(reader) and @given(reader) >= before.given(reader)
  })
    and every reader: Text {
      every number: Int {
        if number <= before.given(reader) and @must_keep(reader, number) {
          @notice(reader, number) == before.notice(reader, number)
        }
      }
    }
}

pub spec fn addressed_to(told: [Notice], reader: Str) -> [Notice] {
  told.filter(notice => notice.reader == reader)
}

// These inboxes are `before`, with each reader's part of `told` added under the next numbers.
pub spec fn Inboxes.received(self, before: Inboxes, told: [Notice]) -> Bool {
  @keeps_notices_of(before)
    and (every reader: Text {
      @seen(reader) == before.seen(reader)
        and @given(reader) == before.given(reader) + addressed_to(told, reader).size
    })
    and every reader: Text {
      every number: Int {
        if number > before.given(reader) and @must_keep(reader, number) {
          @notice(reader, number)
            == addressed_to(told, reader)[number - before.given(reader) - 1].news
        }
      }
    }
}

// The backlog has each kept notice after `sent`, in order, and counts the unseen ones that are
// gone.
spec fn Inboxes.is_backlog(self, backlog: Backlog, reader: Str, sent: Int) -> Bool {
  skipped = max(sent, @seen(reader)) + backlog.missed
  backlog.latest == @given(reader)
    and backlog.missed == max(@given(reader) - max(sent, @seen(reader)) - 2_000, 0)
    and backlog.notices.size == @given(reader) - skipped
    and every at, (number, news) in backlog.notices {
      number == skipped + 1 + at and @notice(reader, number) == news
    }
}

// A rising list that has just the numbers in a range is that range.
proof fn counts_up(numbers: [Int], first: Int, last: Int) {
  require every i in 1..numbers.size { numbers[i - 1] < numbers[i] }
  require every number in numbers { first <= number <= last }
  require every number in first..=last { numbers.has(number) }
  claim numbers == range_list(first, last + 1)

  prove every i in 0..range_list(first, last + 1).size {
    numbers.has(range_list(first, last + 1)[i])
  }

  prove every number in numbers { range_list(first, last + 1)[number - first] == number }

  same_members_sorted(numbers, range_list(first, last + 1), (a, b) => a < b)
}

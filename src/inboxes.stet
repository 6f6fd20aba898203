// Each designer's notices, numbered from 1, which wait until the designer says they've seen them.
import server/store
import ./revision { News, Notice }

// An inbox drops its oldest notice to stay within this. One revision gives a designer at most one
// notice about each other draft, so this mustn't be less than the number of drafts.
pub const max_unseen = 2_000

pub data NoSuchNotice {}

// The numbers of the last notice that a designer has seen, and of the last that they were given.
data Marks { seen: Int = 0, latest: Int = 0 }

pub type Inboxes {
  marks: store.Table<Text, Marks> = store.Table(),
  notices: store.Table<(Text, Int), News> = store.Table(),
}

pub Inboxes is store.Tables

// What a connection has yet to send. The `missed` notices came before these, and were dropped.
pub data Backlog { missed: Int, notices: List<(Int, News)>, latest: Int }

pub fn Inboxes.new() -> Inboxes { Inboxes {} }

fn Inboxes.marks_of(self, reader: Str) -> Marks { @marks.get(reader) else Marks {} }

pub fn Inboxes.latest(self, reader: Str) -> Int { @marks_of(reader).latest }

pub fn Inboxes.deliver(edit self, notice: Notice) {
  marks = @marks_of(notice.reader)
  number = marks.latest + 1
  @marks.put(notice.reader, Marks { ..marks, latest: number })
  @notices.insert((notice.reader, number), notice.news)
  if number - marks.seen > max_unseen { @notices.remove((notice.reader, number - max_unseen)) }
}

// Discards the notices up to and including this number.
pub fn Inboxes.mark_seen(edit self, reader: Str, number: Int) {
  marks = @marks_of(reader)
  if number > marks.latest { fail NoSuchNotice {} }
  if number <= marks.seen { return }
  @marks.put(reader, Marks { ..marks, seen: number })
  for key in @notices.all().under(reader).through((reader, number)).keys() { @notices.remove(key) }
}

// Returns the unseen notices after the number `sent`.
pub fn Inboxes.backlog(self, reader: Str, sent: Int) -> Backlog {
  Marks { seen, latest } = @marks_of(reader)
  rows = @notices.all().under(reader).after((reader, sent)).to_list()
  notices = rows.map(((key, news)) => (key.1, news))
  Backlog { missed: latest - max(sent, seen) - notices.size, notices, latest }
}

// Whether nobody but this designer has had notices marked as seen since `before`.
pub fn Inboxes.only_seen_by(self, before: Inboxes, designer: Str) -> Bool {
  @marks.all_changes(before.marks, (reader, was, now) => {
    reader == designer or (now?.seen else 0) == (was?.seen else 0)
  })
}

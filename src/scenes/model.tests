// A plain model of the books, which compares every pair. It shares no code with the broker.
// model_of_books.tests and model_of_connections.tests each run the broker beside it.
import ../samples { dusk, moon, sun }
import ./helpers { Inbox }

pub type Designer = ann | bo | cy

pub table Design | artwork: Str | is_moon: Bool {
  moon           | moon         | true
  dusk           | dusk         | true
  sun            | sun          | false
}

pub table Due | date: Str    | day: Int {
  first       | "2027-09-14" | 0
  last_near   | "2027-12-13" | 90
  first_far   | "2027-12-14" | 91
}

// These are in byte order.
pub table Title | word: Str {
  plain         | "-"
  dune          | "dune"
}

pub table Series | word: Str {
  no_series      | "-"
  epic           | "epic"
  saga           | "saga"
}

pub data Work { design: Design, due: Due, series: Series }

// `books` goes by title.
pub data Desk { books: List<Work?> = [none, none], inbox: Inbox = Inbox {} }

pub fn Desk.draft(edit self, title: Title, series: Series?, design: Design, due: Due) {
  @books[Int(title)] = Work {
    design,
    due,
    series: series else @books[Int(title)]?.series else :no_series,
  }
}

// One of the reader's books, and one of another designer's.
data Pair { reader: Designer, other: Designer, own: Title, theirs: Title }

// Returns the reader's pairs, by the other designer, the reader's book and the other's.
fn pairs_for(reader: Designer) -> List<Pair> {
  var pairs = List<Pair>()
  for other in Designer.all.filter(other => other != reader) {
    for own in Title.all {
      for theirs in Title.all { pairs.push(Pair { reader, other, own, theirs }) }
    }
  }

  pairs
}

fn Pair.works(self, desks: [Desk]) -> (Work, Work)? {
  (try desks[Int(@reader)].books[Int(@own)], try desks[Int(@other)].books[Int(@theirs)])
}

fn Pair.ending(self) -> Text {
  if @own is :plain and @theirs is :plain { "" } else { " {@own.word} {@theirs.word}" }
}

// Returns the first reason that the two books aren't alike, or none if they are.
fn Pair.difference(self, desks: [Desk]) -> Text? {
  (a, b) = @works(desks) else return "withdrawn"
  if a.design.is_moon != b.design.is_moon { return "looks" }
  if (a.due.day - b.due.day).abs() > 90 { return "dates" }
  if a.series == b.series and a.series is not :no_series { return "series" }
  none
}

// Returns what the reader is told of the other's book, or none if the two aren't alike.
fn Pair.resemblance(self, desks: [Desk]) -> Text? {
  if @difference(desks) is not none { return none }
  (a, b) = try @works(desks)
  "{@other.name} {b.due.date} palette,layout {if a.design == b.design { 0 } else { 311 }}{@ending()}"
}

// Returns the reader's notices, sorted and without their numbers, by comparing every pair.
pub fn news_for(reader: Designer, before: [Desk], after: [Desk]) -> List<Text> {
  var news = List<Text>()
  for pair in pairs_for(reader) {
    if pair.difference(before) is none {
      if pair.difference(after) is some(reason) {
        news.push("APART {pair.other.name} {reason}{pair.ending()}")
      }
    } else if pair.resemblance(after) is some(likeness) {
      news.push("ALIKE {likeness}")
    }
  }

  news.sorted()
}

// Returns the reader's notice of a rename, if they get one.
pub fn news_of_rename(
  reader: Designer,
  actor: Designer,
  title: Title,
  new_title: Title,
  before: [Desk],
) -> List<Text> {
  is_new_name = before[Int(actor)].books[Int(new_title)] is none
  has_lookalike = pairs_for(reader)
    .any(pair => pair.other == actor and pair.theirs == title and pair.difference(before) is none)
  if not (is_new_name and has_lookalike) { return [] }
  ["RENAMED {actor.name} {title.word} {new_title.word}"]
}

// Returns the lines of the reader's LIST, for one book or for all.
pub fn lookalikes(desks: [Desk], reader: Designer, only: Title? = none) -> List<Text> {
  pairs_for(reader)
    .filter(pair => only is none or only == pair.own)
    .filter_map(pair => pair.resemblance(desks))
    .sorted_by(line => line.contains(" 311"))
}

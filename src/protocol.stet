// The lines that a designer sends and receives. README.md describes them.
import time
import ./cover { BookPair, Likeness, Series }
import ./grid
import ./inboxes { Backlog }
import ./state { Draft, Summary }

// A color takes seven bytes with its separator, and the rest is for the words before the grid.
pub const max_line_size = 7 * grid.max_side * grid.max_side + 256

const max_name_size = 40
const no_series = "-"

pub type Request =
  | publish(book: Text, series: Series?, draft: Draft)  // With none, the book keeps its series.
  | set_series(book: Text, series: Series)
  | rename(book: Text, new_name: Text)
  | withdraw(book: Text)
  | list(only: Text?)  // one book, or all of them
  | books
  | seen(Int)

pub type BadRequest = unknown_command | bad_name | bad_date | bad_grid | bad_number

// Returns the token in a connection's first line.
pub fn parse_hello(line: [u8]) -> Text? {
  ["HELLO", token] = (try line.utf8()).words().list() else return none
  token
}

pub fn parse(line: [u8]) -> Request {
  text = line.utf8() else fail BadRequest.unknown_command
  words = text.words().list()
  match words {
    ["DRAFT", ..] => :publish(cover.plain_book, none, parse_draft(words[1..]))
    ["WITHDRAW"] => :withdraw(cover.plain_book)
    ["LIST"] => :list(none)
    ["BOOK", book, "DRAFT", ..] => :publish(parse_name(book), none, parse_draft(words[3..]))
    ["BOOK", book, "SERIES", series] => :set_series(parse_name(book), parse_series(series))
    ["BOOK", book, "SERIES", series, "DRAFT", ..] =>
      :publish(parse_name(book), parse_series(series), parse_draft(words[5..]))
    ["BOOK", book, "RENAME", new_name] => :rename(parse_name(book), parse_name(new_name))
    ["BOOK", book, "WITHDRAW"] => :withdraw(parse_name(book))
    ["BOOK", book, "LIST"] => :list(parse_name(book))
    ["BOOKS"] => :books
    ["SEEN", ..] => :seen(parse_number(words[1..]) else fail BadRequest.bad_number)
    else => fail BadRequest.unknown_command
  }
}

fn parse_name(word: Str) -> Text {
  is_spelled_right = word.bytes.all(c => c is 'a'..='z' | '0'..='9' | '-')
  if not is_spelled_right or word.size > max_name_size { fail BadRequest.bad_name }
  word
}

fn parse_series(word: Str) -> Series {
  if word == no_series { :standalone } else { :named(parse_name(word)) }
}

fn parse_draft(words: [Str]) -> Draft {
  due = time.Date.parse(words.first() else "") else fail BadRequest.bad_date
  artwork = grid.parse(words[1..]) else fail BadRequest.bad_grid
  Draft { due, artwork }
}

fn parse_number(words: [Str]) -> Int? {
  [word] = words else return none
  Int.of(try word.parse_digits(10))
}

pub fn notice_lines(backlog: Backlog) -> Text {
  var lines = ""
  if backlog.missed > 0 { lines.add("MISSED {backlog.missed}\n") }
  for (number, news) in backlog.notices {
    match news {
      :alike(likeness) => {
        lines.add("ALIKE {number} ")
        add_likeness(edit lines, likeness)
      }
      :apart(designer, reason, books) => {
        lines.add("APART {number} {designer} {reason.name}")
        end_line(edit lines, books)
      }
      :renamed(designer, old_name, new_name) =>
        lines.add("RENAMED {number} {designer} {old_name} {new_name}\n")
    }
  }

  lines
}

pub fn listing(likenesses: [Likeness]) -> Text {
  var reply = "OK {likenesses.size}\n"
  for likeness in likenesses { add_likeness(edit reply, likeness) }
  reply
}

pub fn book_lines(summaries: [Summary]) -> Text {
  var reply = "OK {summaries.size}\n"
  for book in summaries {
    series = if book.series is :named(name) { name[..] } else { no_series }
    reply.add("{book.name} {book.due} {series} {book.lookalikes}\n")
  }

  reply
}

fn add_likeness(edit lines: Text, likeness: Likeness) {
  lines.add("{likeness.designer} {likeness.due} ")
  for i, quality in likeness.qualities {
    if i > 0 { lines.push(',') }
    lines.add(quality.name)
  }

  lines.add(" {likeness.distance}")
  end_line(edit lines, likeness.books)
}

fn end_line(edit lines: Text, books: BookPair) {
  if books != cover.plain_pair { lines.add(" {books.own} {books.other}") }
  lines.push('\n')
}

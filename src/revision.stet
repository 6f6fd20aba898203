// Works out who has to be told what when one book's cover or name changes.
//
// No list of resemblances is kept. One is standing just when two latest covers resemble each other,
// so the news is the difference between what the old cover resembles and what the new one does.
import ./cover { are_alike, book_pair, BookPair, Cover, Likeness, likeness, resembles }
import ./cover_tree { contents, Tree }

// Why a resemblance ended. It's the first that's true of withdrawn, looks, dates and series.
pub type Parting = looks | dates | withdrawn | series

pub type News =
  | alike(Likeness)
  | apart(designer: Text, reason: Parting, books: BookPair)
  | renamed(designer: Text, old_name: Text, new_name: Text)

pub data Notice { reader: Text, news: News }

// `before` is none for a first draft, and `after` for a withdrawal. It makes no difference whether
// the tree has either of them, since nobody resembles themselves.
pub fn notices(tree: Tree, before: Cover?, after: Cover?) -> List<Notice> {
  proved require if before is some(was) and after is some(own) { was.designer == own.designer }

  claim tells_each_beginning(result, contents(tree), before, after)
  claim tells_each_ending(result, contents(tree), before, after)
  claim tells_only_changes(result, contents(tree), before, after)
  claim tells_nothing_twice(result, contents(tree), before, after)

  ended = if before is some(own) {
    endings(own, lookalikes_of_only(tree, own, after), after)
  } else {
    []
  }

  started = if after is some(own) {
    beginnings(own, lookalikes_of_only(tree, own, before))
  } else {
    []
  }

  ended + started
}

fn beginnings(own: Cover, others: [Cover]) -> List<Notice> {
  claim every notice in result {
    notice.news is :alike(_) and any other in others { is_between(notice, own, other) }
  }

  claim result.size == 2 * others.size
  claim every other in others {
    tells_alike(result, own, other) and tells_alike(result, other, own)
  }

  var told = List<Notice>()
  for other in others {
    told.push(Notice { reader: own.designer, news: :alike(likeness(own, other)) })
    told.push(Notice { reader: other.designer, news: :alike(likeness(other, own)) })
  }

  told
}

fn endings(own: Cover, others: [Cover], after: Cover?) -> List<Notice> {
  claim every notice in result {
    notice.news is :apart(_, reason, _) and any other in others {
      is_between(notice, own, other) and reason == right_reason(after, other)
    }
  }

  claim result.size == 2 * others.size
  claim every other in others {
    tells_apart(result, own, other, right_reason(after, other))
      and tells_apart(result, other, own, right_reason(after, other))
  }

  var told = List<Notice>()
  for other in others {
    reason = parting(after, other)
    told.push(Notice {
      reader: own.designer,
      news: :apart(other.designer, reason, book_pair(own, other)),
    })

    told.push(Notice {
      reader: other.designer,
      news: :apart(own.designer, reason, book_pair(other, own)),
    })
  }

  told
}

// Each designer who has a lookalike of `own` is told once, however many they have.
pub fn rename_notices(tree: Tree, own: Cover, new_name: Str) -> List<Notice> {
  claim every reader: Text {
    result.count(notice => notice.reader == reader)
      == if any other in contents(tree) { other.designer == reader and are_alike(own, other) } {
        1
      } else {
        0
      }
  }

  claim every notice in result { notice.news == :renamed(own.designer, own.book, new_name) }

  others = tree.lookalikes(own)
  var readers = Set<Text>(), told = List<Notice>()
  for done, other in others {
    invariant every reader: Text {
      readers.has(reader) == any each in others[..done] { each.designer == reader }
    }

    invariant every reader: Text {
      told.count(notice => notice.reader == reader) == if readers.has(reader) { 1 } else { 0 }
    }

    if readers.add(other.designer) {
      told.push(Notice { reader: other.designer, news: :renamed(own.designer, own.book, new_name) })
    }
  }

  told
}

// Returns the covers that resemble one version of a cover, but not the other.
fn lookalikes_of_only(tree: Tree, own: Cover, unlike: Cover?) -> List<Cover> {
  claim result == contents(tree).filter(other => is_only_like(own, unlike, other))

  proof filter_twice(contents(tree), own, unlike)
  tree.lookalikes(own).filter(other => not resembles_version(unlike, other))
}

fn resembles_version(version: Cover?, other: Cover) -> Bool {
  claim result == is_like(version, other)

  version is some(own) and resembles(own, other)
}

fn parting(after: Cover?, other: Cover) -> Parting {
  claim result == right_reason(after, other)

  own = after else return :withdrawn
  if cover.distance(own, other) > cover.max_distance { return :looks }
  if cover.days_apart(own, other) > cover.max_days_apart { :dates } else { :series }
}

// ## What the claims mean

// `told` is just what has to be said when a cover changes among these others.
pub spec fn is_the_news(told: [Notice], covers: [Cover], before: Cover?, after: Cover?) -> Bool {
  tells_each_beginning(told, covers, before, after)
    and tells_each_ending(told, covers, before, after)
    and tells_only_changes(told, covers, before, after)
    and tells_nothing_twice(told, covers, before, after)
}

// Both designers hear of each resemblance that starts.
spec fn tells_each_beginning(
  told: [Notice],
  covers: [Cover],
  before: Cover?,
  after: Cover?,
) -> Bool {
  every other in covers {
    if after is some(own) and is_only_like(after, before, other) {
      tells_alike(told, own, other) and tells_alike(told, other, own)
    }
  }
}

// Both designers hear of each resemblance that ends, and why.
spec fn tells_each_ending(told: [Notice], covers: [Cover], before: Cover?, after: Cover?) -> Bool {
  every other in covers {
    if before is some(own) and is_only_like(before, after, other) {
      tells_apart(told, own, other, right_reason(after, other))
        and tells_apart(told, other, own, right_reason(after, other))
    }
  }
}

// Each notice is about a resemblance that did start or end, so one that stands isn't announced.
// Nobody is given a reason that's untrue, or warned about their own cover.
spec fn tells_only_changes(told: [Notice], covers: [Cover], before: Cover?, after: Cover?) -> Bool {
  every notice in told {
    any other in covers {
      match notice.news {
        :alike(_) => after is some(own)
          and is_only_like(after, before, other)
          and is_between(notice, own, other)
        :apart(_, reason, _) => before is some(own)
          and is_only_like(before, after, other)
          and is_between(notice, own, other)
          and is_true_reason(reason, after, other)
        :renamed(..) => false
      }
    }
  }
}

spec fn tells_nothing_twice(
  told: [Notice],
  covers: [Cover],
  before: Cover?,
  after: Cover?,
) -> Bool {
  told.size
    == 2 * covers.count(other => is_only_like(after, before, other))
      + 2 * covers.count(other => is_only_like(before, after, other))
}

spec fn is_only_like(version: Cover?, unlike: Cover?, other: Cover) -> Bool {
  is_like(version, other) and not is_like(unlike, other)
}

spec fn is_like(version: Cover?, other: Cover) -> Bool {
  version is some(own) and are_alike(own, other)
}

spec fn right_reason(after: Cover?, other: Cover) -> Parting {
  match after {
    none => :withdrawn
    some(own) if cover.exact_distance(own, other) > 5_000 => :looks
    some(own) if cover.exact_days_apart(own, other) > 90 => :dates
    some(_) => :series
  }
}

spec fn is_true_reason(reason: Parting, after: Cover?, other: Cover) -> Bool {
  match reason {
    :looks => after is some(own) and cover.exact_distance(own, other) > 5_000
    :dates => after is some(own) and cover.exact_days_apart(own, other) > 90
    :series => after is some(own) and cover.in_one_series(own.series, other.series)
    :withdrawn => after is none
  }
}

spec fn is_between(notice: Notice, a: Cover, b: Cover) -> Bool {
  is_about(notice, a, b) or is_about(notice, b, a)
}

// The notice goes to the designer of `own`, and names both books.
spec fn is_about(notice: Notice, own: Cover, other: Cover) -> Bool {
  notice.reader == own.designer and match notice.news {
    :alike(about) => about.designer == other.designer and cover.names_books(about.books, own, other)
    :apart(designer, _, books) =>
      designer == other.designer and cover.names_books(books, own, other)
    :renamed(..) => false
  }
}

spec fn tells_alike(told: [Notice], reader: Cover, other: Cover) -> Bool {
  any notice in told {
    notice.reader == reader.designer
      and notice.news is :alike(about)
      and cover.describes(about, reader, other)
  }
}

spec fn tells_apart(told: [Notice], reader: Cover, other: Cover, reason: Parting) -> Bool {
  any notice in told {
    is_about(notice, reader, other) and notice.news is :apart(_, given, _) and given == reason
  }
}

proof fn filter_twice(covers: [Cover], own: Cover, unlike: Cover?) {
  claim covers.filter(other => are_alike(own, other)).filter(other => not is_like(unlike, other))
    == covers.filter(other => is_only_like(own, unlike, other))
}

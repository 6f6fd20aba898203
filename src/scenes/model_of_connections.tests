// Several connections for each designer, against a plain model of superseding and displacing.
import random
import server/scenarios { close, start }
import ./helpers {
  after_ok, come_back, counted, expect_closed, receive, send, token_of, with_server,
}
import ./model { Design, Designer, Desk, lookalikes, news_for, Title, Work }

with scenarios

data Link { name: Text, owner: Designer, is_superseded: Bool = false }

// `links` has the open connections, in the order that they signed in.
data Office { desks: List<Desk>, links: List<Link> = [], sign_ins: Int = 0 }

const colleagues: List<Designer> = [:ann, :bo]

fn Office.connect(edit self, owner: Designer) {
  @sign_ins += 1
  name = "{owner.name} {@sign_ins}"
  desk = @desks[Int(owner)]
  expect come_back(owner.name, name) == desk.inbox.unseen()
  @links.push(Link { name, owner })
  if @links.count(link => link.owner == owner) > 8 {
    earliest = @links.find_where(link => link.owner == owner) else panic("they have nine")
    expect_closed(@links.remove(earliest).name, "", "too_many_connections")
  }
}

fn Office.supersede_before(edit self, at: Int) {
  owner = @links[at].owner
  for edit earlier in @links[..at] {
    if earlier.owner == owner { earlier.is_superseded = true }
  }
}

fn Office.revise(edit self, at: Int, design: Design?) {
  Link { name, owner, is_superseded } = copy @links[at]
  line = if design is some(new) { "DRAFT 2027-09-14 {new.artwork}" } else { "WITHDRAW" }
  if is_superseded {
    _ = @links.remove(at)
    return expect_closed(name, "{line}\n", "superseded")
  }

  @supersede_before(at)
  before = copy @desks
  @desks[Int(owner)].books[Int(Title.plain)] =
    design.map(new => Work { design: new, due: :first, series: :no_series })
  own_notices = after_ok(send(name, line))
  for reader in colleagues {
    heard = @links
      .filter(link => link.owner == reader)
      .map(link => if link.name == name { copy own_notices } else { receive(link.name) })
    news = news_for(reader, before, @desks)
    @desks[Int(reader)].inbox.hear(heard[0], news)
    expect heard.all(lines => lines == heard[0])
  }
}

fn Office.rename_to_same_name(edit self, at: Int) {
  Link { name, owner, is_superseded } = copy @links[at]
  line = "BOOK - RENAME -"
  if is_superseded {
    _ = @links.remove(at)
    expect_closed(name, "{line}\n", "superseded")
  } else if @desks[Int(owner)].books[Int(Title.plain)] is none {
    expect send(name, line) == "ERR no_such_book\n"
  } else {
    @supersede_before(at)
    expect send(name, line) == "OK\n"
  }
}

fn Office.make_move(edit self, edit rng: random.Rng) {
  at = rng.below(@links.size)
  Link { name, owner, .. } = copy @links[at]
  match rng.below(52) {
    0..=8 => @revise(at, rng.choice(Design.all))
    9..=12 => @revise(at, none)
    13..=15 => expect send(name, "DRAFT 2027-02-30 102040") == "ERR bad_date\n"
    16..=18 => {
      edit desk = @desks[Int(owner)]
      desk.inbox.seen = desk.inbox.notices.size
      expect send(name, "SEEN {desk.inbox.seen}") == "OK\n"
    }
    19..=21 => close(@links.remove(at).name)
    22 => {
      start([])
      @links.clear()
    }
    23 => {
      expect_closed("stranger", "HELLO {token_of(owner.name)}-or-so\n", "bad_token")
      close("stranger")
    }
    24..=27 => @rename_to_same_name(at)
    else => @connect(owner)
  }
}

test "each of a designer's connections is treated just as a plain model treats it" {
  var rng = random.new(each(1, 2, 3))
  with_server(() => {
    var office = Office { desks: Designer.all.map(_ => Desk {}) }
    for _ in 0..150 {
      for owner in colleagues {
        if office.links.all(link => link.owner != owner) { office.connect(owner) }
      }

      office.make_move(edit rng)

      // Each connection is still open, has been sent nothing more, and may list.
      for link in office.links {
        expect send(link.name, "LIST") == counted(lookalikes(office.desks, link.owner))
      }
    }
  })
}

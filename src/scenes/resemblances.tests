// Both designers hear when two books start or stop being alike, and LIST shows those that are.
import tasks
import server/scenarios { wait }
import ../samples { dusk, moon, sun }
import ./helpers {
  after_ok, change, counted, dusk_draft, Inbox, moon_draft, receive, send, sun_draft,
  with_ann_and_bo, with_everyone,
}

with scenarios

test "both designers hear when their covers meet, only once, and again when they part" {
  with_everyone(() => {
    expect send("cy", "DRAFT 2028-09-14 {moon}") == "OK\n"
    expect send("ann", moon_draft) == "OK\n"
    wait(2h)

    expect send("bo", "DRAFT 2027-10-05 {dusk}")
      == "OK\nALIKE 1 ann 2027-09-14 palette,layout 311\n"
    expect receive("ann") == "ALIKE 1 bo 2027-10-05 palette,layout 311\n"

    expect send("bo", moon_draft) == "OK\n"
    expect send("ann", dusk_draft) == "OK\n"

    expect send("ann", sun_draft) == "OK\nAPART 2 bo looks\n"
    expect receive("bo") == "APART 2 ann looks\n"
    expect receive("cy") == ""
  })
}

test "plain covers match in layout, gain a quality in silence, and part on the 91st day" {
  with_ann_and_bo(() => {
    expect send("ann", "DRAFT 1999-12-31 ffffff") == "OK\n"
    expect send("bo", "DRAFT 2000-03-30 ffffcc") == "OK\nALIKE 1 ann 1999-12-31 layout 4000\n"
    expect receive("ann") == "ALIKE 1 bo 2000-03-30 layout 4000\n"

    expect send("bo", "DRAFT 2000-03-30 ffffff") == "OK\n"
    expect receive("ann") == ""
    expect send("ann", "LIST") == "OK 1\nbo 2000-03-30 palette,layout 0\n"

    expect send("bo", "DRAFT 2000-03-31 ffffff") == "OK\nAPART 2 ann dates\n"
    expect receive("ann") == "APART 2 bo dates\n"
  })
}

// With `only: []` there are no faults, and just the order of the server's tasks changes.
test "designers who publish at once each hear of the others once" {
  with_everyone(() => {
    designers = ["ann", "bo", "cy"]
    replies = simulate(only: [], () => tasks.map(designers, designer => send(designer, moon_draft)))
    for i, designer in designers {
      lines = (replies[i] + receive(designer)).lines()
        .map(line => line.words().list().first_items(3).join(" "))
      others = designers.filter(other => other != designer)
      expect lines == ["OK", "ALIKE 1 {others[0]}", "ALIKE 2 {others[1]}"]
        or lines == ["OK", "ALIKE 1 {others[1]}", "ALIKE 2 {others[0]}"]
    }
  })
}

test "notices name both books, and a change to one book leaves the others alone" {
  with_everyone(() => {
    change("bo", moon_draft)
    change(
      "ann",
      "BOOK dune DRAFT 2027-10-05 {dusk}",
      ann: "ALIKE 1 bo 2027-09-14 palette,layout 311 dune -",
      bo: "ALIKE 1 ann 2027-10-05 palette,layout 311 - dune",
    )

    change("ann", "BOOK 1984 DRAFT 2027-10-05 {sun}")
    change("ann", "WITHDRAW")
    expect send("ann", "BOOKS") == "OK 2\n1984 2027-10-05 - 0\ndune 2027-10-05 - 1\n"
    change(
      "ann",
      "BOOK dune WITHDRAW",
      ann: "APART 2 bo withdrawn dune -",
      bo: "APART 2 ann withdrawn - dune",
    )
  })
}

fn white_bar_on(black: Str) -> Text {
  List.filled_by(9, row => if row == 2 { "ffffff" } else { black }).join(" ")
}

test "colors are taken as sent, so one design in two blacks raises no warning" {
  with_everyone(() => {
    change("ann", "DRAFT 2027-09-14 {white_bar_on("000000")}")
    change("bo", "DRAFT 2027-09-14 {white_bar_on("231f20")}")
    expect send("ann", "LIST") == "OK 0\n"
    change(
      "bo",
      "DRAFT 2027-09-14 {white_bar_on("000000")}",
      ann: "ALIKE 1 bo 2027-09-14 palette,layout 0",
      bo: "ALIKE 1 ann 2027-09-14 palette,layout 0",
    )
  })
}

// ## LIST

test "LIST gives the lookalikes of the latest draft, closest first" {
  with_everyone(() => {
    _ = send("bo", "DRAFT 2027-10-05 {dusk}")
    _ = send("cy", moon_draft)
    expect send("ann", "LIST") == "OK 0\n"

    _ = send("ann", moon_draft)
    expect send("ann", "LIST")
      == "OK 2\ncy 2027-09-14 palette,layout 0\nbo 2027-10-05 palette,layout 311\n"

    _ = send("cy", sun_draft)
    _ = send("bo", "WITHDRAW")
    expect receive("ann") == "APART 3 cy looks\nAPART 4 bo withdrawn\n"
    expect send("ann", "LIST") == "OK 0\n"
  })
}

test "a designer's own books are never alike, and LIST has a line for each pair that is" {
  with_everyone(() => {
    change("ann", "BOOK emma {moon_draft}")
    change("ann", "BOOK dune {dusk_draft}")
    change("ann", moon_draft)
    expect send("ann", "LIST") == "OK 0\n"

    var bo = Inbox {}, ann = Inbox {}
    bo.hear(after_ok(send("bo", moon_draft)), [
      "ALIKE ann 2027-09-14 palette,layout 0",
      "ALIKE ann 2027-09-14 palette,layout 0 - emma",
      "ALIKE ann 2027-09-14 palette,layout 311 - dune",
    ])

    ann.hear(receive("ann"), [
      "ALIKE bo 2027-09-14 palette,layout 0",
      "ALIKE bo 2027-09-14 palette,layout 0 emma -",
      "ALIKE bo 2027-09-14 palette,layout 311 dune -",
    ])

    _ = after_ok(send("cy", "BOOK dune {moon_draft}"))
    _ = receive("ann")
    lines: List<Text> = [
      "bo 2027-09-14 palette,layout 0",
      "bo 2027-09-14 palette,layout 0 emma -",
      "cy 2027-09-14 palette,layout 0 - dune",
      "cy 2027-09-14 palette,layout 0 emma dune",
      "bo 2027-09-14 palette,layout 311 dune -",
      "cy 2027-09-14 palette,layout 311 dune dune",
    ]

    expect send("ann", "LIST") == counted(lines)
    expect send("ann", "BOOK dune LIST") == counted(lines[4..])
    expect send("ann", "BOOK - LIST") == counted([lines[0], lines[2]])
  })
}

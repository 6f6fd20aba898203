test "any bytes after a command are read or refused, without a panic" (rest: List<u8>) {
  command = each(
    "",
    "DRAFT ",
    "DRAFT 2027-09-14 ",
    "DRAFT 2027-09-14 000000,",
    "SEEN ",
    "HELLO ",
    "BOOK ",
    "BOOK a ",
    "BOOK a DRAFT ",
    "BOOK a SERIES ",
    "BOOK a SERIES b DRAFT ",
    "BOOK a RENAME ",
  )
  line = concat([command, rest])
  _ = parse_hello(line)
  _ = parse(line) catch _ { return }
}

test "words may be separated by any spaces, and a command takes no extra ones" {
  expect parse("  SEEN \t 7 ") == :seen(7)
  expect parse(each("", "list", "LIST all", "WITHDRAW bo")) fails :unknown_command
}

test "a name has 1 to 40 lowercase letters, digits and hyphens" {
  good = each("-", "--", "az-09", "a".repeat(40))
  expect parse("BOOK {good} WITHDRAW") == :withdraw(good)
  expect parse("BOOK a RENAME {good}") == :rename("a", good)

  bad = each("Dune", "a_b", "a.b", "`", "\{", "/", ":", "é", "a".repeat(41))
  expect parse(
    "BOOK {bad} {each("WITHDRAW", "LIST", "DRAFT", "SERIES a", "SERIES a DRAFT", "RENAME a")}"
  ) fails :bad_name
  expect parse("BOOK a SERIES {bad}{each("", " DRAFT")}") fails :bad_name
  expect parse("BOOK a RENAME {bad}") fails :bad_name
}

test "any other line that begins with BOOK is an unknown command, even if its name is bad" {
  rest = each(
    "",
    "a",
    "LIST",
    "A list",
    "A LIST all",
    "a WITHDRAW b",
    "a SEEN 0",
    "a BOOK b LIST",
    "A SERIES",
    "a SERIES B LIST",
    "a SERIES DRAFT 2027-09-14 000000",
    "A RENAME",
    "a RENAME B c",
    "a SERIES b RENAME c",
  )
  expect parse("BOOK {rest}") fails :unknown_command
  expect parse("BOOKS a") fails :unknown_command
}

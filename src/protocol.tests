test "any bytes after a command are read or refused, without a panic" (rest: List<u8>) {
  command = each("", "DRAFT ", "DRAFT 2027-09-14 ", "DRAFT 2027-09-14 000000,", "SEEN ", "HELLO ")
  line = concat([command, rest])
  _ = parse_hello(line)
  _ = parse(line) catch _ { return }
}

test "words may be separated by any spaces, and a command takes no extra ones" {
  expect parse("  SEEN \t 7 ") == :seen(7)
  expect parse(each("", "list", "LIST all", "WITHDRAW bo")) fails :unknown_command
}

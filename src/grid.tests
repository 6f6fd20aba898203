test "a grid is read row by row, in either case" {
  grid = parse(["000000,ff8001", "FFFFFF,0a0B0c"]) else panic("it's a grid")
  expect (grid.width, grid.height) == (2, 2)
  expect grid.colors[1] == Color { red: 255, green: 128, blue: 1 }
  expect grid.colors[3] == Color { red: 10, green: 11, blue: 12 }
}

test "a color is exactly six hex digits" {
  expect parse([each("", "fff", "fffffff", "#fffff", "+fffff", "ffgfff", "ffffff,", "ffffé")])
    is none
}

test "a grid has rows, all of one length" {
  expect parse([]) is none
  expect parse(["000000,000000", "000000"]) is none
  expect parse(["000000", "000000,000000"]) is none
}

test "each side may have up to 64 cells" {
  width = each(1, 64, 65)
  height = each(1, 64, 65)
  row = "123456" + ",123456".repeat(width - 1)
  expect (parse(List.filled(height, row[..])) is none) == (width == 65 or height == 65)
}

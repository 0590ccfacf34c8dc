type Hundredths = Decimal(2)

fn first_number(text: Str) -> Hundredths {
  sheet = parse(text, "price")
  row = sheet.rows.first() else fail Mistake { line: 1, message: "no rows" }
  if row.cells.is_empty() { fail row.mistake("no columns") }
  sheet.number<Hundredths>(row, 0, 0, 2000)
}

test "cells are trimmed, and blank rows keep their line numbers" {
  sheet = parse("\u{feff}name, price\r\n\r\n,\r\n\"oats, rolled\", 2\r\n", "price")
  expect sheet.header == Row { line: 1, label: "name", cells: ["price"] }
  expect sheet.rows == [Row { line: 4, label: "oats, rolled", cells: ["2"] }]
}

test "a Danish sheet has semicolons and decimal commas" {
  expect first_number("name,price\noats,1.55") == 1.55
  expect first_number("navn;pris\nhavre;1,55") == 1.55
}

test "a thousands separator is never taken for a decimal mark" {
  expect first_number("navn;pris\nhavre;1.000") fails Mistake { line: 2, .. }
  expect first_number("name,price\noats,\"1,000\"") fails Mistake { line: 2, .. }
}

test "a number is in range, and isn't rounded" {
  cell = each("", "cheap", "-0.01", "2000.01", "1.555", "1e99")
  expect first_number("name,price\noats,{cell}") fails Mistake { line: 2, .. }
}

test "a sheet's shape is checked" {
  expect parse(" \n", "price") fails Mistake { line: 1, message: "the file is empty" }
  expect parse("name,a,b\nx,1", "price") fails Mistake {
    line: 2,
    message: "expected 3 cells, but found 2",
  }

  expect parse("name,Æ,æ", "price") fails Mistake { line: 1, message: "\"æ\" is listed twice" }
  expect parse("name,,b", "price") fails Mistake { line: 1, message: "a name is missing" }
  expect parse("name,\"a\nb\"", "price") fails Mistake { line: 1, .. }
  expect parse("name,a\nx,\"1", "price") fails Mistake { line: 2, .. }
}

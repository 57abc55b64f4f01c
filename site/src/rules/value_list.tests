// Each row is written as its name and its email, with "-" for a box that isn't listed.
fn read(text: Str, turns: Turns? = 3) -> List<Text> {
  ValueList(text).rows(turns).map(row => "{row.get(:name) else "-"}|{row.get(:email) else "-"}")
}

test "the heading names one box or both, in either order and any case" {
  expect read("Name,Email\na,b") == ["a|b"] and read(" eMAIL , name \na,b") == ["b|a"]
  expect read("NAME\na") == ["a|-"] and read("Email\na") == ["-|a"]
  expect read("") fails ListFault.no_heading
  expect read("Phone\n1") fails ListFault.unknown_heading("Phone")
  expect read("Name,\na,") fails ListFault.unknown_heading("")
  expect read("Name,name\na,b") fails ListFault.repeated_heading(:name)
}

test "cells are split as the heading's are, with no quoting" {
  expect read("email\tNAME\nk@x\tKing, Ada") == ["King, Ada|k@x"]
  expect read("Name\n King, Ada ") == ["King, Ada|-"]
  expect read("Name,Email\n\"a, b\"\nZoë O'Neil,\n,") == ["\"a|b\"", "Zoë O'Neil|", "|"]
  expect read("Name\tEmail\na,b") fails ListFault.wrong_cells(2, 1, 2)
}

test "blank lines are skipped, but are counted in a line's number" {
  expect read("\r\nName\tEmail\r\n \r\na\tb\r\n\t\r\n") == ["a|b"]
  expect read("Name,Email\na,b\n\na,b,c") fails ListFault.wrong_cells(4, 3, 2)
  expect read("\n\nName,Email\na") fails ListFault.wrong_cells(4, 1, 2)
}

test "there are 1 to 50 rows" {
  expect read("Name\n \n") fails ListFault.no_rows
  expect read("Name" + "\na\n".repeat(50)).size == 50
  expect read("Name" + "\na".repeat(51)) fails ListFault.too_many_rows(51)
}

test "a cell can have the turn's number, and a lone row that does is played as often as asked" {
  expect read("Name,Email\nQA \{n},\{n}@\{n}") == ["QA 1|1@1", "QA 2|2@2", "QA 3|3@3"]
  expect read("Name\na\n\nb\{n}", turns: none) == ["a|-", "b2|-"]
  expect read("Name\n\{N}") == ["\{N}|-"]
  expect read("Name\n\{n}", turns: none) fails ListFault.no_turns
}

test "a value has at most 28 characters, once it has its number" {
  expect read("Name\n  {"é".repeat(28)}  ") == ["{"é".repeat(28)}|-"]
  expect read("Name,Email\na,{"b".repeat(29)}") fails ListFault.too_long(2, :email, 29)
  expect read("Name\n{"a".repeat(27)}\{n}", turns: 9).size == 9
  expect read("Name\n{"a".repeat(27)}\{n}", turns: 10) fails ListFault.too_long(2, :name, 29)
}

test "a control character is refused, even at the edge of a cell" {
  cell = each("a\tb", "a\t", "\u{0}", "a\u{1f}", "a\rb", "\u{7f}", "a\u{85}", "\u{9f}")
  expect read("Name\n{cell}") fails ListFault.control_character(2)
  expect read("Name,Email\na,b\na,{cell}") fails ListFault.control_character(3)
}

test "the heading is judged first, then the number of rows, and then each row in order" {
  expect read("Phone") fails ListFault.unknown_heading("Phone")
  expect read("Name,Email" + "\na".repeat(51)) fails ListFault.too_many_rows(51)
  expect read("Name,Email\n{"a".repeat(30)},b\na") fails ListFault.too_long(2, :name, 30)
}

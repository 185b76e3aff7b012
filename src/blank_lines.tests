test "blank lines before the header or after the last row aren't gaps" {
  expect first_gap(each("", " \n\n", "x", "\u{feff}\t\r\n\r\nx\r\n1\r\n\r\n ")) is none
}

test "a gap's number counts every line before it" {
  expect first_gap("\n \n\"two\nlines\"\n\t\n1\n\n2") == 5
}

test "a line isn't blank inside quotes, or if it has anything but spaces and tabs" {
  line = each("\"\"", "\" \"", "\"\n \n\"", "\"\"\"\n\n\"", "\u{a0}", "\u{c}", "\r ")
  expect first_gap("x\n{line}\n1\n") is none
}

test "stray spaces are dropped, and a note is one line" {
  expect Note.parse("  Owes the party   40 crowns. ")?.text == "Owes the party 40 crowns."
  expect Note.parse("\u{3000}one\r\ntwo\tthree\n")?.text == "one two three"
  expect Note.parse(each("", "   ", "\n\u{a0}")) is none
}

test "a note has at most 200 characters, not counting stray spaces" {
  letter = each("e", "é", "e\u{301}", "鐘")
  expect Note.parse("  {letter.repeat(200)}  ")?.text == letter.repeat(200)
  expect Note.parse(letter.repeat(201)) fails :too_long
}

test "a note can't send commands to the terminal" {
  expect Note.parse(each("a\x1b[2J", "a\x00", "a\u{2028}b", "a\u{202e}b")) fails :unprintable
}

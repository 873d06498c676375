test "only an Esc that's followed by another is changed" {
  (typed, joined) = each(
    ("", ""),
    ("b\x1b", "b\x1b"),
    ("\x1bb\x1b[D", "\x1bb\x1b[D"),
    ("\x1b\x1b[D\x1b\x1b\x1bOD", "\x1b\x1b[D\x1b\x1bOD"),
    ("\x1b\x1bbd", "\x1bbd"),
    ("b\x1b\x1b", "b\x1b\x00"),
    ("\x1b\x1b\x1b", "\x1b\x00"),
  )
  expect join_escapes(typed.bytes) == joined.bytes
}

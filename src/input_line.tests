test "the command may be in either case, with any spaces around it" {
  command_word = each("/fix", "/FIX", "/fIx")
  (before, after) = (each("", " ", "\t\u{a0}"), each(" ", "  ", "\t", "\u{a0}"))
  expect after_command("{before}{command_word}{after}a = b {after}") == "a = b"
  expect after_command("{before}{command_word}{each("", after)}") == ""
}

test "a line that only resembles the command is a reply" {
  expect after_command(each("/fixed", "/fix=1", "/fixé", "/fié", "/fi", "fix a", "a /fix", ""))
    is none
}

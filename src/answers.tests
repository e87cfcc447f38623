test "a number has to be whole and in range" {
  kind = Kind.number(-2, 40)
  expect read_answer(kind, "-2") == :number(-2) and read_answer(kind, " 40 ") == :number(40)
  expect read_answer(
    kind,
    each("-3", "41", "", "1.5", "1 2", "ten", "9".repeat(30)),
  ) fails :wrong_kind
}

test "yes, no and options are read in either case" {
  expect read_answer(:yes_no, each("yes", "Y", "Yes")) == :yes_no(true)
  expect read_answer(:yes_no, each("no", "N")) == :yes_no(false)
  expect read_answer(:yes_no, "1") fails :wrong_kind
  expect read_answer(:one_of(["own", "Rent"]), "rENT") == :words("Rent")
  expect read_answer(:one_of(["own", "Rent"]), "ren") fails :wrong_kind
}

test "a text is trimmed, and can't be blank" {
  expect read_answer(:text, " José #2 ") == :words("José #2")
  expect read_answer(:text, each("", " \t", "\u{a0}")) fails :wrong_kind
}

test "a code is accepted just where it's allowed, and is never a text" {
  kind = each(Kind.text, :yes_no, :number(0, 9), :one_of(["unknown", "refused"]))
  (typed, meant) = each(
    ("/unknown", Nonresponse.unknown),
    (" /U\u{a0}", :unknown),
    ("/ReFused\t", :refused),
    ("/r", :refused),
  )
  nonresponses = Nonresponse.all.filter(_ => each(false, true))
  question = Question { name: "a", kind, nonresponses, line: 1 }
  if nonresponses.has(meant) {
    expect read_reply(question, typed) == :nonresponse(meant)
  } else {
    expect read_reply(question, typed) fails :code_not_allowed(meant)
  }
}

test "a code has to be the whole answer" {
  typed = each("/rex", "/un", "/", "/ u", "//u", "/u /r", "n/r", "unknown", "refused")
  question = Question { name: "a", kind: :text, nonresponses: [:unknown, :refused], line: 1 }
  if typed.starts_with("/") {
    expect read_reply(question, typed) fails :slash
  } else {
    expect read_reply(question, typed) == :answer(:words(typed))
  }
}

test "a text has no control character but a tab, once the spaces around it are dropped" {
  for code in 0..0x3100 {
    char = Char.of(u32(code)) else continue
    is_barred = unicode.category(char) is :control and char != '\t'
    expect (read_answer(:text, "a{char}b") fails) == is_barred
    expect (read_answer(:text, "a{char}") fails) == (is_barred and not char.is_space())
    expect (read_answer(:text, "{char}/a") fails) == (is_barred or char.is_space() or char == '/')
  }
}

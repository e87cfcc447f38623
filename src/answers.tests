test "a number has to be whole and in range" {
  kind = Kind.number(-2, 40)
  expect read_answer(kind, "-2") == :number(-2) and read_answer(kind, " 40 ") == :number(40)
  expect read_answer(kind, each("-3", "41", "", "1.5", "1 2", "ten", "9".repeat(30))) is none
}

test "yes, no and options are read in either case" {
  expect read_answer(:yes_no, each("yes", "Y", "Yes")) == :yes_no(true)
  expect read_answer(:yes_no, each("no", "N")) == :yes_no(false)
  expect read_answer(:yes_no, "1") is none
  expect read_answer(:one_of(["own", "Rent"]), "rENT") == :words("Rent")
  expect read_answer(:one_of(["own", "Rent"]), "ren") is none
}

test "a text is trimmed, and can't be blank" {
  expect read_answer(:text, " José #2 ") == :words("José #2")
  expect read_answer(:text, each("", " \t", "\u{a0}")) is none
}

test "a code is accepted just where it's allowed, and is never a text" {
  kind = each(Kind.text, :yes_no, :number(0, 9), :one_of(["unknown", "refused"]))
  (typed, meant) = each(
    ("/unknown", Nonresponse.unknown),
    (" /U\u{a0}", :unknown),
    ("/ReFused\t", :refused),
    ("/r", :refused),
  )
  nonresponses = Nonresponse.all.filter(_ => each(false, true))
  reply = read_reply(Question { name: "a", kind, nonresponses, line: 1 }, typed)
  if nonresponses.has(meant) { expect reply == :nonresponse(meant) } else { expect reply is none }
}

test "a code has to be the whole answer" {
  typed = each("/rex", "/un", "/", "/ u", "//u", "/u /r", "n/r", "unknown", "refused")
  question = Question { name: "a", kind: :text, nonresponses: [:unknown, :refused], line: 1 }
  expected: Reply? = if typed.starts_with("/") { none } else { :answer(:words(typed)) }
  expect read_reply(question, typed) == expected
}

test "a text has no control character but a tab, once the spaces around it are dropped" {
  for code in 0..0x3100 {
    char = Char.of(u32(code)) else continue
    is_barred = unicode.category(char) is :control and char != '\t'
    expect (read_answer(:text, "a{char}b") is none) == is_barred
    expect (read_answer(:text, "a{char}") is none) == (is_barred and not char.is_space())
    expect (read_answer(:text, "{char}/a") is none) == (is_barred or char.is_space() or char == '/')
  }
}

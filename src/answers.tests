test "a number has to be whole and in range" {
  kind = Kind.number(-2, 40)
  expect read_answer(kind, "-2") == :number(-2) and read_answer(kind, " 40 ") == :number(40)
  expect read_answer(kind, each("-3", "41", "", "1.5", "1 2", "ten", "9".repeat(30))) is none
}

test "yes, no and options are read in either case" {
  expect read_answer(:yes_no, each("yes", "Y", "Yes")) == :yes_no(true)
  expect read_answer(:yes_no, each("no", "N")) == :yes_no(false)
  expect read_answer(:yes_no, "1") is none
  expect read_answer(:one_of(["own", "Rent"]), "rENT") == :words("Rent")
  expect read_answer(:one_of(["own", "Rent"]), "ren") is none
}

test "a text is trimmed, and can't be blank" {
  expect read_answer(:text, " José #2 ") == :words("José #2")
  expect read_answer(:text, each("", " \t", "\u{a0}")) is none
}

import ./parser

const source = """
  ask note text "?"
  ask size members 0..5 "?"
  for each member
    ask works yes/no "?"
  end
  """

test "every question is listed for the household or for each member" {
  given = Map<Slot, Reply>.of_pairs([
    (Slot { question: 1, member: none }, :answer(:number(2))),
    (Slot { question: 2, member: 2 }, :answer(:yes_no(false))),
  ])
  expect json.encode(of_interview("H1", parser.parse(source), given))
    == `{"household":"H1","answers":`
      + `{"note":{"status":"skipped"},"size":{"status":"answered","value":2}},"members":[`
      + `{"member":1,"answers":{"works":{"status":"skipped"}}},`
      + `{"member":2,"answers":{"works":{"status":"answered","value":false}}}]}`
}

test "no text can pass for a skipped question, and a skipped size leaves no members" {
  text = each("skipped", "unknown", "refused", "null", `"},"x":{"status":"skipped`, "\u{1b}[2J")
  given = Map<Slot, Reply>.of_pairs([(Slot { question: 0, member: none }, :answer(:words(text)))])
  saved = json.decode<Results>(of_interview("H1", parser.parse(source), given).file_text())
  expect saved.answers["note"] == :answered(Answered { value: :words(text) })
  expect saved.answers["size"] == :skipped and saved.members.is_empty()
}

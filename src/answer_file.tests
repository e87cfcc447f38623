import ./parser

fn entries_in(text: Str) -> Map<Slot, Entry> {
  questionnaire = parser.parse("""
    ask size members 0..5 "?"
    for each member
      ask job text "?"
    end
    """)
  parse(text, questionnaire)
}

fn mistake_in(text: Str) -> Mistake? {
  _ = entries_in(text) catch mistake { return mistake }
  none
}

test "answers come in any order, and a text is the whole rest of its line" {
  expect entries_in("# A comment\n\n  job[2]= a = b # c \nsize = 2") == Map.of_pairs([
    (Slot { question: 1, member: 2 }, Entry { typed: "a = b # c", line: 3 }),
    (Slot { question: 0, member: none }, Entry { typed: "2", line: 4 }),
  ])
}

test "a bad line is refused" {
  (line, message) = each(
    ("2", "expected `name = answer`"),
    ("age = 2", "no question is named `age`"),
    ("size[1] = 2", "`size` is asked of the household, not of a member"),
    ("job = cook", "`job` needs a member's number, as in `job[1]`"),
    ("job[0] = cook", "`job` needs a member's number, as in `job[1]`"),
    ("job[1] = cook", "`job[1]` is already answered on line 1"),
    ("job[2] =", "`job[2]` has to be some text"),
    ("size = 6", "`size` has to be a whole number from 0 to 5"),
  )
  expect mistake_in("job[1] = cook\n{line}") == Mistake { line: 2, message }
}

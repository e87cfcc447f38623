import ./meaning { Meaning }
import ./parser
import ./plan { Plan }

test "a sum and a count follow from the answers, as those change" {
  parsed = parser.parse("""
    ask size members 0..2 "?"
    for each member
      ask pay number 1..9 "?"
    end
    if sum(pay where pay > 2) > count(pay < 9) + 5 stop
    """)
  :jump(jump) = parsed.statements[4].action else panic("that's the last line")
  var meaning = Meaning(parsed, Plan(max_steps: 1000))
  stops = meaning.formula(jump.condition else panic("it has an if"), none)
  var trial = Trial(meaning.formulas, max_steps: 0)
  expect trial.holds(stops) fails TooMuchWork {}

  trial.steps_left = 100_000
  for size in 0..=2 {
    trial.set_answer(parsed.roster_slot(), size)
    for both in 0..81 {
      pays = [1 + both / 9, 1 + both % 9]
      for before, pay in pays {
        trial.set_answer(Slot { question: 1, member: before + 1 }, pay)
      }

      given = pays[..size]
      expect trial.holds(stops)
        == (given.filter(pay => pay > 2).sum() > given.count(pay => pay < 9) + 5)
    }
  }

  trial.forget_answers()
  expect not trial.holds(stops) and trial.answer(Slot { question: 1, member: 2 }) == :number(1)
}

test "a household has the fewest members that its script allows, until it's given a size" {
  parsed = parser.parse(`ask size members 2..9 "?"`)
  meaning = Meaning(parsed, Plan(max_steps: 0))
  var trial = Trial(meaning.formulas, max_steps: 0)
  expect trial.member_count() == 2
  trial.set_answer(parsed.roster_slot(), 7)
  expect trial.member_count() == 7
}

test "a ration holds steps back, and loses none of them" {
  parsed = parser.parse(`ask a text "?"`)
  meaning = Meaning(parsed, Plan(max_steps: 0))
  var trial = Trial(meaning.formulas, max_steps: 10)
  trial.begin_ration(4)
  trial.spend_steps(3)
  expect trial.spend_steps(2) fails TooMuchWork {}
  trial.end_ration()

  // A ration can't add to what's left.
  trial.begin_ration(99)
  trial.spend_steps(7)
  trial.end_ration()
  expect not trial.has_steps()
}

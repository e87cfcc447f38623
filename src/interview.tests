import random
import ./checker
import ./input_line
import ./model { Key, Sample, sample_count }
import ./parser

fn start(source: Str) -> Interview { Interview(checker.check_script(parser.parse(source))) }

// Gives the answers in order, and returns all that was asked and said.
fn transcript(source: Str, typed: [Text]) -> Text {
  var interview = start(source), lines = List<Text>(), used = 0
  loop {
    match interview.next_turn() {
      :ask(slot, prompt) => {
        lines.push("{interview.script.name_of(slot)}: {prompt}")
        interview.answer(typed[used])
        used += 1
      }
      :say(text) => lines.push(text)
      :finished => return lines.join("\n")
    }
  }
}

const farmers = """
  ask size members 0..5 "How many?"
  for each member
    ask name text "Name of member \{member}?"
    ask age number 0..120 "How old is \{name}?"
  end
  for each member
    if age < 15 next
    ask work one of farm, shop, no "What does \{name} do?"
  end
  say "Farmers: \{count(age >= 15 and work == farm)}. Any children: \{any(age < 15)}."
  """

test "each member is asked in turn, and a child skips the job question" {
  expect transcript(farmers, ["2", "Bo", "9", "Ann", "40", "farm"]) == """
    size: How many?
    name[1]: Name of member 1?
    age[1]: How old is Bo?
    name[2]: Name of member 2?
    age[2]: How old is Ann?
    work[2]: What does Ann do?
    Farmers: 1. Any children: yes.
    """
}

test "a loop may run zero times" {
  expect transcript(farmers, ["0"]) == "size: How many?\nFarmers: 0. Any children: no."
}

test "an answer that doesn't fit leaves the question open" {
  var interview = start(farmers)
  first = interview.next_turn()
  expect interview.answer("6") fails :wrong_kind
  expect interview.given.is_empty()
  expect interview.next_turn() == first
}

test "a question that's skipped or still to come isn't asked, and `asked` can be a name" {
  source = """
    ask asked yes/no "\{asked(asked)}"
    if asked goto done
    ask why text "?"
    done:
    say "\{asked (asked)} \{asked(why)}"
    """
  expect transcript(source, ["yes"]) == "asked: no\nyes no"
}

// Gives the answers in order, and stops at the next question.
fn paused(source: Str, typed: [Text]) -> Interview {
  var interview = start(source)
  for text in typed {
    while interview.next_turn() is :say(_) {}
    interview.answer(text)
  }

  while interview.next_turn() is :say(_) {}
  interview
}

fn Interview.correct_line(edit self, line: Str) -> Correction {
  (slot, typed) = input_line.parse_line(line, @script)
  @correct(slot, typed)
}

test "a correction is made just if the questions that have replies still come first" {
  (replies, line, expected, asked_next) = each(
    ("2 Bo 9 Ann 40", "age[1] = 14", Correction.changed, "work[2]"),
    ("2 Bo 9 Ann 40", "age[1] = 121", :unfit(:wrong_kind), "work[2]"),
    ("2 Bo 9 Ann 40", "age[1] = /u", :unfit(:code_not_allowed(:unknown)), "work[2]"),
    // These are skipped, open and still to come.
    ("2 Bo 9 Ann 40", "work[1] = farm", :not_asked, "work[2]"),
    ("2 Bo 9 Ann 40", "work[2] = farm", :not_asked, "work[2]"),
    ("2 Bo 9", "age[2] = 40", :not_asked, "name[2]"),
    // No jump has depended on the age yet.
    ("2 Bo 9 Ann", "age[1] = 40", :changed, "age[2]"),
    // Only the open question is otherwise.
    ("2 Bo 9 Ann 40", "age[1] = 15", :changed, "work[1]"),
    ("2 Bo 9 Ann 40", "age[2] = 4", :changed, "nothing"),
    // A skipped question would come before one that has a reply, or a reply would be lost.
    ("3 Bo 9 Ann 40 Cy 50 farm", "age[1] = 15", :changes_questions, "work[3]"),
    ("2 Bo 20 Ann 40 farm", "age[1] = 9", :changes_questions, "work[2]"),
    // The size can change until a reply follows a loop, but mustn't lose a member who has replied.
    ("2 Bo 9 Ann", "size = 3", :changed, "age[2]"),
    ("3 Bo 9 Ann", "size = 2", :changed, "age[2]"),
    ("2 Bo 9 Ann 40", "size = 3", :changed, "name[3]"),
    ("2 Bo 20 Ann 40 farm", "size = 3", :changes_questions, "work[2]"),
    ("2 Bo 20 Ann 40", "size = 1", :changes_questions, "work[1]"),
    ("2 Bo 9", "size = 1", :changed, "nothing"),
  )
  before = paused(farmers, replies.words().map(word => "{word}"))
  var interview = copy before
  expect interview.correct_line(line) == expected
  while interview.next_turn() is :say(_) {}
  expect (interview.open_slot().map(slot => before.script.name_of(slot)) else "nothing")
    == asked_next
  expect (interview.given != before.given) == (expected is :changed)
}

test "a correction may change a jump that only passed over a `say`" {
  source = """
    ask pay number 0..9 or refused "Pay?"
    if refused(pay) goto more
    say "\{pay}"
    ask more yes/no "More than \{pay|that}?"
    """
  var interview = paused(source, ["5"])
  expect interview.correct_line("pay = /r") is :changed
  expect interview.next_turn() is :ask(_, "More than that?")
  expect interview.correct_line("pay = 6") is :changed
  expect interview.next_turn() is :ask(_, "More than 6?")
}

test "a correction can't bring a refusal past the jump that guards its value" {
  source = """
    ask pay number 0..9 or refused "Pay?"
    if refused(pay) stop
    ask usual yes/no "Is \{pay} usual?"
    ask why text "Why \{pay}?"
    """
  var interview = paused(source, ["5"])
  expect interview.correct_line("pay = /r") is :changed
  expect interview.next_turn() is :finished

  interview = paused(source, ["5", "yes"])
  expect interview.correct_line("pay = /r") is :changes_questions
  expect interview.next_turn() is :ask(_, "Why 5?")
}

test "the largest numbers add up exactly" {
  source = "ask n number 0..9223372036854775807 \"?\"\nsay \"\{n + n} \{-n - n - 1}\""
  expect transcript(source, ["9223372036854775807"])
    == "n: ?\n18446744073709551614 -18446744073709551615"
}

const parts = `number -1|yes/no|one of| text | text "{q|say "{|answered(|== yes|!= no|== Green|`
  + ` + | - |(-|count(|sum(| where |any(|all(|[2]|member | and | or |not |`
  + ` next| stop|: goto|goto q|goto line`

const withholding_parts = `or unknown "|or refused "|or unknown or refused|or refused or unknown|`
  + `asked(|unknown(|refused(|where answered(|no reply}`

test "the random scripts that pass have every part of the language" {
  (may_withhold, wanted) = each((false, parts), (true, withholding_parts))
  var passing = ""
  for seed in 0..sample_count {
    source = Sample(seed, may_withhold).source()
    parsed = parser.parse(source)
    _ = checker.check_script(parsed) catch _ { continue }
    passing.add(source)
  }

  for part in wanted.split('|') { expect passing.count(part) >= 5 }
}

test "scripts that pass run as the model says, for any household" {
  set_time_limit(240s)
  may_withhold = each(false, true)
  for seed in 0..sample_count {
    sample = Sample(seed, may_withhold)
    parsed = parser.parse(sample.source())
    checked = checker.check_script(parsed) catch _ { continue }
    for household in sample.households() {
      var interview = Interview(checked), asked = List<Key>(), shown = List<Text>()
      loop {
        match interview.next_turn() {
          :ask(slot, prompt) => {
            key = (interview.script.questions[slot.question].line - 1, slot.member else 0)
            asked.push(key)
            shown.push(prompt)
            interview.answer(sample.typed(key, household[key]))
          }
          :say(text) => shown.push(text)
          :finished => break
        }
      }

      expected = sample.visit(household)
      expect asked == expected.asked and shown == expected.shown
    }
  }
}

test "a corrected interview goes on as the model's does, for the corrected household" {
  set_time_limit(240s)
  may_withhold = each(false, true)
  var made = 0, turned_away = 0, redirected = 0, not_repeated = 0
  for seed in 0..sample_count {
    sample = Sample(seed, may_withhold)
    parsed = parser.parse(sample.source())
    checked = checker.check_script(parsed) catch _ { continue }
    households = sample.households()
    var rng = random.new(seed)
    for _ in 0..20 {
      var household = copy households[rng.below(households.size)]
      var interview = Interview(checked), slots = List<Slot>(), shown = 0
      var said_since_reply = List<Key>()
      loop {
        expected = sample.visit(household)
        while expected.places.get(shown) is some(place) and said_since_reply.has(place) {
          shown += 1
          not_repeated += 1
        }

        turn = interview.next_turn()
        expect (turn is :finished) == (shown == expected.shown.size)
        (:ask(_, text) | :say(text)) = turn else break
        expect text == expected.shown[shown]
        if turn is :say(_) { said_since_reply.push(expected.places[shown]) }
        shown += 1
        :ask(open, _) = turn else continue
        if slots.is_empty() or rng.below(3) == 0 {
          key = expected.asked[slots.size]
          interview.answer(sample.typed(key, household[key]))
          slots.push(open)
          said_since_reply.clear()
          continue
        }

        // One of the earlier replies is swapped for another household's.
        earlier = rng.below(slots.size)
        key = expected.asked[earlier]
        var corrected = copy household
        corrected[key] = households[rng.below(households.size)][key]
        correction = interview.correct(slots[earlier], sample.typed(key, corrected[key]))
        now_asked = sample.visit(corrected).asked
        if now_asked.first_items(slots.size) == expected.asked[..slots.size] {
          expect correction is :changed
          if now_asked.get(slots.size) != expected.asked[slots.size] { redirected += 1 }
          household = corrected
          made += 1
        } else {
          expect correction is :changes_questions
          turned_away += 1
        }

        shown = sample.visit(household).prompts[slots.size - 1] + 1
      }

      asked = sample.visit(household).asked
      expect interview.given.size == asked.size
      for at, key in asked {
        question = interview.script.questions[slots[at].question]
        expect (question.line - 1, slots[at].member else 0) == key
        expect interview.given.get(slots[at])
          == answers.read_reply(question, sample.typed(key, household[key]))
      }
    }
  }

  expect made > 1000 and turned_away > 100 and redirected > 100 and not_repeated > 100
}

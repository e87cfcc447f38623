import ./checker
import ./model { Key, Sample, sample_count }
import ./parser

fn start(source: Str) -> Interview { Interview(checker.check_script(parser.parse(source))) }

// Gives the answers in order, and returns all that was asked and said.
fn transcript(source: Str, typed: [Text]) -> Text {
  var interview = start(source), lines = List<Text>(), used = 0
  loop {
    match interview.next_turn() {
      :ask(slot, prompt) => {
        lines.push("{interview.script.name_of(slot)}: {prompt}")
        expect interview.answer(typed[used])
        used += 1
      }
      :say(text) => lines.push(text)
      :finished => return lines.join("\n")
    }
  }
}

const jobs = """
  ask size members 0..5 "How many?"
  for each member
    ask name text "Name of member \{member}?"
    ask age number 0..120 "How old is \{name}?"
  end
  for each member
    if age < 15 next
    ask work one of farm, shop, no "What does \{name} do?"
  end
  say "Farmers: \{count(age >= 15 and work == farm)}. Any children: \{any(age < 15)}."
  """

test "each member is asked in turn, and a child skips the job question" {
  expect transcript(jobs, ["2", "Bo", "9", "Ann", "40", "farm"]) == """
    size: How many?
    name[1]: Name of member 1?
    age[1]: How old is Bo?
    name[2]: Name of member 2?
    age[2]: How old is Ann?
    work[2]: What does Ann do?
    Farmers: 1. Any children: yes.
    """
}

test "a loop may run zero times" {
  expect transcript(jobs, ["0"]) == "size: How many?\nFarmers: 0. Any children: no."
}

test "an answer that doesn't fit leaves the question open" {
  var interview = start(jobs)
  first = interview.next_turn()
  expect not interview.answer("6") and interview.given.is_empty()
  expect interview.next_turn() == first
}

test "a question that's skipped or still to come isn't asked, and `asked` can be a name" {
  source = """
    ask asked yes/no "\{asked(asked)}"
    if asked goto done
    ask why text "?"
    done:
    say "\{asked (asked)} \{asked(why)}"
    """
  expect transcript(source, ["yes"]) == "asked: no\nyes no"
}

test "the largest numbers add up exactly" {
  source = "ask n number 0..9223372036854775807 \"?\"\nsay \"\{n + n} \{-n - n - 1}\""
  expect transcript(source, ["9223372036854775807"])
    == "n: ?\n18446744073709551614 -18446744073709551615"
}

const parts = `number -1|yes/no|one of| text | text "{q|say "{|answered(|== yes|!= no|== Green|`
  + ` + | - |(-|count(|sum(| where |any(|all(|[2]|member | and | or |not |`
  + ` next| stop|: goto|goto q|goto line`

const withholding_parts = `or unknown "|or refused "|or unknown or refused|or refused or unknown|`
  + `asked(|unknown(|refused(|where answered(|no reply}`

test "the random scripts that pass have every part of the language" {
  (may_withhold, wanted) = each((false, parts), (true, withholding_parts))
  var passing = ""
  for seed in 0..sample_count {
    source = Sample(seed, may_withhold).source()
    parsed = parser.parse(source)
    _ = checker.check_script(parsed) catch _ { continue }
    passing.add(source)
  }

  for part in wanted.split('|') { expect passing.count(part) >= 5 }
}

test "scripts that pass run as the model says, for any household" {
  set_time_limit(240s)
  may_withhold = each(false, true)
  for seed in 0..sample_count {
    sample = Sample(seed, may_withhold)
    parsed = parser.parse(sample.source())
    checked = checker.check_script(parsed) catch _ { continue }
    for household in sample.households() {
      var interview = Interview(checked), asked = List<Key>(), shown = List<Text>()
      loop {
        match interview.next_turn() {
          :ask(slot, prompt) => {
            key = (interview.script.questions[slot.question].line - 1, slot.member else 0)
            asked.push(key)
            shown.push(prompt)
            expect interview.answer(sample.typed(key, household[key]))
          }
          :say(text) => shown.push(text)
          :finished => break
        }
      }

      expected = sample.visit(household)
      expect asked == expected.asked and shown == expected.shown
    }
  }
}

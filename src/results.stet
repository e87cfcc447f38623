// What's saved of a finished interview.
import json { Json }
import ./script { Answer, Reply, Script, Slot }

pub data Answered { value: Answer }
pub type Outcome = answered(Answered) | skipped | unknown | refused

// By the names of the questions, in the script's order.
pub type Outcomes = Map<Text, Outcome>

pub data MemberResults { member: Int, answers: Outcomes }
pub data Results { household: Text, answers: Outcomes, members: List<MemberResults> }

pub Outcome is Json { tag = :member("status") }
pub Results is Json { is_saved = true }

// Whether results hold these replies and nothing else, under this household's id.
pub spec fn are_results_of(
  results: Results,
  household: Str,
  script: Script,
  given: Map<Slot, Reply>,
) -> Bool {
  results.household == household
    and is_record_of(results.answers, script, given, none)
    and results.members.size == size_on_record(script, given)
    and every index, listed in results.members {
      listed.member == index + 1 and is_record_of(listed.answers, script, given, index + 1)
    }
}

// Whether results have this reply, under its question's name and its own member.
pub spec fn has_reply(results: Results, script: Script, slot: Slot, reply: Reply) -> Bool {
  question = script.questions.get(slot.question) else return false
  member = slot.member else return is_outcome_of(results.answers.get(question.name), reply)
  results.members.get(member - 1) is some(listed)
    and listed.member == member
    and is_outcome_of(listed.answers.get(question.name), reply)
}

pub spec fn size_on_record(script: Script, given: Map<Slot, Reply>) -> Int {
  roster = script.roster else return 0
  some(:answer(:number(size))) =
    given.get(Slot { question: roster.question, member: none }) else return 0
  size
}

// Whether each question for this member, or for the household, is listed with the reply that was
// given, or else as skipped, and nothing else is listed.
spec fn is_record_of(
  listed: Outcomes,
  script: Script,
  given: Map<Slot, Reply>,
  member: Int?,
) -> Bool {
  (every id, question in script.questions {
    if question.is_per_member == (member is not none) {
      is_outcome_of(listed.get(question.name), given.get(Slot { question: id, member }))
    }
  })
    and every name, _ in listed {
      any question in script.questions {
        question.name == name and question.is_per_member == (member is not none)
      }
    }
}

spec fn is_outcome_of(outcome: Outcome?, reply: Reply?) -> Bool {
  match reply {
    some(:answer(value)) => outcome is some(:answered(saved)) and saved.value == value
    some(:nonresponse(:unknown)) => outcome is some(:unknown)
    some(:nonresponse(:refused)) => outcome is some(:refused)
    none => outcome is some(:skipped)
  }
}

pub fn of_interview(household: Str, script: Script, given: Map<Slot, Reply>) -> Results {
  claim are_results_of(result, household, script, given)

  members = List.filled_by(member_count(script, given), index => {
    MemberResults { member: index + 1, answers: outcomes(script, given, index + 1) }
  })

  Results { household, answers: outcomes(script, given, none), members }
}

// A household whose size was never asked has no members on record.
fn member_count(script: Script, given: Map<Slot, Reply>) -> Int {
  roster = script.roster else return 0
  if given.get(roster.slot()) is some(:answer(:number(count))) { count } else { 0 }
}

// Returns the outcomes for one member, or for the household itself.
fn outcomes(script: Script, given: Map<Slot, Reply>, member: Int?) -> Outcomes {
  claim is_record_of(result, script, given, member)

  var outcomes = Outcomes()
  for id, question in script.questions {
    if question.is_per_member != (member is not none) { continue }
    outcomes[question.name] = match given.get(Slot { question: id, member }) {
      some(:answer(value)) => :answered(Answered { value })
      some(:nonresponse(:unknown)) => :unknown
      some(:nonresponse(:refused)) => :refused
      none => :skipped
    }
  }

  outcomes
}

pub fn Results.file_text(self) -> Text {
  claim json.means(result, self)

  json.pretty(json.encode(self)) + "\n"
}

// The same JSON, with an escape for each character that isn't safe to send to a terminal.
pub fn Results.printable_text(self) -> Text {
  var text = ""
  for char in @file_text().trim_end().chars {
    if char == '\n' or not char.is_unsafe_to_print() {
      text.push_char(char)
    } else {
      for unit in "{char}".to_utf16() { text.add("\\u{Int(unit).hex(4)}") }
    }
  }

  text
}

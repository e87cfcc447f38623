// Carries out a line such as `/fix age[2] = 34`, which can be typed at any prompt.
import unicode
import ./answer_file { Complaint }
import ./answers
import ./interview { Interview }
import ./script { Slot }

const command = "/fix"

// Returns what follows `/fix`, or none if the line is a reply to the open question.
pub fn after_command(typed: Str) -> Str? {
  line = unicode.trim(typed)
  if not line.first_bytes(command.size).equals_no_case_ascii(command) { return none }
  rest = line[command.size..]
  if rest.chars.first() is some(char) and not char.is_space() { return none }
  unicode.trim(rest)
}

// `written` is a name and a reply, as in an answer file. Returns what to tell the interviewer.
pub fn apply(edit interview: Interview, written: Str) -> Text {
  // The reply fits, and goes to the question and the member that were named, and to no other.
  claim if succeeds {
    (named, text) = answer_file.parse_line(written, interview.script)
    interview.given.has(named)
      and interview.given.get(named)
        == answers.read_reply(interview.script.questions[named.question], text)
      and every other: Slot {
        other == named or interview.given.get(other) == (old interview).given.get(other)
      }
  }

  claim if fails { identical(interview, old interview) }

  (slot, typed) = answer_file.parse_line(written, interview.script)
  name = interview.script.name_of(slot)
  reply = unicode.trim(typed)
  message: Text = match interview.correct(slot, typed) {
    :changed => return "Changed {name} to {reply}."
    :unfit(misfit) => misfit.message(interview.script, slot)
    :not_asked => "`{name}` hasn't been asked"
    :changes_questions => "changing `{name}` to {reply} would change the questions asked so far"
  }

  fail Complaint { message }
}

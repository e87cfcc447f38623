// Carries out a line such as `/fix age[2] = 34`, which can be typed at any prompt.
import unicode
import ./answers
import ./input_line { Complaint }
import ./interview { Interview }
import ./script { Slot }

// `written` is a name and a reply, as in an answer file. Returns what to tell the interviewer.
pub fn apply(edit interview: Interview, written: Str) -> Text {
  // The reply fits, and goes to the question and the member that were named, and to no other.
  claim if succeeds {
    (named, text) = input_line.parse_line(written, interview.script)
    interview.given.has(named)
      and interview.given.get(named)
        == answers.read_reply(interview.script.questions[named.question], text)
      and every other: Slot {
        other == named or interview.given.get(other) == (old interview).given.get(other)
      }
  }

  claim if fails { identical(interview, old interview) }

  (slot, typed) = input_line.parse_line(written, interview.script)
  name = interview.script.name_of(slot)
  reply = unicode.trim(typed)
  message: Text = match interview.correct(slot, typed) {
    :changed => return "Changed {name} to {reply}."
    :unfit(misfit) => misfit.message(interview.script, slot)
    :not_asked => "`{name}` hasn't been asked"
    :changes_questions => "changing `{name}` to {reply} would change the questions asked so far"
  }

  fail Complaint { message }
}

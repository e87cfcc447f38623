// Reads one line that someone typed: a reply or a correction at a prompt, or `name = reply` in a
// correction or an answer file. Whether a reply fits its question is up to `answers`.
import unicode
import ./answers { Misfit }
import ./script { Script, Slot }

// What's wrong with a line, wherever it was written.
pub data Complaint { message: Text }

// A correction holds what follows its command.
pub type Line = reply(Text) | correction(Text)

const fix_command = "/fix"

// Reads what was typed at the prompt for `open`.
pub fn at_prompt(typed: [u8], script: Script, open: Slot) -> Line {
  text = typed.utf8() else fail Complaint { message: complaint_about_bytes(typed, script, open) }
  if after_command(text) is some(written) { :correction(written) } else { :reply(text) }
}

// A reply with bytes that aren't UTF-8 is of no kind, but any other fault in it is named first.
fn complaint_about_bytes(typed: [u8], script: Script, open: Slot) -> Text {
  text = typed.utf8_lossy()
  if after_command(text) is not none { return "a correction has to be UTF-8" }
  _ = answers.read_reply(script.questions[open.question], text) catch misfit {
    return misfit.message(script, open)
  }

  Misfit.wrong_kind.message(script, open)
}

// Returns what follows `/fix`, or none if the line is a reply to the open question.
fn after_command(typed: Str) -> Str? {
  line = unicode.trim(typed)
  if not line.first_bytes(fix_command.size).equals_no_case_ascii(fix_command) { return none }
  rest = line[fix_command.size..]
  if rest.chars.first() is some(char) and not char.is_space() { return none }
  unicode.trim(rest)
}

// Returns the slot that a line names, and all that follows its `=`, which may not be a good reply.
pub fn parse_line(written: Str, script: Script) -> (Slot, Text) {
  (name, some(typed)) = written.cut('=') else fail Complaint { message: "expected `name = answer`" }
  (parse_slot(name.trim(), script), typed)
}

fn parse_slot(written: Str, script: Script) -> Slot {
  (name, subscript) = written.cut('[')
  question = script.question_ids.get(name)
    else fail Complaint { message: "no question is named `{name}`" }
  if not script.questions[question].is_per_member {
    if subscript is none { return Slot { question, member: none } }
    fail Complaint { message: "`{name}` is asked of the household, not of a member" }
  }

  member = member_in(subscript else "")
    else fail Complaint { message: "`{name}` needs a member's number, as in `{name}[1]`" }
  Slot { question, member }
}

// Reads what follows a `[`.
fn member_in(subscript: Str) -> Int? {
  member = try (try subscript.strip_suffix("]")).to_int()
  if member >= 1 { member } else { none }
}

// Reads a file of answers, which has lines such as `size = 2` and `age[1] = 40`. Each names its
// question and member, so that a line too many or too few can't shift the others.
import ./answers
import ./script { Mistake, Script, Slot }

// `typed` is a good reply to its question.
pub data Entry { typed: Text, line: Int }

// What's wrong with a line, wherever it was written.
pub data Complaint { message: Text }

pub fn parse(text: Str, script: Script) -> Map<Slot, Entry> {
  var entries = Map<Slot, Entry>()
  for index, written in text.lines() {
    line = index + 1
    if written.is_blank() or written.trim().starts_with("#") { continue }
    (slot, typed) = parse_line(written, script) catch complaint {
      fail Mistake { line, message: complaint.message }
    }

    if entries.get(slot) is some(first) {
      fail Mistake {
        line,
        message: "`{script.name_of(slot)}` is already answered on line {first.line}",
      }
    }

    _ = answers.read_reply(script.questions[slot.question], typed) catch misfit {
      fail Mistake { line, message: misfit.message(script, slot) }
    }

    entries[slot] = Entry { typed: typed.trim(), line }
  }

  entries
}

// Returns the slot that a line names, and all that follows its `=`, which may not be a good reply.
pub fn parse_line(written: Str, script: Script) -> (Slot, Text) {
  (name, some(typed)) = written.cut('=') else fail Complaint { message: "expected `name = answer`" }
  (parse_slot(name.trim(), script), typed)
}

fn parse_slot(written: Str, script: Script) -> Slot {
  (name, subscript) = written.cut('[')
  question = script.question_ids.get(name)
    else fail Complaint { message: "no question is named `{name}`" }
  if not script.questions[question].is_per_member {
    if subscript is none { return Slot { question, member: none } }
    fail Complaint { message: "`{name}` is asked of the household, not of a member" }
  }

  member = member_in(subscript else "")
    else fail Complaint { message: "`{name}` needs a member's number, as in `{name}[1]`" }
  Slot { question, member }
}

// Reads what follows a `[`.
fn member_in(subscript: Str) -> Int? {
  member = try (try subscript.strip_suffix("]")).to_int()
  if member >= 1 { member } else { none }
}

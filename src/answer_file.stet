// Reads a file of answers, which has lines such as `size = 2` and `age[1] = 40`. Each names its
// question and member, so that a line too many or too few can't shift the others.
import ./answers
import ./input_line
import ./script { Mistake, Script, Slot }

// `typed` is a good reply to its question.
pub data Entry { typed: Text, line: Int }

pub fn parse(text: Str, script: Script) -> Map<Slot, Entry> {
  var entries = Map<Slot, Entry>()
  for index, written in text.lines() {
    line = index + 1
    if written.is_blank() or written.trim().starts_with("#") { continue }
    (slot, typed) = input_line.parse_line(written, script) catch complaint {
      fail Mistake { line, message: complaint.message }
    }

    if entries.get(slot) is some(first) {
      fail Mistake {
        line,
        message: "`{script.name_of(slot)}` is already answered on line {first.line}",
      }
    }

    _ = answers.read_reply(script.questions[slot.question], typed) catch misfit {
      fail Mistake { line, message: misfit.message(script, slot) }
    }

    entries[slot] = Entry { typed: typed.trim(), line }
  }

  entries
}

// Reads what someone typed as a reply to a question.
import unicode
import ./script { Answer, Kind, Nonresponse, Question, Reply, Script, Slot }

pub spec fn fits(answer: Answer, kind: Kind) -> Bool {
  match kind {
    :number(low, high) => answer is :number(number) and low <= number <= high
    :yes_no => answer is :yes_no(_)
    :one_of(options) => answer is :words(option) and options.has(option)
    :text => answer is :words(text) and is_plain_text(text)
  }
}

// A slash begins a code or a command, and keys such as the arrows send control characters.
spec fn is_plain_text(text: Str) -> Bool {
  text.size > 0 and text[0] != '/' and every char in text.chars {
    char == '\t' or 0x20 <= Int(char) < 0x7f or Int(char) >= 0xa0
  }
}

// Whether a text is one way to write an answer.
spec fn spells(text: Str, answer: Answer, kind: Kind) -> Bool {
  match answer {
    :number(number) => text.to_int() == number
    :yes_no(true) => text.lower_ascii() == "yes" or text.lower_ascii() == "y"
    :yes_no(false) => text.lower_ascii() == "no" or text.lower_ascii() == "n"
    :words(words) => if kind is :text { words == text } else { words.equals_no_case_ascii(text) }
  }
}

pub spec fn is_allowed(reply: Reply, question: Question) -> Bool {
  match reply {
    :answer(answer) => fits(answer, question.kind)
    :nonresponse(nonresponse) => question.nonresponses.has(nonresponse)
  }
}

spec fn is_code_for(text: Str, nonresponse: Nonresponse) -> Bool {
  match nonresponse {
    :unknown => text.lower_ascii() == "/unknown" or text.lower_ascii() == "/u"
    :refused => text.lower_ascii() == "/refused" or text.lower_ascii() == "/r"
  }
}

// A code is never an answer, even to a `text` question.
spec fn spells_reply(text: Str, reply: Reply, kind: Kind) -> Bool {
  match reply {
    :answer(answer) => spells(text, answer, kind)
      and not is_code_for(text, :unknown)
      and not is_code_for(text, :refused)
    :nonresponse(nonresponse) => is_code_for(text, nonresponse)
  }
}

// Why a text isn't a reply that its question allows. A slash in front or a control character shows
// that it wasn't meant as an answer.
pub type Misfit = wrong_kind | code_not_allowed(Nonresponse) | slash | control_character

// Fails with a Misfit if the text isn't a reply that the question allows.
pub fn read_reply(question: Question, typed: Str) -> Reply {
  // What's kept is what was typed, and just what's allowed is accepted.
  claim if succeeds {
    is_allowed(result, question) and spells_reply(unicode.trim(typed), result, question.kind)
  }

  claim every reply: Reply {
    if is_allowed(reply, question) and spells_reply(unicode.trim(typed), reply, question.kind) {
      succeeds
    }
  }

  nonresponse = read_code(typed) else return :answer(read_answer(question.kind, typed))
  if not question.nonresponses.has(nonresponse) { fail Misfit.code_not_allowed(nonresponse) }
  :nonresponse(nonresponse)
}

fn read_code(typed: Str) -> Nonresponse? {
  match unicode.trim(typed).lower_ascii() {
    "/unknown" | "/u" => :unknown
    "/refused" | "/r" => :refused
    else => none
  }
}

fn read_answer(kind: Kind, typed: Str) -> Answer {
  claim if succeeds { fits(result, kind) }

  // What's kept is what was typed, and all that fits is accepted.
  claim if succeeds { spells(unicode.trim(typed), result, kind) }
  claim every answer: Answer {
    if fits(answer, kind) and spells(unicode.trim(typed), answer, kind) { succeeds }
  }

  text = unicode.trim(typed)
  match kind {
    :number(low, high) => {
      number = text.to_int() else fail Misfit.wrong_kind
      if not low <= number <= high { fail Misfit.wrong_kind }
      :number(number)
    }
    :yes_no => match text.lower_ascii() {
      "yes" | "y" => :yes_no(true)
      "no" | "n" => :yes_no(false)
      else => fail Misfit.wrong_kind
    }
    :one_of(options) => {
      option =
        options.first_where(each => each.equals_no_case_ascii(text)) else fail Misfit.wrong_kind
      :words(option)
    }
    :text => {
      if text.is_empty() { fail Misfit.wrong_kind }
      if text.starts_with("/") { fail Misfit.slash }
      if text.chars.any(char => is_control_but_tab(char)) { fail Misfit.control_character }
      :words(text)
    }
  }
}

fn is_control_but_tab(char: Char) -> Bool {
  char is '\u{0}'..='\u{1f}' | '\u{7f}'..='\u{9f}' and char != '\t'
}

// Says why what was typed for this slot was turned away.
pub fn Misfit.message(self, script: Script, slot: Slot) -> Text {
  rule: Text = match self {
    :wrong_kind => "has to be {describe(script.questions[slot.question].kind)}"
    :code_not_allowed(nonresponse) => "doesn't allow {nonresponse.code()}"
    :slash => "can't begin with a slash"
    :control_character => "can't have a control character"
  }

  "`{script.name_of(slot)}` {rule}"
}

// Returns what follows a question's prompt, to say how it can be answered.
pub fn hints(question: Question) -> Text {
  var text = ""
  if question.kind is not :text { text.add(" ({describe(question.kind)})") }
  codes = question.nonresponses.map(nonresponse => nonresponse.code())
  if not codes.is_empty() { text.add(" [{codes.join(", ")}]") }
  text
}

// Says what's accepted.
fn describe(kind: Kind) -> Text {
  match kind {
    :number(low, high) => "a whole number from {low} to {high}"
    :yes_no => "yes or no"
    :one_of(options) => "one of {options.join(", ")}"
    :text => "some text"
  }
}

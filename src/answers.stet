// Reads what someone typed as an answer to a question.
import unicode
import ./script { Answer, Kind, Script, Slot }

pub spec fn fits(answer: Answer, kind: Kind) -> Bool {
  match kind {
    :number(low, high) => answer is :number(number) and low <= number <= high
    :yes_no => answer is :yes_no(_)
    :one_of(options) => answer is :words(option) and options.has(option)
    :text => answer is :words(text) and text.size > 0
  }
}

// Whether a text is one way to write an answer.
spec fn spells(text: Str, answer: Answer, kind: Kind) -> Bool {
  match answer {
    :number(number) => text.to_int() == number
    :yes_no(true) => text.lower_ascii() == "yes" or text.lower_ascii() == "y"
    :yes_no(false) => text.lower_ascii() == "no" or text.lower_ascii() == "n"
    :words(words) => if kind is :text { words == text } else { words.equals_no_case_ascii(text) }
  }
}

// Returns none if the text isn't an answer of that kind.
pub fn read_answer(kind: Kind, typed: Str) -> Answer? {
  claim if result is some(answer) { fits(answer, kind) }

  // What's kept is what was typed, and all that fits is accepted.
  claim if result is some(answer) { spells(unicode.trim(typed), answer, kind) }
  claim every answer: Answer {
    if fits(answer, kind) and spells(unicode.trim(typed), answer, kind) { result is not none }
  }

  // Every number in range is accepted, as itself.
  claim if kind is :number(low, high) and unicode.trim(typed).to_int() is some(number) {
    if low <= number <= high { result == :number(number) }
  }

  text = unicode.trim(typed)
  match kind {
    :number(low, high) => {
      number = try text.to_int()
      if low <= number <= high { :number(number) } else { none }
    }
    :yes_no => match text.lower_ascii() {
      "yes" | "y" => :yes_no(true)
      "no" | "n" => :yes_no(false)
      else => none
    }
    :one_of(options) => :words(try options.first_where(option => option.equals_no_case_ascii(text)))
    :text => if text.is_empty() { none } else { :words(text) }
  }
}

// Says why an answer for this slot was refused.
pub fn complaint(script: Script, slot: Slot) -> Text {
  "`{script.name_of(slot)}` has to be {describe(script.questions[slot.question].kind)}"
}

// Says what's accepted.
pub fn describe(kind: Kind) -> Text {
  match kind {
    :number(low, high) => "a whole number from {low} to {high}"
    :yes_no => "yes or no"
    :one_of(options) => "one of {options.join(", ")}"
    :text => "some text"
  }
}

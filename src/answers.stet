// Reads what someone typed as an answer to a question.
import unicode
import ./script { Answer, Kind }

// Returns none if the text isn't an answer of that kind.
pub fn read_answer(kind: Kind, typed: Str) -> Answer? {
  text = unicode.trim(typed)
  match kind {
    :number(low, high) => {
      number = try text.to_int()
      if low <= number <= high { :number(number) } else { none }
    }
    :yes_no => match text.lower_ascii() {
      "yes" | "y" => :yes_no(true)
      "no" | "n" => :yes_no(false)
      else => none
    }
    :one_of(options) => :words(try options.first_where(option => option.equals_no_case_ascii(text)))
    :text => if text.is_empty() { none } else { :words(text) }
  }
}

// Says what's accepted, to follow "the answer has to be".
pub fn describe(kind: Kind) -> Text {
  match kind {
    :number(low, high) => "a whole number from {low} to {high}"
    :yes_no => "yes or no"
    :one_of(options) => "one of {options.join(", ")}"
    :text => "some text"
  }
}

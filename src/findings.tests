// Reads the checker's messages back, so that tests can compare them with the model. Only this file
// takes their wording apart.
import ./model { Household, Sample }
import ./script { Mistake }

// One entry in a report. It has the same fields as a Mistake, and methods that tests can share.
pub data Finding { line: Int, message: Text }

pub fn Finding.new(mistake: Mistake) -> Finding {
  Finding { line: mistake.line, message: mistake.message }
}

// Returns it as it's printed after the file's name.
pub fn Finding.text(self) -> Text { "{@line}: {@message}" }

// The same, without its path.
pub fn Finding.headline(self) -> Text { @text().cut('\n').0 }

pub fn Finding.is_unreachable_question(self) -> Bool { @message.starts_with("no path reaches") }

pub fn Finding.announces_path(self) -> Bool { @message.contains("as on this path") }

pub fn Finding.has_caution(self) -> Bool { @message.contains("may be impossible") }

// Returns the lines of its path, such as "line 4: q3[1] = 2", and then those of any caution.
pub fn Finding.steps(self) -> List<Text> { @message.lines()[1..].map(step => "{step.trim()}") }

// Returns the number of the sample's question that it's about, such as 3 for `q3`.
pub fn Finding.question(self) -> Int {
  @message.split('`').get(1)?.trim_prefix("q").to_int() else panic("no question in {@message}")
}

// Returns a bad read as the model lists it.
pub fn Finding.read(self) -> (Int, Int) { (@line - 1, @question()) }

// Changes a household's replies to those that the path shows.
pub fn Finding.household_on_path(self, sample: Sample, take household: Household) -> Household {
  for step in @steps() {
    plain = step.replace("suppose", "").replace(",", "")
    [_, _, name, "=", value, ..] = plain.words().list() else continue
    (question, member) = name.trim_chars(ascii_set("q]")).cut('[')
    key = (
      question.to_int() else panic("no question"),
      (member else "0").to_int() else panic("no member"),
    )
    if not step.contains("suppose") { household[key].reason = value.strip_prefix("/") }
    if value.starts_with("/") or step.contains("some text") { continue }
    household[key].answer = sample.choices(key.0)
        .first_where(answer => sample.spelled(key, answer) == value)
      else panic("no such answer")
  }

  household
}

// Whether the model's interview begins with the path, if it gets the replies that are shown, and
// the rest from `others`. A path may leave out answers and earlier bad reads, but no jump and no
// turn of a loop.
pub fn Finding.is_path_taken(self, sample: Sample, others: Household) -> Bool {
  steps = @steps().filter(step => not step.contains(", though it was"))
  household = @household_on_path(sample, others)
  var matched = 0
  for step in sample.visit(household).path {
    if step == steps[matched] {
      matched += 1
      if matched == steps.size { return true }
    } else if not step.contains(" = ") and not step.contains("reads") {
      return false
    }
  }

  false
}

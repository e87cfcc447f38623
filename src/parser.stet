// Turns a script's text into a Script, or fails with its first mistake.
import ./script { Kind, Mistake, Question, Script, Statement }
import ./tokens { Tokens }

pub fn parse(source: Str) -> Script {
  var questions = List<Question>(), statements = List<Statement>()
  for index, text in source.lines() {
    var tokens = Tokens(text, index + 1)
    if tokens.is_at_end() { continue }

    tokens.expect_word("ask")
    name = tokens.name("a name for the question")
    if questions.first_where(question => question.name == name) is some(first) {
      fail tokens.mistake("the name `{name}` is already used on line {first.line}")
    }

    kind = parse_kind(edit tokens)
    prompt = tokens.quoted()
    tokens.expect_end()
    statements.push(Statement { line: tokens.line, action: :ask(questions.size, prompt) })
    questions.push(Question { name, kind, line: tokens.line })
  }

  if questions.is_empty() {
    fail Mistake { line: 1, message: "the script has no questions" }
  }

  Script { questions, statements }
}

fn parse_kind(edit tokens: Tokens) -> Kind {
  if tokens.eat_word("text") { return :text }
  if tokens.eat_word("yes/no") { return :yes_no }
  if tokens.eat_word("number") {
    (low, high) = parse_range(edit tokens)
    return :number(low, high)
  }

  if not tokens.eat_word("one") {
    fail tokens.expected("a type (number, yes/no, one of or text)")
  }

  tokens.expect_word("of")
  :one_of(parse_options(edit tokens))
}

fn parse_range(edit tokens: Tokens) -> (Int, Int) {
  low = tokens.number()
  tokens.expect_symbol("..")
  high = tokens.number()
  if low > high {
    fail tokens.mistake("no number is in the range {low}..{high}")
  }

  (low, high)
}

fn parse_options(edit tokens: Tokens) -> List<Text> {
  var options = List<Text>(), seen = Set<Text>()
  loop {
    option = tokens.word("an option")

    // Answers are read in either case, so options have to differ by more than that.
    if not seen.add(option.lower_ascii()) { fail tokens.mistake("`{option}` is listed twice") }
    options.push(option)
    if not tokens.eat(",") { return options }
  }
}

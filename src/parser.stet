// Turns a script's text into a Script, or fails with a mistake in it. It takes two passes, since a
// line may use a name that's declared further down.
import ./expressions { Scope }
import ./script { Action, Kind, Mistake, Question, QuestionId, Script, Statement }
import ./tokens { Tokens }

// How a statement begins.
type Head = ask(QuestionId) | say

// A statement whose head has been read, and the rest of its line.
type Draft { head: Head, rest: Tokens }

// What the first pass finds.
type Outline {
  drafts: List<Draft> = [],
  questions: List<Question> = [],
  question_ids: Map<Text, QuestionId> = Map(),
}

pub fn parse(source: Str) -> Script {
  var outline = Outline {}
  for index, text in source.lines() {
    var tokens = Tokens(text, index + 1)
    if tokens.is_at_end() { continue }
    head = outline.read_head(edit tokens)
    outline.drafts.push(Draft { head, rest: tokens })
  }

  if outline.questions.is_empty() {
    fail Mistake { line: 1, message: "the script has no questions" }
  }

  var statements = List<Statement>()
  for draft in outline.drafts {
    var tokens = copy draft.rest
    action = outline.read_action(draft, edit tokens) catch TooDeep(_) {
      fail tokens.mistake("this expression is nested too deeply")
    }

    tokens.expect_end()
    statements.push(Statement { line: tokens.line, action })
  }

  Script { questions: outline.questions, statements }
}

fn Outline.read_head(edit self, edit tokens: Tokens) -> Head {
  if tokens.eat_word("ask") { return :ask(@declare_question(edit tokens)) }
  if tokens.eat_word("say") { return :say }
  fail tokens.expected("a statement")
}

fn Outline.declare_question(edit self, edit tokens: Tokens) -> QuestionId {
  name = tokens.name("a name for the question")
  if @question_ids.get(name) is some(first) {
    fail tokens.mistake("the name `{name}` is already used on line {@questions[first].line}")
  }

  id = @questions.size
  @question_ids[name] = id
  @questions.push(Question { name, kind: parse_kind(edit tokens), line: tokens.line })
  id
}

fn Outline.read_action(self, draft: Draft, edit tokens: Tokens) -> Action {
  scope = Scope { questions: @questions, question_ids: @question_ids }
  match draft.head {
    :ask(question) => :ask(question, scope.template(edit tokens))
    :say => :say(scope.template(edit tokens))
  }
}

fn parse_kind(edit tokens: Tokens) -> Kind {
  if tokens.eat_word("text") { return :text }
  if tokens.eat_word("yes/no") { return :yes_no }
  if tokens.eat_word("number") {
    (low, high) = parse_range(edit tokens)
    return :number(low, high)
  }

  if not tokens.eat_word("one") {
    fail tokens.expected("a type (number, yes/no, one of or text)")
  }

  tokens.expect_word("of")
  :one_of(parse_options(edit tokens))
}

fn parse_range(edit tokens: Tokens) -> (Int, Int) {
  low = tokens.number()
  tokens.expect_symbol("..")
  high = tokens.number()
  if low > high {
    fail tokens.mistake("no number is in the range {low}..{high}")
  }

  (low, high)
}

fn parse_options(edit tokens: Tokens) -> List<Text> {
  var options = List<Text>(), seen = Set<Text>()
  loop {
    option = tokens.word("an option")

    // Answers are read in either case, so options have to differ by more than that.
    if not seen.add(option.lower_ascii()) { fail tokens.mistake("`{option}` is listed twice") }
    options.push(option)
    if not tokens.eat(",") { return options }
  }
}

// Turns a script's text into a Script, or fails with a mistake in it. It takes two passes, since a
// line may use a name that's declared further down.
import ./expressions { Scope }
import ./script { Action, Condition, Jump, Kind, Mistake, Question, QuestionId, Script, Statement }
import ./tokens { Tokens }

// How a statement begins.
type Head = ask(QuestionId) | say | jump

// A statement whose head has been read, and the rest of its line.
type Draft { head: Head, rest: Tokens }

// Where a `goto` can land: a label or a question.
type Place { position: Size, line: Int }

// What the first pass finds.
type Outline {
  drafts: List<Draft> = [],
  questions: List<Question> = [],
  question_ids: Map<Text, QuestionId> = Map(),
  places: Map<Text, Place> = Map(),
}

pub fn parse(source: Str) -> Script {
  var outline = Outline {}
  for index, text in source.lines() {
    var tokens = Tokens(text, index + 1)
    if tokens.eat_label() is some(label) { outline.declare_place(label, tokens) }
    if tokens.is_at_end() { continue }
    head = outline.read_head(edit tokens)
    outline.drafts.push(Draft { head, rest: tokens })
  }

  if outline.questions.is_empty() {
    fail Mistake { line: 1, message: "the script has no questions" }
  }

  var statements = List<Statement>()
  for position, draft in outline.drafts {
    var tokens = copy draft.rest
    action = outline.read_action(position, edit tokens) catch TooDeep(_) {
      fail tokens.mistake("this expression is nested too deeply")
    }

    tokens.expect_end()
    statements.push(Statement { line: tokens.line, action })
  }

  Script { questions: outline.questions, statements }
}

fn Outline.read_head(edit self, edit tokens: Tokens) -> Head {
  if tokens.eat_word("ask") { return :ask(@declare_question(edit tokens)) }
  if tokens.eat_word("say") { return :say }
  :jump
}

fn Outline.declare_place(edit self, name: Str, tokens: Tokens) {
  if @places.get(name) is some(first) {
    fail tokens.mistake("the name `{name}` is already used on line {first.line}")
  }

  @places[name] = Place { position: @drafts.size, line: tokens.line }
}

fn Outline.declare_question(edit self, edit tokens: Tokens) -> QuestionId {
  name = tokens.name("a name for the question")
  @declare_place(name, tokens)
  id = @questions.size
  @question_ids[name] = id
  @questions.push(Question { name, kind: parse_kind(edit tokens), line: tokens.line })
  id
}

fn Outline.read_action(self, position: Size, edit tokens: Tokens) -> Action {
  scope = Scope { questions: @questions, question_ids: @question_ids }
  match @drafts[position].head {
    :ask(question) => :ask(question, scope.template(edit tokens))
    :say => :say(scope.template(edit tokens))
    :jump => {
      condition: Condition? = if tokens.eat_word("if") {
        scope.condition(edit tokens)
      } else {
        none
      }

      :jump(@read_jump(position, condition, edit tokens))
    }
  }
}

fn Outline.read_jump(
  self,
  position: Size,
  take condition: Condition?,
  edit tokens: Tokens,
) -> Jump {
  if tokens.eat_word("stop") {
    return Jump { condition, target: @drafts.size, written: "stop" }
  }

  if not tokens.eat_word("goto") {
    fail tokens.expected(if condition is none { "a statement" } else { "`goto` or `stop`" })
  }

  name = tokens.name("a label or a question")
  place = @places.get(name) else fail tokens.mistake("no label or question is named `{name}`")
  if place.position <= position {
    fail tokens.mistake("a jump has to go forward, but `{name}` is on line {place.line}")
  }

  Jump { condition, target: place.position, written: "goto {name}" }
}

fn parse_kind(edit tokens: Tokens) -> Kind {
  if tokens.eat_word("text") { return :text }
  if tokens.eat_word("yes/no") { return :yes_no }
  if tokens.eat_word("number") {
    (low, high) = parse_range(edit tokens)
    return :number(low, high)
  }

  if not tokens.eat_word("one") {
    fail tokens.expected("a type (number, yes/no, one of or text)")
  }

  tokens.expect_word("of")
  :one_of(parse_options(edit tokens))
}

fn parse_range(edit tokens: Tokens) -> (Int, Int) {
  low = tokens.number()
  tokens.expect_symbol("..")
  high = tokens.number()
  if low > high {
    fail tokens.mistake("no number is in the range {low}..{high}")
  }

  (low, high)
}

fn parse_options(edit tokens: Tokens) -> List<Text> {
  var options = List<Text>(), seen = Set<Text>()
  loop {
    option = tokens.word("an option")

    // Answers are read in either case, so options have to differ by more than that.
    if not seen.add(option.lower_ascii()) { fail tokens.mistake("`{option}` is listed twice") }
    options.push(option)
    if not tokens.eat(",") { return options }
  }
}

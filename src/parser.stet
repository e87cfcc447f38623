// Turns a script's text into a Script, or fails with a mistake in it. It takes two passes, since a
// line may use a name that's declared further down.
import ./expressions { Scope }
import ./script {
  Action, Condition, Jump, Kind, Mistake, Nonresponse, Question, QuestionId, Roster, Script,
  Statement, member_limit,
}
import ./tokens { Tokens }

// How a statement begins.
type Head = ask(QuestionId) | say | jump | begin_loop | end_loop

// A statement whose head has been read, and the rest of its line. A loop is known by the position
// of its first statement.
type Draft { head: Head, rest: Tokens, in_loop: Size? }

// Where a `goto` can land: a label or a question.
type Place { position: Size, line: Int, in_loop: Size? }

// What the first pass finds.
type Outline {
  drafts: List<Draft> = [],
  questions: List<Question> = [],
  question_ids: Map<Text, QuestionId> = Map(),
  places: Map<Text, Place> = Map(),
  roster: Roster? = none,
  open_loop: Size? = none,
  loop_ends: Map<Size, Size> = Map(),
}

pub fn parse(source: Str) -> Script {
  var outline = Outline {}
  for index, text in source.lines() {
    var tokens = Tokens(text, index + 1)
    if tokens.eat_label() is some(label) { outline.declare_place(label, tokens) }
    if tokens.is_at_end() { continue }
    in_loop = outline.open_loop
    head = outline.read_head(edit tokens)
    outline.drafts.push(Draft { head, rest: tokens, in_loop })
  }

  if outline.open_loop is some(begin) {
    fail outline.drafts[begin].rest.mistake("this loop has no `end`")
  }

  if outline.questions.is_empty() {
    fail Mistake { line: 1, message: "the script has no questions" }
  }

  var statements = List<Statement>()
  for position, draft in outline.drafts {
    var tokens = copy draft.rest
    action = outline.read_action(position, edit tokens) catch TooDeep(_) {
      fail tokens.mistake("this expression is nested too deeply")
    }

    tokens.expect_end()
    statements.push(Statement { line: tokens.line, action, in_loop: draft.in_loop })
  }

  Script {
    questions: outline.questions,
    question_ids: outline.question_ids,
    statements,
    roster: outline.roster,
  }
}

fn Outline.read_head(edit self, edit tokens: Tokens) -> Head {
  if tokens.eat_word("ask") { return :ask(@declare_question(edit tokens)) }
  if tokens.eat_word("say") { return :say }
  if tokens.eat_word("for") {
    tokens.expect_word("each")
    tokens.expect_word("member")
    if @open_loop is not none { fail tokens.mistake("a loop can't be inside another loop") }
    @open_loop = @drafts.size
    return :begin_loop
  }

  if tokens.eat_word("end") {
    begin = @open_loop.take() else fail tokens.mistake("there's no loop to end")
    @loop_ends[begin] = @drafts.size
    return :end_loop
  }

  :jump
}

fn Outline.declare_place(edit self, name: Str, tokens: Tokens) {
  if @places.get(name) is some(first) {
    fail tokens.mistake("the name `{name}` is already used on line {first.line}")
  }

  @places[name] = Place { position: @drafts.size, line: tokens.line, in_loop: @open_loop }
}

fn Outline.declare_question(edit self, edit tokens: Tokens) -> QuestionId {
  name = tokens.name("a name for the question")
  @declare_place(name, tokens)
  id = @questions.size
  @question_ids[name] = id
  kind = if tokens.eat_word("members") {
    @declare_roster(id, edit tokens)
  } else {
    parse_kind(edit tokens)
  }

  nonresponses = parse_nonresponses(edit tokens)
  if @roster?.question == id and nonresponses.first() is some(nonresponse) {
    fail tokens.mistake("a `members` question can't be {nonresponse.name}")
  }

  is_per_member = @open_loop is not none
  @questions.push(Question { name, kind, nonresponses, line: tokens.line, is_per_member })
  id
}

fn Outline.declare_roster(edit self, question: QuestionId, edit tokens: Tokens) -> Kind {
  if @open_loop is not none {
    fail tokens.mistake("a `members` question can't be inside a loop")
  }

  if @roster is some(first) {
    fail tokens.mistake("`{@questions[first.question].name}` already counts the members")
  }

  (low, high) = parse_range(edit tokens)
  if low < 0 or high > member_limit {
    fail tokens.mistake("the number of members has to be within 0..{member_limit}")
  }

  @roster = Roster { question, min_members: low, max_members: high }
  :number(low, high)
}

fn Outline.read_action(self, position: Size, edit tokens: Tokens) -> Action {
  draft = @drafts[position]
  scope = Scope {
    questions: @questions,
    question_ids: @question_ids,
    roster: @roster,
    within: if draft.in_loop is none { :household } else { :member_loop },
  }

  match draft.head {
    :ask(question) => :ask(question, scope.template(edit tokens))
    :say => :say(scope.template(edit tokens))
    :jump => {
      var condition: Condition? = none
      if tokens.eat_word("if") { condition = scope.condition(edit tokens) }
      :jump(@read_jump(position, condition, edit tokens))
    }
    :begin_loop => {
      scope.expect_roster(tokens)
      :begin_loop(@loop_ends[position])
    }
    :end_loop => :end_loop(draft.in_loop else panic("the first pass found this end's loop"))
  }
}

fn Outline.read_jump(
  self,
  position: Size,
  take condition: Condition?,
  edit tokens: Tokens,
) -> Jump {
  in_loop = @drafts[position].in_loop
  if tokens.eat_word("stop") {
    return Jump {
      condition,
      target: @drafts.size,
      leaves_loop: in_loop is not none,
      written: "stop",
    }
  }

  if tokens.eat_word("next") {
    begin = in_loop else fail tokens.mistake("`next` only makes sense inside a loop")
    return Jump { condition, target: @loop_ends[begin], leaves_loop: false, written: "next" }
  }

  if not tokens.eat_word("goto") {
    fail tokens.expected(if condition is none { "a statement" } else { "`goto`, `next` or `stop`" })
  }

  name = tokens.name("a label or a question")
  place = @places.get(name) else fail tokens.mistake("no label or question is named `{name}`")
  if place.position <= position {
    fail tokens.mistake("a jump has to go forward, but `{name}` is on line {place.line}")
  }

  if place.in_loop is not none and place.in_loop != in_loop {
    fail tokens.mistake("a jump can't enter a loop, and `{name}` is inside one")
  }

  Jump {
    condition,
    target: place.position,
    leaves_loop: place.in_loop != in_loop,
    written: "goto {name}",
  }
}

fn parse_kind(edit tokens: Tokens) -> Kind {
  if tokens.eat_word("text") { return :text }
  if tokens.eat_word("yes/no") { return :yes_no }
  if tokens.eat_word("number") {
    (low, high) = parse_range(edit tokens)
    return :number(low, high)
  }

  if not tokens.eat_word("one") {
    fail tokens.expected("a type (number, yes/no, one of, text or members)")
  }

  tokens.expect_word("of")
  :one_of(parse_options(edit tokens))
}

// Reads any `or unknown` and `or refused`.
fn parse_nonresponses(edit tokens: Tokens) -> List<Nonresponse> {
  var listed = Set<Nonresponse>()
  while tokens.eat_word("or") {
    nonresponse = Nonresponse.all.first_where(each => tokens.eat_word(each.name))
      else fail tokens.expected("`unknown` or `refused`")
    if not listed.add(nonresponse) {
      fail tokens.mistake("`or {nonresponse.name}` is there twice")
    }
  }

  Nonresponse.all.filter(nonresponse => listed.has(nonresponse))
}

fn parse_range(edit tokens: Tokens) -> (Int, Int) {
  low = tokens.number()
  tokens.expect_symbol("..")
  high = tokens.number()
  if low > high {
    fail tokens.mistake("no number is in the range {low}..{high}")
  }

  (low, high)
}

fn parse_options(edit tokens: Tokens) -> List<Text> {
  var options = List<Text>(), seen = Set<Text>()
  loop {
    option = tokens.word("an option")

    // Answers are read in either case, so options have to differ by more than that.
    if not seen.add(option.lower_ascii()) { fail tokens.mistake("`{option}` is listed twice") }
    options.push(option)
    if not tokens.eat(",") { return options }
  }
}

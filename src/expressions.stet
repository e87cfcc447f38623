// Parses expressions, and the texts that quote them. Names and types are checked along the way.
import ./script {
  Answer, Comparison, Condition, Nonresponse, Number, Piece, Question, QuestionId, Reference,
  Roster, member_limit,
}
import ./tokens { Tokens }

// Where an expression stands. An aggregate is a `count`, `sum`, `any` or `all`.
pub type Within = household | member_loop | aggregate

// What an expression can name.
pub data Scope {
  questions: [Question],
  question_ids: read Map<Text, QuestionId>,
  roster: Roster?,
  within: Within,
}

table Aggregate | word: Str {
  count         | "count"
  sum           | "sum"
  any_member    | "any"
  all_members   | "all"
}

// An expression of any type. `words` is the answer to a `text` or a `one of` question.
type Expression = number(Number) | condition(Condition) | words(Reference)

// Reads a text in quotes, with the expressions that it has in braces.
pub fn Scope.template(self, edit tokens: Tokens) -> List<Piece> {
  if not tokens.eat("\"") { fail tokens.expected("a text in quotes") }
  var pieces = List<Piece>()
  loop {
    (text, is_closed) = tokens.quoted_part()
    if not text.is_empty() { pieces.push(:literal(text)) }
    if is_closed { return pieces }
    pieces.push(@quotation(edit tokens))
  }
}

// Reads what follows a `{`, up to and including the closing brace.
fn Scope.quotation(self, edit tokens: Tokens) -> Piece {
  if @eat_name_and_bar(edit tokens) is some(reference) {
    return :answer_or(reference, tokens.fallback())
  }

  expression = @expression(edit tokens)
  if tokens.eat("|") {
    fail tokens.mistake("only a question's name can come before a `|`")
  }

  tokens.expect_symbol("}")
  match expression {
    :number(number) => :number(number)
    :condition(condition) => :condition(condition)
    :words(reference) => :answer(reference)
  }
}

// Anything else is left to be read as an expression, which reports its mistakes.
fn Scope.eat_name_and_bar(self, edit tokens: Tokens) -> Reference? {
  var ahead = copy tokens
  reference = @reference(edit ahead) catch _ { return none }
  if not ahead.eat("|") { return none }
  tokens = ahead
  reference
}

pub fn Scope.condition(self, edit tokens: Tokens) -> Condition {
  expression = @expression(edit tokens)
  @as_condition(expression, tokens)
}

pub fn Scope.expect_roster(self, tokens: Tokens) {
  if @roster is none {
    fail tokens.mistake("this needs a question of the type `members`")
  }
}

fn Scope.expression(self, edit tokens: Tokens) -> Expression {
  first = @conjunction(edit tokens)
  if not tokens.eat_word("or") { return first }
  var parts: List<Condition> = [@as_condition(first, tokens)]
  loop {
    next = @conjunction(edit tokens)
    parts.push(@as_condition(next, tokens))
    if not tokens.eat_word("or") { return :condition(:any_of(parts)) }
  }
}

fn Scope.conjunction(self, edit tokens: Tokens) -> Expression {
  first = @negation(edit tokens)
  if not tokens.eat_word("and") { return first }
  var parts: List<Condition> = [@as_condition(first, tokens)]
  loop {
    next = @negation(edit tokens)
    parts.push(@as_condition(next, tokens))
    if not tokens.eat_word("and") { return :condition(:all_of(parts)) }
  }
}

fn Scope.negation(self, edit tokens: Tokens) -> Expression {
  max_depth 200  // Every kind of nesting passes through here.

  if not tokens.eat_word("not") { return @comparison(edit tokens) }
  inner = @negation(edit tokens)
  :condition(:opposite(@as_condition(inner, tokens)))
}

fn Scope.comparison(self, edit tokens: Tokens) -> Expression {
  left = @arithmetic(edit tokens)
  comparison = eat_comparison(edit tokens) else return left
  if left is :words(reference) | :condition(:answer_is(reference, :yes_no(true))) {
    return :condition(@option_test(reference, comparison, edit tokens))
  }

  right = @arithmetic(edit tokens)
  :condition(:compare(@as_number(left, tokens), comparison, @as_number(right, tokens)))
}

fn eat_comparison(edit tokens: Tokens) -> Comparison? {
  for comparison in Comparison.all {
    if tokens.eat(comparison.symbol) { return comparison }
  }

  if tokens.eat("=") { fail tokens.mistake("write `==` to compare") }
  none
}

// Reads the option in `tenure == rent` or `works != yes`.
fn Scope.option_test(
  self,
  reference: Reference,
  comparison: Comparison,
  edit tokens: Tokens,
) -> Condition {
  question = @questions[reference.question]
  options: List<Text> = match question.kind {
    :one_of(listed) => listed
    :yes_no => ["yes", "no"]
    else => fail tokens.mistake("`{question.name}` is a text, so it can't be compared")
  }

  if comparison is not :equal | :unequal {
    fail tokens.mistake("`{question.name}` can only be compared with `==` or `!=`")
  }

  option = tokens.word("an option of `{question.name}`")
  if not options.has(option) {
    fail tokens.mistake("`{option}` isn't an option of `{question.name}` ({options.join(", ")})")
  }

  answer: Answer = if question.kind is :yes_no { :yes_no(option == "yes") } else { :words(option) }
  test = Condition.answer_is(reference, answer)
  if comparison is :equal { test } else { :opposite(test) }
}

fn Scope.arithmetic(self, edit tokens: Tokens) -> Expression {
  is_negated = tokens.eat("-")
  first = @operand(edit tokens)
  var terms = List<Number>()
  loop {
    is_subtracted = tokens.eat("-")
    if not is_subtracted and not tokens.eat("+") { break }
    next = @operand(edit tokens)
    terms.push(signed(@as_number(next, tokens), is_subtracted))
  }

  if terms.is_empty() and not is_negated { return first }
  terms.insert(0, signed(@as_number(first, tokens), is_negated))
  :number(:add(terms))
}

fn signed(take number: Number, is_negated: Bool) -> Number {
  if is_negated { :negate(number) } else { number }
}

fn Scope.operand(self, edit tokens: Tokens) -> Expression {
  if tokens.is_at_digit() { return :number(:literal(tokens.number())) }
  if tokens.eat("(") {
    inner = @expression(edit tokens)
    tokens.expect_symbol(")")
    return inner
  }

  if tokens.eat_word("member") {
    if @within is :household {
      fail tokens.mistake("`member` only makes sense inside a loop")
    }

    return :number(:member)
  }

  for aggregate in Aggregate.all {
    if tokens.eat_word(aggregate.word) { return @aggregate(aggregate, edit tokens) }
  }

  if tokens.eat_word("answered") { return :condition(:answered(@argument(edit tokens))) }
  if tokens.eat_function_name("asked") { return :condition(:asked(@argument(edit tokens))) }
  for nonresponse in Nonresponse.all {
    if tokens.eat_function_name(nonresponse.name) {
      return :condition(@nonresponse_test(nonresponse, edit tokens))
    }
  }

  reference = @reference(edit tokens)
  match @questions[reference.question].kind {
    :number(_, _) => :number(:answer(reference))
    :yes_no => :condition(:answer_is(reference, :yes_no(true)))
    :one_of(_) | :text => :words(reference)
  }
}

// Reads an aggregate's parentheses. `any` and `all` become tests of a count.
fn Scope.aggregate(self, aggregate: Aggregate, edit tokens: Tokens) -> Expression {
  @expect_roster(tokens)
  if @within is :aggregate {
    fail tokens.mistake("`{aggregate.word}` can't be inside a `count`, `sum`, `any` or `all`")
  }

  inner = Scope { ..self, within: :aggregate }
  tokens.expect_symbol("(")
  expression: Expression = match aggregate {
    :count => :number(:count(inner.condition(edit tokens)))
    :any_member => :condition(:compare(:count(inner.condition(edit tokens)), :greater, :literal(0)))
    :all_members => {
      exceptions = Number.count(:opposite(inner.condition(edit tokens)))
      :condition(:compare(exceptions, :equal, :literal(0)))
    }
    :sum => {
      term = inner.expression(edit tokens)
      var filter = Condition.all_of([])  // Without a `where`, every member is included.
      if tokens.eat_word("where") { filter = inner.condition(edit tokens) }
      :number(:sum(@as_number(term, tokens), filter))
    }
  }

  tokens.expect_symbol(")")
  expression
}

// Reads what follows `unknown` or `refused`.
fn Scope.nonresponse_test(self, nonresponse: Nonresponse, edit tokens: Tokens) -> Condition {
  reference = @argument(edit tokens)
  question = @questions[reference.question]
  if not question.nonresponses.has(nonresponse) {
    fail tokens.mistake("`{question.name}` doesn't allow {nonresponse.code()}")
  }

  :nonresponse_is(reference, nonresponse)
}

// Reads a question's name in parentheses.
fn Scope.argument(self, edit tokens: Tokens) -> Reference {
  tokens.expect_symbol("(")
  reference = @reference(edit tokens)
  tokens.expect_symbol(")")
  reference
}

fn Scope.reference(self, edit tokens: Tokens) -> Reference {
  name = tokens.name("a question's name or a value")
  question = @question_ids.get(name) else fail tokens.mistake("no question is named `{name}`")
  is_numbered = tokens.eat("[")
  if not @questions[question].is_per_member {
    if is_numbered {
      fail tokens.mistake("`{name}` is asked of the household, not of a member")
    }

    return Reference { question, whose: :household }
  }

  if is_numbered {
    member = tokens.number()
    tokens.expect_symbol("]")
    if not 1 <= member <= member_limit {
      fail tokens.mistake("members are numbered from 1 to {member_limit}")
    }

    return Reference { question, whose: :numbered(member) }
  }

  if @within is :household {
    fail tokens.mistake("`{name}` is asked of each member, so say whose, as in `{name}[1]`")
  }

  Reference { question, whose: :current }
}

fn Scope.as_condition(self, expression: Expression, tokens: Tokens) -> Condition {
  if expression is :condition(condition) { return condition }
  fail tokens.mistake("expected a condition, but found {@describe(expression)}")
}

fn Scope.as_number(self, expression: Expression, tokens: Tokens) -> Number {
  if expression is :number(number) { return number }
  fail tokens.mistake("expected a number, but found {@describe(expression)}")
}

fn Scope.describe(self, expression: Expression) -> Text {
  match expression {
    :number(_) => "a number"
    :condition(_) => "a condition"
    :words(reference) => "`{@questions[reference.question].name}`, which is answered in words"
  }
}

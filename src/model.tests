// Small random scripts, and a slow, plain way to run them. This uses none of the program's code.
import random { Rng }

// The tests try the seeds below this.
pub const sample_count = 1500

// A question is known by the index of its line. Member 0 stands for the household.
pub type Key = (Int, Int)

// An answer to a question: the current member's, or else a numbered one's.
data Name { question: Int, member: Int? }

// The model numbers every answer: no and yes are 0 and 1, and an option is its position.
type Kind = number(low: Int, high: Int) | yes_no | one_of | text

const colors: List<Text> = ["red", "Green", "blue"]

type Amount =
  | constant(Int)
  | named(Name)
  | member
  | count(Rule)
  | sum(Amount, Rule?)
  | plus(Amount, Amount)
  | minus(Amount, Amount)
  | negative(Amount)

type Rule =
  | given(Name)
  | was_put(Name)
  | withheld(Name, reason: Text)
  | is_yes(Name)
  | picked(Name, option: Int, is_equal: Bool)
  | compare(Amount, Text, Amount)
  | negated(Rule)
  | both(Rule, Rule)
  | either(Rule, Rule)
  | anyone(Rule)
  | everyone(Rule)

// What a prompt or a `say` has in braces.
type Quote = amount(Amount) | rule(Rule) | answer(Name) | answer_or_words(Name)

type Exit = label(line: Int) | question(line: Int) | next | stop
type Line = ask(Kind, List<Quote>) | say(List<Quote>) | jump(Rule?, Exit) | begin | end

pub type Sample {
  lines: List<Line> = [],
  // For each line, the index of the `begin` of the loop that it's inside, or 0.
  loops: List<Int> = [],
  size_question: Int? = none,
  most: Int,
  // The reasons, "unknown" and "refused", for which a question lets its answer be withheld.
  reasons: Map<Int, List<Text>> = Map(),
  // Whether it only has conditions that the checker promises to follow exactly.
  pub is_exact: Bool,
}

pub fn Sample.new(seed: Int, may_withhold: Bool = false) -> Sample {
  var rng = random.new(seed)
  var sample = Sample { most: 2 + rng.below(2), is_exact: rng.below(3) > 0 }, loop_number = 0
  if may_withhold { sample.most = 2 }
  for index, mark in random_shape(edit rng).bytes {
    sample.loops.push(loop_number)
    sample.lines.push(match mark {
      'q' => :ask(random_kind(edit rng), [])
      's' => :ask(:number(rng.below(2), sample.most), [])
      '[' => :begin
      ']' => :end
      else => :say([])
    })

    if mark == 's' { sample.size_question = index }
    if mark == '[' { loop_number = index }
    if mark == ']' { loop_number = 0 }
  }

  if may_withhold { sample.allow_withholding(edit rng) }
  for index in 0..sample.lines.size { sample.lines[index] = sample.filled_in(edit rng, index) }
  sample
}

// Each reason multiplies the households to try, so only some questions can have them.
fn Sample.allow_withholding(edit self, edit rng: Rng) {
  var questions = @questions(), household_count = 1
  for question in questions {
    household_count *= @choices(question).size.pow(@owners(question).size)
  }

  rng.shuffle(edit questions)
  for question in questions {
    written = ["unknown", "refused", "unknown refused", "refused unknown"][rng.below(4)]
    reasons = written.words().map(reason => "{reason}")
    grown = household_count * (1 + reasons.size).pow(@owners(question).size)
    if question == @size_question or grown > 3000 { continue }
    @reasons[question] = reasons
    household_count = grown
  }
}

// In a shape, `q` is a question, `s` asks the size, `[` and `]` are a loop's ends, and `.` is room
// for a jump or a say. There are few enough questions to try every household.
fn random_shape(edit rng: Rng) -> Text {
  if rng.below(2) == 0 {
    return [
      "q.q..s[.q..q.]..", "s.[q.]q.[..q.]..", "q.s.[q.q]..[..].q", "q..q..q..s..q.",
    ][rng.below(4)]
  }

  var shape: Text = ["q", ".q", "s"][rng.below(3)], is_in_loop = false, asked = 1, asked_of_each = 0
  for _ in 0..rng.between(4, 18) {
    match rng.below(7) {
      0 | 1 if is_in_loop and asked_of_each < 2 => {
        shape.add("q")
        asked_of_each += 1
      }
      0 | 1 if not is_in_loop and asked < 3 => {
        shape.add("q")
        asked += 1
      }
      2 | 3 if not shape.contains("s") => shape.add("s")
      2 | 3 => {
        shape.add(if is_in_loop { "]" } else { "[" })
        is_in_loop = not is_in_loop
      }
      else => shape.add(".")
    }
  }

  if is_in_loop { shape + "]" } else { shape }
}

fn random_kind(edit rng: Rng) -> Kind {
  match rng.below(8) {
    0 | 1 | 2 => :number(1, 3)
    3 => :number(-1, 1)
    4 | 5 => :yes_no
    6 => :one_of
    else => :text
  }
}

type Spot { line: Int, has_member: Bool, may_aggregate: Bool }

// Gives a question its prompt, or makes use of the room for a jump or a say.
fn Sample.filled_in(self, edit rng: Rng, line: Int) -> Line {
  spot = Spot {
    line,
    has_member: @loops[line] > 0,
    may_aggregate: @size_question is some(size) and (line > size or rng.below(9) == 0),
  }

  match @lines[line] {
    :ask(kind, _) if line > 0 and rng.below(4) == 0 => :ask(kind, @random_quotes(edit rng, spot))
    :say(_) if rng.below(3) > 0 => {
      if rng.below(4) == 0 { return :say(@random_quotes(edit rng, spot)) }
      rule: Rule? = if rng.below(15) == 0 { none } else { @random_rule(edit rng, spot, 2) }
      :jump(rule, @random_exit(edit rng, line))
    }
    else => @lines[line]
  }
}

fn Sample.random_exit(self, edit rng: Rng, line: Int) -> Exit {
  if rng.below(8) == 0 { return :stop }
  if @loops[line] > 0 and rng.below(4) == 0 { return :next }
  var target = rng.between(line + 1, min(line + 4, @lines.size))
  while target < @lines.size and @loops[target] > 0 and @loops[target] != @loops[line] {
    target += 1
  }

  if @questions().has(target) and rng.below(2) == 0 { :question(target) } else { :label(target) }
}

fn Sample.random_quotes(self, edit rng: Rng, spot: Spot) -> List<Quote> {
  List.filled_by(1 + rng.below(2), _ => match rng.below(4) {
    0 => Quote.rule(@random_rule(edit rng, spot, 1))
    1 => :amount(@random_amount(edit rng, spot))
    2 if not @reasons.is_empty() => :answer_or_words(@random_name(edit rng, spot))
    else => :answer(@random_name(edit rng, spot))
  })
}

// Mostly picks a question that comes earlier.
fn Sample.random_name(self, edit rng: Rng, spot: Spot) -> Name {
  earlier = @questions().filter(question => question < spot.line)
  choices = if earlier.is_empty() or rng.below(12) == 0 { @questions() } else { earlier }
  question = choices[rng.below(choices.size)]
  is_numbered = @loops[question] > 0 and (not spot.has_member or rng.below(4) == 0)
  Name { question, member: if is_numbered { 1 + rng.below(@most) } else { none } }
}

fn Sample.random_amount(self, edit rng: Rng, spot: Spot) -> Amount {
  inner = Spot { ..spot, has_member: true, may_aggregate: false }
  match rng.below(12) {
    0 if spot.has_member => :member
    1 if spot.may_aggregate => :count(@random_rule(edit rng, inner, 1))
    2 if spot.may_aggregate and not @is_exact => {
      filter: Rule? = if rng.below(3) == 0 { none } else { @random_rule(edit rng, inner, 1) }
      term = @random_amount(edit rng, inner)
      if term is :named(name) and @reasons.has(name.question) and rng.below(3) > 0 {
        return :sum(term, @random_reply_test(edit rng, name))
      }

      :sum(term, filter)
    }
    3 | 4 if not @is_exact => :minus(@random_amount(edit rng, spot), @random_amount(edit rng, spot))
    5 if not @is_exact => :plus(@random_amount(edit rng, spot), @random_amount(edit rng, spot))
    5 => :plus(@random_amount(edit rng, spot), :constant(1))
    6 => :minus(:constant(3), @random_amount(edit rng, spot))
    7 => :plus(:negative(@random_amount(edit rng, spot)), :constant(2))
    else => {
      for _ in 0..4 {
        name = @random_name(edit rng, spot)
        if @kind_of(name.question) is :number(_, _) { return :named(name) }
      }

      :constant(rng.below(4))
    }
  }
}

fn Sample.random_rule(self, edit rng: Rng, spot: Spot, depth: Int) -> Rule {
  inner = Spot { ..spot, has_member: true, may_aggregate: false }
  match rng.below(if depth == 0 { 4 } else { 10 }) {
    0 => @random_reply_test(edit rng, @random_name(edit rng, spot))
    4 => :negated(@random_rule(edit rng, spot, depth - 1))
    5 | 6 => :both(@random_rule(edit rng, spot, depth - 1), @random_rule(edit rng, spot, depth - 1))
    7 => :either(@random_rule(edit rng, spot, depth - 1), @random_rule(edit rng, spot, depth - 1))
    8 if spot.may_aggregate => :anyone(@random_rule(edit rng, inner, depth - 1))
    9 if spot.may_aggregate => :everyone(@random_rule(edit rng, inner, depth - 1))
    else => @random_test(edit rng, spot)
  }
}

fn Sample.random_reply_test(self, edit rng: Rng, name: Name) -> Rule {
  reasons = @reasons.get(name.question) else return :given(name)
  match rng.below(6) {
    0 => :was_put(name)
    1 => :withheld(name, reasons[rng.below(reasons.size)])
    2 => :negated(:withheld(name, reasons[rng.below(reasons.size)]))
    else => :given(name)
  }
}

// An answer that may be withheld mostly has its reply tested first, though not always well enough.
fn Sample.random_test(self, edit rng: Rng, spot: Spot) -> Rule {
  name = @random_name(edit rng, spot)
  test = @random_answer_test(edit rng, spot, name)
  if not @reasons.has(name.question) or rng.below(4) == 0 { return test }
  :both(@random_reply_test(edit rng, name), test)
}

fn Sample.random_answer_test(self, edit rng: Rng, spot: Spot, name: Name) -> Rule {
  match @kind_of(name.question) {
    :yes_no if rng.below(2) == 0 => :is_yes(name)
    :yes_no => :picked(name, rng.below(2), rng.below(2) == 0)
    :one_of => :picked(name, rng.below(colors.size), rng.below(2) == 0)
    :number(_, _) | :text => {
      symbol = ["<", "<=", "==", "!=", ">=", ">"][rng.below(6)]
      amount = @random_amount(edit rng, spot)
      other = if not @is_exact and rng.below(4) == 0 {
        @random_amount(edit rng, spot)
      } else {
        Amount.constant(rng.below(4))
      }

      if rng.below(4) == 0 {
        :compare(other, symbol, amount)
      } else {
        :compare(amount, symbol, other)
      }
    }
  }
}

// Returns a test of a sum or a count that could follow the last line, unless there are no members.
pub fn Sample.aggregate_test(self, seed: Int) -> Text? {
  if @size_question is none { return none }
  var rng = random.new(seed)
  spot = Spot { line: @lines.size, has_member: false, may_aggregate: true }
  inner = Spot { ..spot, has_member: true, may_aggregate: false }
  filter = @random_rule(edit rng, inner, 1)
  aggregate: Amount = if rng.below(2) == 0 {
    :count(filter)
  } else {
    :sum(@random_amount(edit rng, inner), filter)
  }

  @rule_source(:compare(aggregate, ">", @random_amount(edit rng, spot)))
}

pub fn Sample.source(self) -> Text {
  var source = ""
  for index, line in @lines {
    statement: Text = match line {
      :ask(kind, quotes) => {
        var replies = @type_source(index, kind)
        if @reasons.get(index) is some(reasons) { replies.add(" or {reasons.join(" or ")}") }
        "ask q{index} {replies} {@text_source(quotes)}"
      }
      :say(quotes) => "say {@text_source(quotes)}"
      :jump(none, exit) => exit.source()
      :jump(some(rule), exit) => "if {@rule_source(rule)} {exit.source()}"
      :begin => "for each member"
      :end => "end"
    }

    source.add("line{index}: {statement}\n")
  }

  source + "line{@lines.size}:\n"
}

fn Sample.type_source(self, question: Int, kind: Kind) -> Text {
  match kind {
    :number(low, high) if question == @size_question => "members {low}..{high}"
    :number(low, high) => "number {low}..{high}"
    :yes_no => "yes/no"
    :one_of => "one of {colors.join(", ")}"
    :text => "text"
  }
}

fn Sample.text_source(self, quotes: [Quote]) -> Text {
  pieces = quotes.map(quote => match quote {
    :amount(amount) => @amount_source(amount)
    :rule(rule) => @rule_source(rule)
    :answer(name) => name.source()
    :answer_or_words(name) => "{name.source()}|no reply"
  })

  "\"{pieces.map(piece => "\{{piece}}").join(", ")}?\""
}

fn Exit.source(self) -> Text {
  match self {
    :label(line) => "goto line{line}"
    :question(line) => "goto q{line}"
    :next => "next"
    :stop => "stop"
  }
}

fn Name.source(self) -> Text {
  if @member is some(member) { "q{@question}[{member}]" } else { "q{@question}" }
}

fn Sample.amount_source(self, amount: Amount) -> Text {
  match amount {
    :constant(number) => "{number}"
    :named(name) => name.source()
    :member => "member"
    :count(rule) => "count({@rule_source(rule)})"
    :sum(term, none) => "sum({@amount_source(term)})"
    :sum(term, some(rule)) => "sum({@amount_source(term)} where {@rule_source(rule)})"
    :plus(a, b) => "({@amount_source(a)} + {@amount_source(b)})"
    :minus(a, b) => "({@amount_source(a)} - {@amount_source(b)})"
    :negative(inner) => "(-{@amount_source(inner)})"
  }
}

fn Sample.rule_source(self, rule: Rule) -> Text {
  match rule {
    :given(name) => "answered({name.source()})"
    :was_put(name) => "asked({name.source()})"
    :withheld(name, reason) => "{reason}({name.source()})"
    :is_yes(name) => name.source()
    :picked(name, option, is_equal) =>
      "{name.source()} {if is_equal { "==" } else { "!=" }} {@spelled((name.question, 0), option)}"
    :compare(a, symbol, b) => "{@amount_source(a)} {symbol} {@amount_source(b)}"
    :negated(inner) => "not {@rule_source(inner)}"
    :both(a, b) => "({@rule_source(a)} and {@rule_source(b)})"
    :either(a, b) => "({@rule_source(a)} or {@rule_source(b)})"
    :anyone(inner) => "any({@rule_source(inner)})"
    :everyone(inner) => "all({@rule_source(inner)})"
  }
}

// If there's a reason, the answer is withheld, and only a bad read gets to see it.
pub data Response { answer: Int, reason: Text? = none }

// What a household would say to each question, whether or not it's asked.
pub type Household = Map<Key, Response>

pub fn Sample.questions(self) -> List<Int> {
  List.filled_by(@lines.size, index => index).filter(index => @lines[index] is :ask(_, _))
}

fn Sample.kind_of(self, question: Int) -> Kind {
  :ask(kind, _) = @lines[question] else panic("that line isn't a question")
  kind
}

// Returns the answers that a question can have.
pub fn Sample.choices(self, question: Int) -> List<Int> {
  match @kind_of(question) {
    :number(low, high) => List.filled_by(high - low + 1, offset => low + offset)
    :yes_no => [0, 1]
    :one_of => [0, 1, 2]
    :text => [0]
  }
}

// Returns an answer as it's typed and shown. No two texts are alike, so a mix-up shows.
pub fn Sample.spelled(self, key: Key, answer: Int) -> Text {
  match @kind_of(key.0) {
    :number(_, _) => "{answer}"
    :yes_no => ["no", "yes"][answer]
    :one_of => colors[answer]
    :text => "text {key.0} of {key.1}"
  }
}

pub fn Sample.typed(self, key: Key, response: Response) -> Text {
  if response.reason is some(reason) { "/{reason}" } else { @spelled(key, response.answer) }
}

// Returns the members that a question could be put to.
fn Sample.owners(self, question: Int) -> List<Int> {
  if @loops[question] > 0 { List.filled_by(@most, before => before + 1) } else { [0] }
}

// The first one gives the lowest answer to everything.
pub fn Sample.households(self) -> List<Household> {
  var households: List<Household> = [Household()]
  for question in @questions() {
    choices = @choices(question)
    var responses = choices.map(answer => Response { answer })
    if @reasons.get(question) is some(reasons) {
      for reason in reasons {
        responses += choices.map(answer => Response { answer, reason })
      }
    }

    for member in @owners(question) {
      households = households.flat_map(household => responses.map(response => {
        var extended = copy household
        extended[(question, member)] = response
        extended
      }))
    }
  }

  households
}

pub type Visit {
  sample: read Sample,
  household: read Household,
  line: Int = 0,
  pub asked: List<Key> = [],
  // The prompts, and what was said.
  pub shown: List<Text> = [],
  // For each of those, its line and its member.
  pub places: List<Key> = [],
  // For each question that was asked, the index of its prompt in `shown`.
  pub prompts: List<Int> = [],
  // The index of a line, and the question that it read without an answer.
  pub bad_reads: List<(Int, Int)> = [],
  // All that happened, in the words of a path.
  pub path: List<Text> = [],
}

// Interviews one household. After a bad read, it goes on with what the answer would have been.
pub fn Sample.visit(self, household: Household) -> Visit {
  var visit = Visit { sample: self, household }, member = 0
  while visit.line < @lines.size {
    var next = visit.line + 1
    match @lines[visit.line] {
      :ask(kind, quotes) => {
        visit.prompts.push(visit.shown.size)
        visit.show(quotes, member)
        key = (visit.line, if @loops[visit.line] > 0 { member } else { 0 })
        visit.asked.push(key)
        is_text = kind is :text and household[key].reason is none
        reply: Text = if is_text { "some text" } else { @typed(key, household[key]) }
        visit.note(visit.line, "{name_of(key)} = {reply}")
      }
      :say(quotes) => visit.show(quotes, member)
      :jump(condition, exit) => if condition is not some(rule) or visit.holds(rule, member) {
        visit.note(visit.line, exit.source())
        next = match exit {
          :label(target) | :question(target) => target
          :next => @end_after(visit.line)
          :stop => @lines.size
        }
      }
      :begin => {
        member = 1
        if visit.size() == 0 { next = @end_after(visit.line) + 1 }
        visit.note_turn(visit.line, member)
      }
      :end => {
        visit.note_turn(@loops[visit.line], member + 1)
        if member < household[@size_key()].answer {
          member += 1
          next = @loops[visit.line] + 1
        }
      }
    }

    visit.line = next
  }

  visit
}

fn Sample.end_after(self, line: Int) -> Int {
  line + (@lines[line..].find_where(later => later is :end) else panic("every loop has an end"))
}

fn Sample.size_key(self) -> Key { (@size_question else panic("there are no members"), 0) }

fn name_of(key: Key) -> Text {
  if key.1 == 0 { "q{key.0}" } else { "q{key.0}[{key.1}]" }
}

fn Visit.note(edit self, line: Int, what: Str) { @path.push("line {line + 1}: {what}") }

fn Visit.note_turn(edit self, begin: Int, member: Int) {
  is_there = member <= @household[@sample.size_key()].answer
  @note(begin, if is_there { "member {member} begins" } else { "the loop has no members left" })
}

fn Visit.show(edit self, quotes: [Quote], member: Int) {
  pieces = quotes.map(quote => match quote {
    :amount(amount) => "{@amount(amount, member)}"
    :rule(rule) => if @holds(rule, member) { "yes" } else { "no" }
    :answer_or_words(name) if @reason_given(@key(name, member)) is not none => "no reply"
    :answer(name) | :answer_or_words(name) => {
      answer = @answer(@key(name, member))
      @sample.spelled(@key(name, member), answer)
    }
  })

  @shown.push("{pieces.join(", ")}?")
  @places.push((@line, if @sample.loops[@line] > 0 { member } else { 0 }))
}

fn Visit.key(self, name: Name, member: Int) -> Key {
  (name.question, if @sample.loops[name.question] > 0 { name.member else member } else { 0 })
}

fn Visit.reason_given(self, key: Key) -> Text? {
  reason = try @household[key].reason
  if @asked.has(key) { reason } else { none }
}

fn Visit.answer(edit self, key: Key) -> Int {
  if not @asked.has(key) {
    @bad_reads.push((@line, key.0))
    @note(@line, "reads {name_of(key)}, which wasn't asked")
  } else if @reason_given(key) is some(reason) {
    @bad_reads.push((@line, key.0))
    @note(@line, "reads {name_of(key)}, which was {reason}")
  }

  @household[key].answer
}

fn Visit.size(edit self) -> Int { @answer(@sample.size_key()) }

fn Visit.amount(edit self, amount: Amount, member: Int) -> Int {
  match amount {
    :constant(number) => number
    :named(name) => @answer(@key(name, member))
    :member => member
    :count(rule) => @total(:constant(1), rule)
    :sum(term, rule) => @total(term, rule)
    :plus(a, b) => @amount(a, member) + @amount(b, member)
    :minus(a, b) => @amount(a, member) - @amount(b, member)
    :negative(inner) => -@amount(inner, member)
  }
}

fn Visit.total(edit self, term: Amount, filter: Rule?) -> Int {
  var total = 0
  for member in 1..=@size() {
    if filter is not some(rule) or @holds(rule, member) { total += @amount(term, member) }
  }

  total
}

fn Visit.holds(edit self, rule: Rule, member: Int) -> Bool {
  match rule {
    :given(name) => @asked.has(@key(name, member)) and @reason_given(@key(name, member)) is none
    :was_put(name) => @asked.has(@key(name, member))
    :withheld(name, reason) => @reason_given(@key(name, member)) == reason
    :is_yes(name) => @answer(@key(name, member)) == 1
    :picked(name, option, is_equal) => (@answer(@key(name, member)) == option) == is_equal
    :compare(a, symbol, b) => {
      difference = @amount(a, member) - @amount(b, member)
      if symbol == "!=" { return difference != 0 }
      symbol.contains(if difference < 0 { "<" } else if difference > 0 { ">" } else { "=" })
    }
    :negated(inner) => not @holds(inner, member)
    :both(a, b) => @holds(a, member) and @holds(b, member)
    :either(a, b) => @holds(a, member) or @holds(b, member)
    :anyone(inner) => @total(:constant(1), inner) > 0
    :everyone(inner) => @total(:constant(1), inner) == @size()
  }
}

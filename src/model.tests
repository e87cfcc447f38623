// Small random scripts, and a slow, plain way to run them. This uses none of the program's code.
import random { Rng }

// A question is known by the index of its line. Member 0 stands for the household.
pub type Key = (Int, Int)

// An answer to a question: the current member's, or else a numbered one's.
data Name { question: Int, member: Int? }

type Amount =
  | constant(Int)
  | named(Name)
  | member
  | count(Rule)
  | sum(Amount, Rule)
  | minus(Amount, Amount)

type Rule =
  | given(Name)
  | compare(Amount, Text, Amount)
  | negated(Rule)
  | both(Rule, Rule)
  | either(Rule, Rule)
  | anyone(Rule)
  | everyone(Rule)

type Line = ask | ask_size | say(Amount) | jump(Rule, target: Int) | begin | end

// Every question but the size takes a number from 1 to 3.
pub type Sample {
  lines: List<Line> = [],
  // For each line, the number of the loop that it's inside, or 0.
  loops: List<Int> = [],
  size_question: Int = 0,
  least: Int,
  most: Int,
  // Whether it only has conditions that the checker promises to follow exactly.
  pub is_exact: Bool,
}

pub fn Sample.new(seed: Int) -> Sample {
  var rng = random.new(seed)
  var sample = Sample { least: rng.below(2), most: 2 + rng.below(2), is_exact: rng.below(3) > 0 }

  // In a shape, `.` is room for a jump or a say, and `s` asks the size.
  shape =
    ["q.q..s[.q..q.]..", "s.[q.]q.[..q.]..", "q.s.[q.q]..[..].q", "q..q..q..s..q."][rng.below(4)]
  var room = List<Int>(), loop_number = 0
  for index, mark in shape.bytes {
    sample.loops.push(loop_number)
    match mark {
      'q' => sample.lines.push(:ask)
      's' => {
        sample.size_question = index
        sample.lines.push(:ask_size)
      }
      '[' => {
        loop_number = index
        sample.lines.push(:begin)
      }
      ']' => {
        loop_number = 0
        sample.lines.push(:end)
      }
      else => {
        room.push(index)
        sample.lines.push(:say(:constant(0)))
      }
    }
  }

  for index in room {
    if rng.below(3) > 0 { sample.lines[index] = sample.random_line(edit rng, index) }
  }

  sample
}

type Spot { line: Int, has_member: Bool, may_aggregate: Bool }

fn Sample.random_line(self, edit rng: Rng, line: Int) -> Line {
  spot = Spot {
    line,
    has_member: @loops[line] > 0,
    may_aggregate: line > @size_question or rng.below(9) == 0,
  }

  if rng.below(4) == 0 { return :say(@random_amount(edit rng, spot)) }
  var target = rng.between(line + 1, min(line + 4, @lines.size))
  while target < @lines.size and @loops[target] > 0 and @loops[target] != @loops[line] {
    target += 1
  }

  :jump(@random_rule(edit rng, spot, 2), target)
}

// Mostly picks a question that comes earlier.
fn Sample.random_name(self, edit rng: Rng, spot: Spot) -> Name {
  last = if rng.below(12) == 0 { @lines.size } else { spot.line }
  loop {
    question = rng.below(last)
    if @lines[question] is not :ask | :ask_size { continue }
    is_numbered = @loops[question] > 0 and (not spot.has_member or rng.below(4) == 0)
    return Name { question, member: if is_numbered { 1 + rng.below(@most) } else { none } }
  }
}

fn Sample.random_amount(self, edit rng: Rng, spot: Spot) -> Amount {
  inner = Spot { ..spot, has_member: true, may_aggregate: false }
  match rng.below(9) {
    0 if spot.has_member => :member
    1 if spot.may_aggregate => :count(@random_rule(edit rng, inner, 1))
    2 if spot.may_aggregate and not @is_exact =>
      :sum(@random_amount(edit rng, inner), @random_rule(edit rng, inner, 1))
    3 | 4 if not @is_exact => :minus(@random_amount(edit rng, spot), @random_amount(edit rng, spot))
    else => :named(@random_name(edit rng, spot))
  }
}

fn Sample.random_rule(self, edit rng: Rng, spot: Spot, depth: Int) -> Rule {
  inner = Spot { ..spot, has_member: true, may_aggregate: false }
  match rng.below(if depth == 0 { 4 } else { 10 }) {
    0 => :given(@random_name(edit rng, spot))
    4 => :negated(@random_rule(edit rng, spot, depth - 1))
    5 | 6 => :both(@random_rule(edit rng, spot, depth - 1), @random_rule(edit rng, spot, depth - 1))
    7 => :either(@random_rule(edit rng, spot, depth - 1), @random_rule(edit rng, spot, depth - 1))
    8 if spot.may_aggregate => :anyone(@random_rule(edit rng, inner, depth - 1))
    9 if spot.may_aggregate => :everyone(@random_rule(edit rng, inner, depth - 1))
    else => {
      symbol = ["<", "<=", "==", "!=", ">=", ">"][rng.below(6)]
      :compare(@random_amount(edit rng, spot), symbol, :constant(rng.below(4)))
    }
  }
}

pub fn Sample.source(self) -> Text {
  var source = ""
  for index, line in @lines {
    statement: Text = match line {
      :ask => "ask q{index} number 1..3 \"?\""
      :ask_size => "ask q{index} members {@least}..{@most} \"?\""
      :say(amount) => "say \"\{{amount.source()}}\""
      :jump(rule, target) => "if {rule.source()} goto line{target}"
      :begin => "for each member"
      :end => "end"
    }

    source.add("line{index}: {statement}\n")
  }

  source + "line{@lines.size}:\n"
}

fn Name.source(self) -> Text {
  if @member is some(member) { "q{@question}[{member}]" } else { "q{@question}" }
}

fn Amount.source(self) -> Text {
  match self {
    :constant(number) => "{number}"
    :named(name) => name.source()
    :member => "member"
    :count(rule) => "count({rule.source()})"
    :sum(amount, rule) => "sum({amount.source()} where {rule.source()})"
    :minus(a, b) => "({a.source()} - {b.source()})"
  }
}

fn Rule.source(self) -> Text {
  match self {
    :given(name) => "answered({name.source()})"
    :compare(a, symbol, b) => "{a.source()} {symbol} {b.source()}"
    :negated(rule) => "not {rule.source()}"
    :both(a, b) => "({a.source()} and {b.source()})"
    :either(a, b) => "({a.source()} or {b.source()})"
    :anyone(rule) => "any({rule.source()})"
    :everyone(rule) => "all({rule.source()})"
  }
}

// What a household would answer to each question, whether or not it's asked.
pub type Household = Map<Key, Int>

pub fn Sample.questions(self) -> List<Int> {
  List.filled_by(@lines.size, index => index).filter(index => @lines[index] is :ask | :ask_size)
}

// The first one gives the lowest answer to everything.
pub fn Sample.households(self) -> List<Household> {
  var households: List<Household> = [Household()]
  for question in @questions() {
    (low, high) = if question == @size_question { (@least, @most) } else { (1, 3) }
    (first, last) = if @loops[question] > 0 { (1, @most) } else { (0, 0) }
    for member in first..=last {
      households = households.flat_map(household => List.filled_by(high - low + 1, offset => {
        var extended = copy household
        extended[(question, member)] = low + offset
        extended
      }))
    }
  }

  households
}

pub type Visit {
  sample: read Sample,
  household: read Household,
  line: Int = 0,
  pub asked: List<Key> = [],
  pub said: List<Int> = [],
  // The index of a line, and the question that it read without an answer.
  pub bad_reads: List<(Int, Int)> = [],
}

// Interviews one household. After a bad read, it goes on with what the answer would have been.
pub fn Sample.visit(self, household: Household) -> Visit {
  var visit = Visit { sample: self, household }, member = 0
  while visit.line < @lines.size {
    var next = visit.line + 1
    match @lines[visit.line] {
      :ask | :ask_size =>
        visit.asked.push((visit.line, if @loops[visit.line] > 0 { member } else { 0 }))
      :say(amount) => visit.said.push(visit.amount(amount, member))
      :jump(rule, target) => if visit.holds(rule, member) { next = target }
      :begin => {
        member = 1
        if visit.size() == 0 {
          while @lines[next - 1] is not :end { next += 1 }
        }
      }
      :end => if member < household[(@size_question, 0)] {
        member += 1
        next = @loops[visit.line] + 1
      }
    }

    visit.line = next
  }

  visit
}

fn Visit.key(self, name: Name, member: Int) -> Key {
  (name.question, if @sample.loops[name.question] > 0 { name.member else member } else { 0 })
}

fn Visit.answer(edit self, key: Key) -> Int {
  if not @asked.has(key) { @bad_reads.push((@line, key.0)) }
  @household[key]
}

fn Visit.size(edit self) -> Int { @answer((@sample.size_question, 0)) }

fn Visit.amount(edit self, amount: Amount, member: Int) -> Int {
  match amount {
    :constant(number) => number
    :named(name) => @answer(@key(name, member))
    :member => member
    :count(rule) => @total(:constant(1), rule)
    :sum(term, rule) => @total(term, rule)
    :minus(a, b) => @amount(a, member) - @amount(b, member)
  }
}

fn Visit.total(edit self, term: Amount, rule: Rule) -> Int {
  var total = 0
  for member in 1..=@size() {
    if @holds(rule, member) { total += @amount(term, member) }
  }

  total
}

fn Visit.holds(edit self, rule: Rule, member: Int) -> Bool {
  match rule {
    :given(name) => @asked.has(@key(name, member))
    :compare(a, symbol, b) => {
      difference = @amount(a, member) - @amount(b, member)
      if symbol == "!=" { return difference != 0 }
      symbol.contains(if difference < 0 { "<" } else if difference > 0 { ">" } else { "=" })
    }
    :negated(inner) => not @holds(inner, member)
    :both(a, b) => @holds(a, member) and @holds(b, member)
    :either(a, b) => @holds(a, member) or @holds(b, member)
    :anyone(inner) => @total(:constant(1), inner) > 0
    :everyone(inner) => @total(:constant(1), inner) == @size()
  }
}

// A questionnaire, as the parser hands it on: its names are resolved and its types are checked.
import json { Json }
import ./semantics

// Something wrong with a script, or with a file of answers.
pub data Mistake { line: Int, message: Text }

pub type Kind = number(low: Int, high: Int) | yes_no | one_of(List<Text>) | text

// A reply that has no value. Scripts, messages and results all spell it by its case's name.
pub type Nonresponse = unknown | refused

// Returns the reply as someone would type it in full.
pub fn Nonresponse.code(self) -> Text { "/{@name}" }

pub data Question {
  name: Text,
  kind: Kind,
  // Those that it allows, in the order of `Nonresponse.all`.
  nonresponses: List<Nonresponse> = [],
  line: Int,
  is_per_member: Bool = false,
}

// A position in a script's questions.
pub type QuestionId = Size

// `words` holds a text, or an option as the script spells it.
pub type Answer = number(Int) | yes_no(Bool) | words(Text)

pub Answer is Json { tag = :untagged }

// Returns the answer as someone would type it.
pub fn Answer.text(self) -> Text {
  match self {
    :number(number) => "{number}"
    :yes_no(is_yes) => if is_yes { "yes" } else { "no" }
    :words(words) => words
  }
}

// What a question got when it was asked.
pub type Reply = answer(Answer) | nonresponse(Nonresponse)

// The checker follows each member that a household could have, so there has to be a limit.
pub const member_limit = 999

// `current` is the member that a loop, or a `count` or `sum`, has got to.
pub type Whose = household | current | numbered(Int)

// A place where an expression names an answer.
pub data Reference { question: QuestionId, whose: Whose = :household }

// Where one answer is kept. It has a member just if its question is asked of each member.
pub data Slot { question: QuestionId, member: Int? }

// Returns the slot that's meant while it's the turn of `member`.
pub fn Reference.slot(self, member: Int?) -> Slot {
  claim result == semantics.slot_named(self, member)

  owner: Int? = match @whose {
    :household => none
    :current => member else panic("a member's answer needs a number outside a loop")
    :numbered(number) => number
  }

  Slot { question: @question, member: owner }
}

// `count` and `sum` go through all the members. They don't nest.
pub type Number =
  | literal(Int)
  | answer(Reference)
  | member
  | negate(Number)
  | add(List<Number>)
  | count(Condition)
  | sum(Number, filter: Condition)

// A symbol comes before any shorter one that it begins with, which the parser relies on.
pub table Comparison | symbol: Str {
  equal              | "=="
  unequal            | "!="
  at_most            | "<="
  at_least           | ">="
  less               | "<"
  greater            | ">"
}

// `all_of` and `any_of` go from left to right, and stop reading once the result is settled.
pub type Condition =
  | answered(Reference)
  | asked(Reference)
  | nonresponse_is(Reference, Nonresponse)
  | answer_is(Reference, Answer)
  | compare(Number, Comparison, Number)
  | opposite(Condition)
  | all_of(List<Condition>)
  | any_of(List<Condition>)

// A part of a text that's shown to the interviewer. A `fallback` stands in for a nonresponse.
pub type Piece =
  | literal(Text)
  | number(Number)
  | condition(Condition)
  | answer(Reference)
  | answer_or(reference: Reference, fallback: Text)

// `target` is the position of a later statement, or the number of statements for the script's end.
// `written` is how the author put it, such as "goto school".
pub data Jump { condition: Condition?, target: Size, leaves_loop: Bool, written: Text }

// Each end of a loop holds the position of the other. Loops don't nest, and no jump enters one.
pub type Action =
  | ask(question: QuestionId, prompt: List<Piece>)
  | say(List<Piece>)
  | jump(Jump)
  | begin_loop(end: Size)
  | end_loop(begin: Size)

// `in_loop` is the position of the loop that it's inside. A loop's end counts as inside.
pub data Statement { line: Int, action: Action, in_loop: Size? }

// The question that says how many members there are, and the range that it allows.
pub data Roster { question: QuestionId, min_members: Int, max_members: Int }

pub fn Roster.slot(self) -> Slot { Slot { question: @question, member: none } }

// A script that has a loop, a `count` or a `sum` has a roster.
pub data Script {
  questions: List<Question>,
  question_ids: Map<Text, QuestionId>,
  statements: List<Statement>,
  roster: Roster?,
}
  where (every id, question in questions { question_ids.get(question.name) == id })
    and (every question in questions { has_answers(question.kind) })
    and is_good_roster(roster, questions)
    and loop_at(statements, 0) is none
    and every position in 0..statements.size { is_in_place(statements, questions, position) }

// The proofs of the checker and the runner rest on the rules above. The parser isn't proved to keep
// them, so they're checked for each script.
fn has_answers(kind: Kind) -> Bool {
  match kind {
    :number(low, high) => low <= high
    :one_of(options) => not options.is_empty()
    :yes_no | :text => true
  }
}

fn is_good_roster(roster: Roster?, questions: [Question]) -> Bool {
  some(Roster { question, min_members, max_members }) = roster else return true
  questions.get(question) is some(asked)
    and asked.kind is :number(low, high)
    and 0 <= low
    and low == min_members
    and high == max_members
    and asked.nonresponses.is_empty()
}

pub fn loop_at(statements: [Statement], position: Int) -> Size? {
  (try statements.get(position)).in_loop
}

// Whether a statement agrees with the loops around it.
fn is_in_place(statements: [Statement], questions: [Question], position: Int) -> Bool {
  statement = statements.get(position) else return false
  here = statement.in_loop
  if here is some(begin) {
    some(:begin_loop(end)) = statements.get(begin)?.action else return false
    if not begin < position <= end { return false }
  }

  after = loop_at(statements, position + 1)
  match statement.action {
    :ask(question, _) =>
      after == here and questions.get(question)?.is_per_member == (here is not none)
    :say(_) => after == here
    :jump(jump) => after == here
      and position < jump.target <= statements.size
      and loop_at(statements, jump.target) == if jump.leaves_loop { none } else { here }
    :begin_loop(end) => here is none
      and position < end
      and statements.get(end)?.action is some(:end_loop(_))
      and every inner in position + 1..end + 1 { loop_at(statements, inner) == position }
    :end_loop(begin) => here == begin and after is none
  }
}

// What `is_in_place` gives to other modules' proofs.
pub proof fn is_well_placed(script: Script, position: Size) {
  spec statements = script.statements

  require position < statements.size

  claim is_in_place(statements, script.questions, position)
  claim if statements[position].action is :begin_loop(end) {
    position < end < statements.size
      and every inner in position + 1..end + 1 { loop_at(statements, inner) == position }
  }
}

pub fn Script.max_members(self) -> Int { @roster?.max_members else 0 }

pub fn Script.is_roster(self, question: QuestionId) -> Bool { @roster?.question == question }

pub fn Script.roster_slot(self) -> Slot {
  roster = @roster else panic("only a script with a roster goes through its members")
  roster.slot()
}

// Returns a name such as `size`, or `age[2]` for a member's answer.
pub fn Script.name_of(self, slot: Slot) -> Text {
  name = @questions[slot.question].name
  if slot.member is some(member) { "{name}[{member}]" } else { name }
}

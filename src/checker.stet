// Follows every path through a script at once. Jumps only go forward, so one pass finds when each
// statement is reached. A loop is passed through once for each member that a household could have.
import ./logic { Formula, TooMuchWork, certain, impossible }
import ./meaning { Meaning }
import ./path { Event, Step, UnsafeRead }
import ./reads { Context }
import ./script { Jump, Mistake, QuestionId, Script, Slot }

// Enough for thousands of questions, and spent in a few seconds.
const default_max_steps = 20_000_000

// A script that has passed. Only `check_script` can make one.
pub check Checked { pub script: Script }

// The mistakes are in order of their lines.
pub data Rejected { mistakes: List<Mistake> }

pub fn check_script(take script: Script, max_steps: Size = default_max_steps) -> Checked {
  mistakes = find_mistakes(script, max_steps)
  if not mistakes.is_empty() { fail Rejected { mistakes } }
  Checked { script }
}

fn find_mistakes(script: Script, max_steps: Size) -> List<Mistake> {
  var walk = Walk(script, max_steps)
  walk.visit_all() catch e {
    match e {
      TooMuchWork(_) | TooDeep(_) => return [Mistake { line: walk.line, message: too_complex }]
    }
  }

  (walk.unsafe_reads.values() + walk.unreachable_questions()).sorted_by(mistake => mistake.line)
}

const too_complex =
  "the paths are too tangled to check: simplify the conditions, or allow fewer members"

type Walk {
  script: read Script,
  meaning: Meaning,
  // When a path arrives at each statement, or at the script's end, by the jumps seen so far. Inside
  // a loop, that takes the current turn for granted.
  arrivals: List<Formula>,
  is_reached: List<Bool>,
  steps: List<Step> = [],
  // A statement gets one mistake for each question, however many members it goes wrong for.
  unsafe_reads: Map<(Size, QuestionId), Mistake> = Map(),
  // The line that the walk has got to.
  line: Int = 1,
}

fn Walk.new(script: Script, max_steps: Size) -> Walk {
  Walk {
    script,
    meaning: Meaning(script, max_steps),
    arrivals: List.filled(script.statements.size + 1, impossible),
    is_reached: List.filled(script.statements.size, false),
  }
}

fn Walk.visit_all(edit self) {
  @arrivals[0] = certain
  for position in 0..@script.statements.size { @visit(position, none) }
}

// Passes on the paths that have arrived at a statement. A loop visits its own body, so no path is
// left there when `visit_all` comes by.
fn Walk.visit(edit self, position: Size, member: Int?) {
  @meaning.formulas.spend_step()
  when = @take_arrivals(position)
  if when == impossible { return }

  statement = @script.statements[position]
  @line = statement.line
  @check_reads(position, Context { when, member })
  match statement.action {
    :ask(question, _) => {
      @meaning.note_answered(Slot { question, member }, when)
      @note(when, :asked(Slot { question, member }))
      @arrive(position + 1, when)
    }
    :say(_) => @arrive(position + 1, when)
    :jump(jump) => @visit_jump(position, jump, Context { when, member })
    :begin_loop(end) => @visit_loop(position, end, when)
    :end_loop(_) => panic("a loop takes the paths that arrive at its end")
  }
}

fn Walk.check_reads(edit self, position: Size, context: Context) {
  inexact_before = @meaning.formulas.inexact_tests
  for read in reads.of_action(edit @meaning, @script.statements[position].action, context) {
    is_answered = @meaning.when_answered(read.slot)
    is_missing = @meaning.in_turn(@meaning.formulas.without(read.when, is_answered))
    if is_missing == impossible { continue }

    key = (position, read.slot.question)
    if not @unsafe_reads.has(key) {
      is_supposed = @meaning.formulas.inexact_tests > inexact_before
      unsafe_read = UnsafeRead { line: @line, slot: read.slot, is_missing, is_supposed }
      message = path.explain(@meaning, @steps, unsafe_read)
      @unsafe_reads[key] = Mistake { line: @line, message }
    }

    // The walk goes on to find more mistakes, whose paths may depend on what this read is taken to
    // be.
    @note(is_missing, :read_unasked(read.slot))
  }
}

fn Walk.visit_jump(edit self, position: Size, jump: Jump, context: Context) {
  inexact_before = @meaning.formulas.inexact_tests
  var is_met = certain
  if jump.condition is some(condition) { is_met = @meaning.formula(condition, context.member) }
  jumps = @meaning.formulas.both(context.when, is_met)
  goes_on = @meaning.formulas.without(context.when, is_met)
  if @meaning.formulas.inexact_tests > inexact_before {
    @note(jumps, :supposed(true))
    @note(goes_on, :supposed(false))
  }

  @note(jumps, :jumped(jump.written))
  @arrive(jump.target, if jump.leaves_loop { @meaning.in_turn(jumps) } else { jumps })
  @arrive(position + 1, goes_on)
}

fn Walk.visit_loop(edit self, begin: Size, end: Size, entered: Formula) {
  var still_looping = entered
  for member in 1..=@script.max_members() + 1 {
    @line = @script.statements[begin].line
    is_there = @meaning.has_member(member)
    ends = @meaning.formulas.without(still_looping, is_there)
    @note(ends, :loop_ends)
    @arrive(end + 1, ends)

    goes_on = @meaning.formulas.both(still_looping, is_there)
    if goes_on == impossible { return }
    @note(goes_on, :member_begins(member))
    @meaning.turn = goes_on
    @arrive(begin + 1, certain)
    for position in begin + 1..end { @visit(position, member) }
    still_looping = @meaning.in_turn(@take_arrivals(end))
    @meaning.turn = certain
  }
}

fn Walk.note(edit self, when: Formula, take event: Event) {
  if when != impossible {
    @steps.push(Step { line: @line, turn: @meaning.turn, when, event })
  }
}

fn Walk.arrive(edit self, position: Size, when: Formula) {
  @arrivals[position] = @meaning.formulas.either(@arrivals[position], when)
}

fn Walk.take_arrivals(edit self, position: Size) -> Formula {
  when = replace(edit @arrivals[position], impossible)
  if not @is_reached[position] { @is_reached[position] = @meaning.in_turn(when) != impossible }
  when
}

fn Walk.unreachable_questions(self) -> List<Mistake> {
  var mistakes = List<Mistake>(), last_reached_line = 0
  for position, statement in @script.statements {
    if @is_reached[position] {
      last_reached_line = statement.line
    } else if statement.action is :ask(question, _) {
      name = @script.questions[question].name
      message = "no path reaches `{name}`: every path that gets to line {last_reached_line} turns away there"
      mistakes.push(Mistake { line: statement.line, message })
    }
  }

  mistakes
}

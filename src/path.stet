// Shows an author one path through a script, on which an answer is read but was never given.
import ./logic { Formula, Logic, Values, certain }
import ./meaning { Meaning }
import ./script { Slot }

// `supposed` is the outcome of a condition that the checker doesn't follow exactly.
pub type Event =
  | asked(Slot)
  | read_unasked(Slot)
  | member_begins(Int)
  | loop_ends
  | jumped(Text)
  | supposed(Bool)

// Something that happens on the paths for which both formulas are true.
pub data Step { line: Int, turn: Formula, when: Formula, event: Event }

// `is_missing` is when the slot is read without an answer.
pub data UnsafeRead { line: Int, slot: Slot, is_missing: Formula, is_supposed: Bool }

const caution = "The checker doesn't relate a sum, or a test of several answers, to the other conditions, so this path may be impossible."

// Steps in a row mostly share their formulas, and testing one may go through every member.
type LastTested { formula: Formula = certain, is_true: Bool = true }

fn LastTested.holds(edit self, logic: Logic, formula: Formula, values: Values) -> Bool {
  if formula != @formula {
    self = LastTested { formula, is_true: logic.holds(formula, values) }
  }

  @is_true
}

// `steps` has all that can happen before the read, in order.
pub fn explain(meaning: Meaning, steps: [Step], read: UnsafeRead) -> Text {
  logic = meaning.formulas.logic
  values = logic.example(read.is_missing)
  name = meaning.script.questions[read.slot.question].name
  var text = "`{name}` may have no answer here, as on this path:", is_supposed = read.is_supposed
  var turn = LastTested {}, when = LastTested {}
  for step in steps {
    if not (turn.holds(logic, step.turn, values) and when.holds(logic, step.when, values)) {
      continue
    }

    if step.event is :supposed(_) { is_supposed = true }
    if describe(meaning, step.event, values) is some(what) {
      text.add("\n  line {step.line}: {what}")
    }
  }

  text.add("\n  line {read.line}: reads {meaning.script.name_of(read.slot)}, which wasn't asked")
  if is_supposed {
    text.add("\n  {caution}\n  If it is, test `answered({name})` before the read.")
  }

  text
}

// Returns none for an answer that makes no difference to the path.
fn describe(meaning: Meaning, event: Event, values: Values) -> Text? {
  match event {
    :asked(slot) => {
      answer = try meaning.formulas.answer_in(values, slot)
      "{meaning.script.name_of(slot)} = {answer.text()}"
    }
    :read_unasked(slot) => {
      answer = try meaning.formulas.answer_in(values, slot)
      "suppose {meaning.script.name_of(slot)} = {answer.text()}, though it wasn't asked"
    }
    :member_begins(member) => "member {member} begins"
    :loop_ends => "the loop has no members left"
    :jumped(written) => written
    :supposed(is_met) => "suppose that the condition is {is_met}"
  }
}

// Shows an author one path through a script, on which an answer is read but was never given.
import ./formulas { Formulas, Mark }
import ./logic { Formula, Values, certain }
import ./script { Answer, Mistake, Nonresponse, Script, Slot }
import ./search { Need, Search, Way }
import ./trial { Trial }

// `supposed` is the outcome of a condition that the checker doesn't follow exactly.
pub type Event =
  | asked(Slot)
  | read_unanswered(Slot)
  | member_begins(Int)
  | loop_ends
  | jumped(Text)
  | supposed(Bool)

// Something that happens on the paths for which both formulas are true.
pub data Step { line: Int, turn: Formula, when: Formula, event: Event }

pub data UnsafeRead {
  line: Int,
  slot: Slot,
  // When the slot is read without an answer.
  is_missing: Formula,
  is_supposed: Bool,
  // These say how far the checker had got.
  steps_before: Size,
  mark: Mark,
}

const caution = "The checker doesn't relate a sum, or a test of several answers, to the other conditions, so this path may be impossible."

// Steps in a row mostly share their formulas, and testing one may go through every member.
type LastTested { formula: Formula = certain, is_true: Bool = true }

inline fn LastTested.holds<E>(
  edit self,
  formula: Formula,
  test: fn(Formula) -> Bool fails E,
) -> Bool {
  if formula != @formula { self = LastTested { formula, is_true: test(formula) } }
  @is_true
}

// Picks out the steps of one path, on which `test` says whether a formula is true.
inline fn steps_taken<E>(
  steps: [Step],
  may_suppose: Bool,
  test: fn(Formula) -> Bool fails E,
) -> List<read Step> {
  var taken = List<read Step>(), turn = LastTested {}, when = LastTested {}
  for step in steps {
    if step.event is :supposed(_) and not may_suppose { continue }
    if turn.holds(step.turn, test) and when.holds(step.when, test) { taken.push(step) }
  }

  taken
}

// Where a path's replies come from: some values that the formulas allow, or a real household.
type Witness = example(Values) | household(read Trial)

// Both of these return none for a reply that had made no difference by the time of `mark`.
fn Witness.answer(self, formulas: Formulas, slot: Slot, mark: Mark) -> Answer? {
  match self {
    :example(values) => formulas.answer_in(values, slot, mark)
    :household(trial) if formulas.had_used(:answer(slot), mark) => trial.answer(slot)
    :household(_) => none
  }
}

fn Witness.nonresponse(self, formulas: Formulas, slot: Slot, mark: Mark) -> Nonresponse? {
  match self {
    :example(values) => formulas.nonresponse_in(values, slot, mark)
    :household(trial) if formulas.had_used(:status(slot), mark) => trial.nonresponse(slot)
    :household(_) => none
  }
}

// The steps that lead to a read, as they're shown.
type Route {
  text: Text = "",
  supposes_condition: Bool = false,
  // When each of the earlier bad reads happens, whose answers it supposes.
  supposed_reads: List<Formula> = [],
  nonresponses: Map<Slot, Nonresponse> = Map(),
}

// A bad read, the best route to it so far, and what a household would need for a better one.
type Explanation { read: UnsafeRead, route: Route, way: Way }

// Returns a mistake with a path for each read, in the same order, which is also the order in which
// households are searched for. `steps` has all that can happen before the reads, in order.
pub fn with_paths(formulas: Formulas, steps: [Step], reads: [UnsafeRead]) -> List<Mistake> {
  claim result.size == reads.size

  var explanations = reads.map(read => Explanation {
    read,
    route: first_route(formulas, steps, read),
    way: [Need { formula: read.is_missing }],
  })

  var search = Search(formulas)
  for id, explanation in explanations {
    if explanation.route.supposes_condition { search.add_goal(id, [explanation.way]) }
  }

  while search.next_met() is some(id) {
    edit explanation = explanations[id]
    explanation.route = real_route(edit search.trial, steps, explanation.read) catch _ { continue }

    // The next path shouldn't have a large household just because this one needed it.
    search.trial.forget_answers()

    supposed = explanation.route.supposed_reads
    if supposed.is_empty() { continue }
    explanation.way += supposed.map(formula => Need { formula, is_true: false })
    search.add_goal(id, [explanation.way], rounds: rounds_to_avoid_reads)
  }

  explanations.map(explanation => explanation.mistake(formulas.script))
}

// A household that gets to a read without the earlier bad reads is better still. Often there's
// none, so it only gets a few tries.
const rounds_to_avoid_reads = 6

// Returns a route that the formulas allow. If it supposes a condition, it may be impossible.
fn first_route(formulas: Formulas, steps: [Step], read: UnsafeRead) -> Route {
  values = formulas.logic.example(read.is_missing)
  taken = steps_taken(steps[..read.steps_before], may_suppose: true, formula => {
    formulas.logic.holds(formula, values)
  })

  Route(formulas, taken, read, :example(values))
}

// Returns the route that a household takes. It fails if the search's steps run out.
fn real_route(edit trial: Trial, steps: [Step], read: UnsafeRead) -> Route {
  trial.spend_steps(read.steps_before)
  taken =
    steps_taken(steps[..read.steps_before], may_suppose: false, formula => { trial.holds(formula) })

  Route(trial.formulas, taken, read, :household(trial))
}

fn Route.new(formulas: Formulas, taken: [read Step], read: UnsafeRead, witness: Witness) -> Route {
  var route = Route { supposes_condition: read.is_supposed and witness is :example(_) }
  for step in taken { route.add(formulas, step, witness, read.mark) }
  route
}

fn Route.add(edit self, formulas: Formulas, step: Step, witness: Witness, mark: Mark) {
  script = formulas.script
  what: Text = match step.event {
    :asked(slot) if witness.nonresponse(formulas, slot, mark) is some(nonresponse) => {
      @nonresponses[slot] = nonresponse
      "{script.name_of(slot)} = {nonresponse.code()}"
    }
    :asked(slot) => {
      answer = witness.answer(formulas, slot, mark) else return
      "{script.name_of(slot)} = {answer.text()}"
    }
    :read_unanswered(slot) => {
      answer = witness.answer(formulas, slot, mark) else return
      @supposed_reads.push(step.when)
      "suppose {script.name_of(slot)} = {answer.text()}, though it {@why_unanswered(slot)}"
    }
    :member_begins(member) => "member {member} begins"
    :loop_ends => "the loop has no members left"
    :jumped(written) => written
    :supposed(is_met) => {
      @supposes_condition = true
      "suppose that the condition is {is_met}"
    }
  }

  @text.add("\n  line {step.line}: {what}")
}

fn Route.why_unanswered(self, slot: Slot) -> Text {
  nonresponse = @nonresponses.get(slot) else return "wasn't asked"
  "was {nonresponse.name}"
}

fn UnsafeRead.complaint(self, script: Script) -> Text {
  "`{script.questions[@slot.question].name}` may have no answer here"
}

pub fn UnsafeRead.without_path(self, script: Script) -> Mistake {
  Mistake { line: @line, message: "{@complaint(script)} (path not shown)" }
}

fn Explanation.mistake(self, script: Script) -> Mistake {
  (line, slot) = (@read.line, @read.slot)
  var message = "{@read.complaint(script)}, as on this path:{@route.text}"
  message.add("\n  line {line}: reads {script.name_of(slot)}, which {@route.why_unanswered(slot)}")
  if @route.supposes_condition {
    name = script.questions[slot.question].name
    message.add("\n  {caution}\n  If it is, test `answered({name})` before the read.")
  }

  Mistake { line, message }
}

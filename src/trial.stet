// Works out the checker's formulas for one real household. Here a sum, or a test of several
// answers, does follow from its parts.
import ./answers
import ./formulas { Addend, Formulas, World }
import ./linear { Term, Unknown }
import ./logic { Formula, Test, TooMuchWork, certain }
import ./script { Answer, Nonresponse, Slot }
import ./semantics { Household }

pub type Trial {
  pub readonly formulas: read Formulas,
  // It gives the lowest answer to any question that's left out.
  answers: Map<Slot, Answer> = Map(),
  nonresponses: Map<Slot, Nonresponse> = Map(),
  // The unknowns that have been worked out since a reply last changed.
  amounts: Map<Unknown, i128> = Map(),
  steps_left: Size,
  // The steps that can't be spent until the current ration ends.
  held_back: Size = 0,
}
  claim every slot, answer in @answers {
    answers.fits(answer, semantics.kind_in(@formulas.script, slot))
  }
  claim every slot, nonresponse in @nonresponses {
    semantics.nonresponses_for(@formulas.script, slot).has(nonresponse)
  }
  claim every world: World {
    if is_world_of(@formulas, household_of(@answers, @nonresponses), world) {
      every unknown, amount in @amounts { world.amounts.of_unknown(unknown) == amount }
    }
  }

spec fn household_of(
  answers: Map<Slot, Answer>,
  nonresponses: Map<Slot, Nonresponse>,
) -> Household {
  Household { answers: SpecMap.of(answers), nonresponses: SpecMap.of(nonresponses) }
}

pub spec fn Trial.household(self) -> Household { household_of(@answers, @nonresponses) }

spec fn is_world_of(formulas: Formulas, household: Household, world: World) -> Bool {
  formulas.allows(world) and identical(world.household, household)
}

spec fn Trial.is_in(self, world: World) -> Bool { is_world_of(@formulas, @household(), world) }

pub fn Trial.new(formulas: Formulas, max_steps: Size) -> Trial {
  Trial { formulas, steps_left: max_steps }
}

pub fn Trial.has_steps(self) -> Bool { @steps_left > 0 }

// Lets at most this many of the remaining steps be spent, until `end_ration`.
pub fn Trial.begin_ration(edit self, steps: Size) {
  require @held_back == 0

  @held_back = max(@steps_left - steps, 0)
  @steps_left -= @held_back
}

pub fn Trial.end_ration(edit self) { @steps_left += replace(edit @held_back, 0) }

pub fn Trial.spend_steps(edit self, count: Size) {
  if @steps_left < count { fail TooMuchWork {} }
  @steps_left -= count
}

pub fn Trial.answer(self, slot: Slot) -> Answer {
  claim result == semantics.answer_in(@formulas.script, @household(), slot)

  if @answers.get(slot) is some(answer) { return answer }
  kind = @formulas.script.questions[slot.question].kind
  formulas.answer_of(if kind is :number(low, _) { low } else { 0 }, kind)
}

pub fn Trial.member_count(self) -> Int {
  claim if @formulas.script.roster is some(roster) {
    semantics.answer_in(@formulas.script, @household(), roster.slot()) == :number(result)
  }

  roster = @formulas.script.roster else return 0
  if @answers.get(roster.slot()) is some(:number(count)) { count } else { roster.min_members }
}

// `code` has to be in the range of the slot's unknown.
pub fn Trial.set_answer(edit self, slot: Slot, code: Int) {
  @answers[slot] = formulas.answer_of(code, @formulas.script.questions[slot.question].kind)
  @amounts.clear()
}

pub fn Trial.nonresponse(self, slot: Slot) -> Nonresponse? {
  claim result == semantics.nonresponse_in(@formulas.script, @household(), slot)

  @nonresponses.get(slot)
}

// `status` has to be in the range of its unknown. The slot's answer is kept, in case it comes back.
pub fn Trial.set_status(edit self, slot: Slot, status: Int) {
  match formulas.nonresponse_of(status, @formulas.script.questions[slot.question].nonresponses) {
    some(nonresponse) => @nonresponses[slot] = nonresponse
    none => _ = @nonresponses.swap_remove(slot)
  }

  @amounts.clear()
}

pub fn Trial.forget_answers(edit self) {
  @answers.clear()
  @nonresponses.clear()
  @amounts.clear()
}

pub fn Trial.holds(edit self, formula: Formula) -> Bool {
  claim every world: World {
    if succeeds and @is_in(world) { result == world.says(formula) }
  }

  @spend_steps(1)
  var at = formula
  while at > certain {
    invariant every world: World {
      if @is_in(world) { world.says(at) == world.says(formula) }
    }

    node = @formulas.logic.node(at)
    at = if @passes(node.test) { node.at_most } else { node.above }
  }

  at == certain
}

pub fn Trial.passes(edit self, test: Test) -> Bool {
  claim every world: World {
    if succeeds and @is_in(world) {
      result == ((world.valuation.values.get(test.variable) else 0) <= test.limit)
    }
  }

  quantity = @formulas.quantity(test.variable)
  @total(quantity.terms) - quantity.low <= test.limit
}

pub fn Trial.total(edit self, terms: [Term]) -> i128 {
  claim every world: World {
    if succeeds and @is_in(world) { result == world.amounts.of_terms(terms) }
  }

  var total = i128(0)
  for term in terms { total += @amount(term.unknown) * term.factor }

  total
}

pub fn Trial.amount(edit self, unknown: Unknown) -> i128 {
  max_depth 500  // Through `answered`, each sum can depend on the one before it.
  claim every world: World {
    if succeeds and @is_in(world) { result == world.amounts.of_unknown(unknown) }
  }

  @spend_steps(1)
  if @amounts.get(unknown) is some(known) { return known }
  amount: i128 = match @formulas.origins[unknown].source {
    :answer(slot) => {
      kind = @formulas.script.questions[slot.question].kind
      if kind is :one_of(options) { @spend_steps(options.size / 4) }  // It's looked up in the list.
      formulas.code_of(@answer(slot), kind)
    }
    :status(slot) =>
      formulas.status_of(@nonresponse(slot), @formulas.script.questions[slot.question].nonresponses)
    :count(included) => @count(included)
    :sum(addends) => @sum(addends)
  }

  proof formulas.amount_follows_from_source(@formulas, unknown)
  @amounts[unknown] = amount
  amount
}

fn Trial.count(edit self, included: [Formula]) -> Int {
  claim every world: World {
    if succeeds and @is_in(world) { result == world.count(included) }
  }

  var count = 0
  for when in included {
    if @holds(when) { count += 1 }
  }

  count
}

fn Trial.sum(edit self, addends: [Addend]) -> i128 {
  claim every world: World {
    if succeeds and @is_in(world) { result == world.sum(addends) }
  }

  var total = i128(0)
  for addend in addends {
    if @holds(addend.when) { total += @total(addend.value.terms) + addend.value.constant }
  }

  total
}

// Works out the checker's formulas for one real household. Here a sum, or a test of several
// answers, does follow from its parts.
import ./formulas { Addend, Formulas }
import ./linear { Term, Unknown }
import ./logic { Formula, Test, TooMuchWork, certain }
import ./script { Answer, Slot }
import ./semantics { Household }

pub type Trial {
  pub readonly formulas: read Formulas,
  // It gives the lowest answer to any question that's left out.
  pub readonly household: Household = Map(),
  // The unknowns that have been worked out since an answer last changed.
  amounts: Map<Unknown, i128> = Map(),
  pub steps_left: Size,
}

pub fn Trial.new(formulas: Formulas, max_steps: Size) -> Trial {
  Trial { formulas, steps_left: max_steps }
}

pub fn Trial.spend_steps(edit self, count: Size) {
  if @steps_left < count { fail TooMuchWork {} }
  @steps_left -= count
}

pub fn Trial.answer(self, slot: Slot) -> Answer {
  if @household.get(slot) is some(answer) { return answer }
  kind = @formulas.script.questions[slot.question].kind
  formulas.answer_of(if kind is :number(low, _) { low } else { 0 }, kind)
}

// `code` has to be in the range of the slot's unknown.
pub fn Trial.set_answer(edit self, slot: Slot, code: Int) {
  @household[slot] = formulas.answer_of(code, @formulas.script.questions[slot.question].kind)
  @amounts.clear()
}

pub fn Trial.forget_answers(edit self) {
  @household.clear()
  @amounts.clear()
}

pub fn Trial.holds(edit self, formula: Formula) -> Bool {
  @spend_steps(1)
  var at = formula
  while at > certain {
    node = @formulas.logic.node(at)
    at = if @passes(node.test) { node.at_most } else { node.above }
  }

  at == certain
}

pub fn Trial.passes(edit self, test: Test) -> Bool {
  quantity = @formulas.quantity(test.variable)
  @total(quantity.terms) - quantity.low <= test.limit
}

pub fn Trial.total(edit self, terms: [Term]) -> i128 {
  var total = i128(0)
  for term in terms { total += @amount(term.unknown) * term.factor }
  total
}

pub fn Trial.amount(edit self, unknown: Unknown) -> i128 {
  max_depth 500  // Through `answered`, each sum can depend on the one before it.

  @spend_steps(1)
  if @amounts.get(unknown) is some(known) { return known }
  amount: i128 = match @formulas.origins[unknown].source {
    :answer(slot) => {
      kind = @formulas.script.questions[slot.question].kind
      if kind is :one_of(options) { @spend_steps(options.size / 4) }  // It's looked up in the list.
      formulas.code_of(@answer(slot), kind)
    }
    :count(included) => @count(included)
    :sum(addends) => @sum(addends)
  }

  @amounts[unknown] = amount
  amount
}

fn Trial.count(edit self, included: [Formula]) -> Int {
  var count = 0
  for when in included {
    if @holds(when) { count += 1 }
  }

  count
}

fn Trial.sum(edit self, addends: [Addend]) -> i128 {
  var total = i128(0)
  for addend in addends {
    if @holds(addend.when) { total += @total(addend.value.terms) + addend.value.constant }
  }

  total
}

// Formulas about a script's answers, which stand for all interviews at once. No question is put to
// anyone twice, so each slot is one unknown that never changes.
//
// A test of one answer, or of one count, is followed exactly. Any other quantity, such as `a - b`
// or a `sum`, gets a variable of its own, which is tied to its parts only by its range. That may
// allow a path that can't happen, but never rules out one that can.
import ./linear { Linear, Term, Unknown }
import ./logic { Formula, Logic, Values, Variable, certain, impossible }
import ./script { Answer, Comparison, Kind, Script, Slot, member_limit }

// What an unknown stands for. A count or a sum has, for each member, when that member is included.
type Source = answer(Slot) | count(List<Formula>) | sum(List<Addend>)

pub data Addend { when: Formula, value: Linear }
data Range { low: i128, high: i128 }
data Origin { source: Source, range: Range }

pub type Formulas {
  script: read Script,
  pub readonly logic: Logic,
  origins: List<Origin> = [],
  unknowns: Map<Source, Unknown> = Map(),
  // A variable is how far a quantity is above the bottom of its range.
  variables: Map<List<Term>, Variable> = Map(),
  // How many tests so far weren't followed exactly.
  pub readonly inexact_tests: Int = 0,
}

pub fn Formulas.new(script: Script, max_steps: Size) -> Formulas {
  Formulas { script, logic: Logic(max_steps) }
}

pub fn Formulas.spend_step(edit self) { @logic.spend_step() }

pub fn Formulas.both(edit self, a: Formula, b: Formula) -> Formula { @logic.both(a, b) }

pub fn Formulas.either(edit self, a: Formula, b: Formula) -> Formula { @logic.either(a, b) }

// Returns "a and not b".
pub fn Formulas.without(edit self, a: Formula, b: Formula) -> Formula { @logic.without(a, b) }

pub fn Formulas.opposite(edit self, a: Formula) -> Formula { @logic.opposite(a) }

// Returns the answer to a number question.
pub fn Formulas.number_in(edit self, slot: Slot) -> Linear {
  require @script.questions[slot.question].kind is :number(_, _)

  @unknown(:answer(slot))
}

// Returns when a slot has this answer.
pub fn Formulas.answer_is(edit self, slot: Slot, answer: Answer) -> Formula {
  code = code_of(answer, @script.questions[slot.question].kind)
  value = @unknown(:answer(slot))
  @compare(value, :equal, Linear { constant: code })
}

// Returns how many of the formulas are true.
pub fn Formulas.count(edit self, take included: List<Formula>) -> Linear {
  @unknown(:count(included))
}

pub fn Formulas.sum(edit self, take addends: List<Addend>) -> Linear { @unknown(:sum(addends)) }

fn Formulas.unknown(edit self, take source: Source) -> Linear {
  if @unknowns.get(source) is some(known) { return linear.of_unknown(known) }
  unknown = @origins.size
  @unknowns[source] = unknown
  @origins.push(Origin { range: @range_of_source(source), source })
  linear.of_unknown(unknown)
}

// Answers that aren't numbers are numbered from 0.
fn code_of(answer: Answer, kind: Kind) -> Int {
  match answer {
    :number(number) => number
    :yes_no(is_yes) => if is_yes { 1 } else { 0 }
    :words(option) => {
      :one_of(options) = kind else panic("a text is never compared")
      options.find(option) else panic("the parser only accepts listed options")
    }
  }
}

// Returns a slot's answer for some values of the variables, or none if nothing has tested it.
pub fn Formulas.answer_in(self, values: Values, slot: Slot) -> Answer? {
  unknown = try @unknowns.get(Source.answer(slot))
  variable = try @variables.get(linear.of_unknown(unknown).terms)
  code = Int(@origins[unknown].range.low + logic.value_of(values, variable))
  match @script.questions[slot.question].kind {
    :number(_, _) => :number(code)
    :yes_no => :yes_no(code == 1)
    :one_of(options) => :words(options[code])
    :text => panic("a text is never compared")
  }
}

fn Formulas.range_of_source(self, source: Source) -> Range {
  match source {
    :answer(slot) => match @script.questions[slot.question].kind {
      :number(low, high) => Range { low, high }
      :yes_no => Range { low: 0, high: 1 }
      :one_of(options) => Range { low: 0, high: options.size - 1 }
      :text => panic("a text is never compared")
    }
    :count(included) => Range {
      low: included.count(when => when == certain),
      high: included.count(when => when != impossible),
    }
    :sum(addends) => {
      var range = Range { low: 0, high: 0 }
      for addend in addends {
        if addend.when == impossible { continue }
        part = @range_of(addend.value)
        range.low += if addend.when == certain { part.low } else { min(part.low, 0) }
        range.high += if addend.when == certain { part.high } else { max(part.high, 0) }
      }

      range
    }
  }
}

fn Formulas.range_of(self, value: Linear) -> Range {
  var range = Range { low: value.constant, high: value.constant }
  for term in value.terms {
    part = @origins[term.unknown].range
    range.low += min(part.low * term.factor, part.high * term.factor)
    range.high += max(part.low * term.factor, part.high * term.factor)
  }

  range
}

pub fn Formulas.compare(edit self, left: Linear, comparison: Comparison, right: Linear) -> Formula {
  difference = linear.total([left, right.negated()])
  match comparison {
    :less => @at_most(difference, -1)
    :at_most => @at_most(difference, 0)
    :greater => @at_most(difference.negated(), -1)
    :at_least => @at_most(difference.negated(), 0)
    :equal => @logic.without(@at_most(difference, 0), @at_most(difference, -1))
    :unequal => @logic.either(@at_most(difference, -1), @at_most(difference.negated(), -1))
  }
}

pub fn Formulas.at_most(edit self, value: Linear, limit: i128) -> Formula {
  bound = value.at_most(limit)
  formula = @quantity_at_most(bound.terms, bound.limit)
  if bound.is_above { @logic.opposite(formula) } else { formula }
}

fn Formulas.quantity_at_most(edit self, terms: List<Term>, limit: i128) -> Formula {
  range = @range_of(Linear { terms })
  if limit < range.low { return impossible }
  if limit >= range.high { return certain }
  if terms is [only] and @origins[only.unknown].source is :count(included) {
    return count_at_most(edit @logic, included, Int(limit))
  }

  if terms.size > 1 or @slot_of(terms[0].unknown) is none { @inexact_tests += 1 }
  @logic.at_most(@variable(terms), limit - range.low)
}

// Returns when at most `limit` of the formulas are true.
fn count_at_most(edit logic: Logic, formulas: [Formula], limit: Int) -> Formula {
  // `more_than[n]` is when more than n of the formulas so far are true.
  var more_than = List.filled(limit + 1, impossible)
  for formula in formulas {
    for n in reverse 0..=limit {
      tips_over = if n == 0 { formula } else { logic.both(formula, more_than[n - 1]) }
      more_than[n] = logic.either(more_than[n], tips_over)
    }
  }

  logic.opposite(more_than[limit])
}

// The order of the variables decides how large the diagrams get. They test the household first,
// then its size, and then one member at a time. Within each, the newest variable comes first, so
// that a formula can be extended without being rebuilt.
fn Formulas.variable(edit self, terms: List<Term>) -> Variable {
  if @variables.get(terms) is some(known) { return known }
  slots = terms.filter_map(term => @slot_of(term.unknown))
  is_size = terms.size == 1 and slots.any(slot => @script.is_roster(slot.question))
  household_tier = if is_size { member_limit + 1 } else { member_limit + 2 }
  tier = slots.filter_map(slot => slot.member).max() else household_tier
  variable = (tier << 32) + @variables.size
  @variables[terms] = variable
  variable
}

fn Formulas.slot_of(self, unknown: Unknown) -> Slot? {
  if @origins[unknown].source is :answer(slot) { slot } else { none }
}

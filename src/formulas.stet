// Formulas about a script's answers, which stand for all interviews at once. No question is put to
// anyone twice, so a slot's answer and its status are unknowns that never change.
//
// A test of one answer, status or count is followed exactly. Any other quantity, such as `a - b`
// or a `sum`, gets a variable of its own, which is tied to its parts only by its range. That may
// allow a path that can't happen, but never rules out one that can.
part proofs/formulas

import ./answers
import ./linear { Amounts, Linear, Term, Unknown }
import ./logic {
  Formula, Logic, Valuation, Values, Variable, certain, impossible, old_formulas_keep_their_truth,
  untested_variable_is_free, value_of,
}
import ./plan { Plan }
import ./script { Answer, Comparison, Kind, Nonresponse, Script, Slot }
import ./semantics { Household }
import ./variables { Tier, position_of }

// What an unknown stands for. A status says whether a slot's reply is an answer, or else which
// nonresponse. A count or a sum has, for each member, when that member is included.
pub type Source = answer(Slot) | status(Slot) | count(List<Formula>) | sum(List<Addend>)

pub data Addend { when: Formula, value: Linear }
pub data Range { low: i128, high: i128 }
pub data Origin { source: Source, range: Range }

// A variable is how far a quantity is above `low`, which is the bottom of its range.
data Scale { variable: Variable, low: i128 }

pub type Formulas {
  pub readonly script: read Script,
  pub readonly plan: Plan,
  pub readonly logic: Logic,
  pub readonly origins: List<Origin> = [],
  unknowns: Map<Source, Unknown> = Map(),
  scales: Map<List<Term>, Scale> = Map(),
  // How many tests so far weren't followed exactly.
  pub readonly inexact_tests: Int = 0,
  // Whose turn is being checked, if anyone's. It only affects the order of the variables, and the
  // plan, and never what a formula means.
  pub member_in_turn: Int? = none,
  // What `logic` was when the last unknown or variable was added.
  settled: ProofOnly<Logic>,
}
  claim every source, unknown in @unknowns {
    unknown < @origins.size and @origins[unknown].source == source
  }
  claim @logic.follows(@settled)
  claim are_founded(@settled, @origins, @scales)
  claim every variable in @logic.tested { position_of(variable) < @scales.size }
  claim every _, scale in @scales { position_of(scale.variable) < @scales.size }
  // No household is ever ruled out.
  claim has_worlds(@script, @settled, @origins, @scales)

// One household, with what each unknown, variable and formula comes to for it.
pub spec data World { script: Script, household: Household, amounts: Amounts, valuation: Valuation }

pub spec fn World.says(self, formula: Int) -> Bool { @valuation.says(formula) }

pub spec fn World.answer(self, slot: Slot) -> Answer {
  semantics.answer_in(@script, @household, slot)
}

pub spec fn World.nonresponse(self, slot: Slot) -> Nonresponse? {
  semantics.nonresponse_in(@script, @household, slot)
}

// Whether a world is right about all that has been built so far. What a world says never changes,
// so the claims below are of the worlds that are still allowed after a call.
pub spec fn Formulas.allows(self, world: World) -> Bool {
  fits(@script, @logic, @origins, @scales, world)
}

pub spec fn Formulas.follows(self, before: Formulas) -> Bool {
  every world: World {
    if @allows(world) { before.allows(world) }
  }
}

pub proof fn every_household_has_a_world(formulas: Formulas, household: Household) {
  claim any world: World {
    formulas.allows(world) and identical(world.household, household)
  }

  catch_up(formulas.script, formulas.settled, formulas.logic, formulas.origins, formulas.scales)
}

pub fn Formulas.new(script: Script, plan: Plan) -> Formulas {
  claim identical(result.script, script)

  logic = Logic(plan.max_steps)
  proof worlds_at_first(script, logic, Map())
  Formulas { script, plan, settled: proof_only(logic), logic }
}

pub fn Formulas.spend_step(edit self) {
  claim every world: World {
    if @allows(world) { (old self).allows(world) }
  }

  @logic.spend_step()
}

pub fn Formulas.both(edit self, a: Formula, b: Formula) -> Formula {
  claim every world: World {
    if succeeds and @allows(world) {
      (old self).allows(world) and world.says(result) == (world.says(a) and world.says(b))
    }
  }

  @logic.both(a, b)
}

pub fn Formulas.either(edit self, a: Formula, b: Formula) -> Formula {
  claim every world: World {
    if succeeds and @allows(world) {
      (old self).allows(world) and world.says(result) == (world.says(a) or world.says(b))
    }
  }

  @logic.either(a, b)
}

// Returns "a and not b".
pub fn Formulas.without(edit self, a: Formula, b: Formula) -> Formula {
  claim every world: World {
    if succeeds and @allows(world) {
      (old self).allows(world) and world.says(result) == (world.says(a) and not world.says(b))
    }
  }

  @logic.without(a, b)
}

pub fn Formulas.opposite(edit self, a: Formula) -> Formula {
  claim every world: World {
    if succeeds and @allows(world) {
      (old self).allows(world) and world.says(result) == not world.says(a)
    }
  }

  @logic.opposite(a)
}

// Returns the answer to a number question.
pub fn Formulas.number_in(edit self, slot: Slot) -> Linear {
  require @script.questions[slot.question].kind is :number(_, _)
  claim every world: World {
    if @allows(world) {
      (old self).allows(world)
        and world.answer(slot) is :number(number)
        and world.amounts.of(result) == number
    }
  }

  @unknown(:answer(slot))
}

// Returns when a slot has this answer.
pub fn Formulas.answer_is(edit self, slot: Slot, answer: Answer) -> Formula {
  claim every world: World {
    if succeeds and @allows(world) {
      (old self).allows(world) and world.says(result) == (world.answer(slot) == answer)
    }
  }

  code = code_of(answer, @script.questions[slot.question].kind)
  value = @unknown(:answer(slot))
  @compare(value, :equal, Linear { constant: code })
}

// Returns when a slot's reply would be this nonresponse, or with none, when it would be an answer.
pub fn Formulas.nonresponse_is(edit self, slot: Slot, nonresponse: Nonresponse?) -> Formula {
  claim every world: World {
    if succeeds and @allows(world) {
      (old self).allows(world) and world.says(result) == (world.nonresponse(slot) == nonresponse)
    }
  }

  // The answer gets its variable now, next to the status's. If they were far apart, each pair such
  // as `answered(pay) and pay > 0` could double a diagram. It also gives a path an answer to show.
  answer = @unknown(:answer(slot))
  _ = @scale_of(answer.terms, @range_of(answer))

  code = status_of(nonresponse, @script.questions[slot.question].nonresponses)
  status = @unknown(:status(slot))
  @compare(status, :equal, Linear { constant: code })
}

pub spec fn World.count(self, formulas: [Formula]) -> Int { formulas.count(when => @says(when)) }

pub spec fn World.sum(self, addends: [Addend]) -> Int {
  addends.sum(addend => if @says(addend.when) { @amounts.of(addend.value) } else { 0 })
}

// Returns how many of the formulas are true.
pub fn Formulas.count(edit self, take included: List<Formula>) -> Linear {
  claim every world: World {
    if @allows(world) {
      (old self).allows(world) and world.amounts.of(result) == world.count(included)
    }
  }

  @unknown(:count(included))  // allow(slow-guard): looking the list up reads it all anyway
}

pub fn Formulas.sum(edit self, take addends: List<Addend>) -> Linear {
  claim every world: World {
    if @allows(world) {
      (old self).allows(world) and world.amounts.of(result) == world.sum(addends)
    }
  }

  @unknown(:sum(addends))  // allow(slow-guard): looking the list up reads it all anyway
}

fn Formulas.unknown(edit self, take source: Source) -> Linear {
  require is_made_of(source, @logic.size(), @origins.size)
  claim every world: World {
    if @allows(world) {
      (old self).allows(world) and world.amounts.of(result) == amount_of(source, world)
    }
  }

  if @unknowns.get(source) is some(known) { return linear.of_unknown(known) }
  origin = Origin { range: @range_of_source(source), source }
  proof catch_up(@script, @settled, @logic, @origins, @scales)
  proof add_unknown(@script, @logic, @origins, @scales, origin)
  unknown = @origins.size
  @settled = proof_only(@logic)
  @unknowns[source] = unknown
  @origins.push(origin)
  linear.of_unknown(unknown)
}

// Whether a source only names formulas and unknowns that are there already.
fn is_made_of(source: Source, formula_count: Int, unknown_count: Int) -> Bool {
  match source {
    :answer(_) | :status(_) => true
    :count(included) => included.all(when => when < formula_count)
    :sum(addends) => addends.all(addend => {
      addend.when < formula_count and addend.value.terms.all(term => term.unknown < unknown_count)
    })
  }
}

// Answers that aren't numbers are numbered from 0.
pub fn code_of(answer: Answer, kind: Kind) -> Int {
  claim every other: Answer {
    if answers.fits(other, kind) { (code_in(other, kind) == result) == (other == answer) }
  }

  match answer {
    :number(number) if kind is :number(_, _) => number
    :yes_no(is_yes) if kind is :yes_no => if is_yes { 1 } else { 0 }
    :words(option) if kind is :one_of(options) =>
      options.find(option) else panic("the parser only accepts listed options")
    else => panic("an answer is only compared with one of its own kind, and a text never is")
  }
}

pub fn answer_of(code: Int, kind: Kind) -> Answer {
  require if kind is :number(low, high) { low <= code <= high }
  claim answers.fits(result, kind)

  match kind {
    :number(_, _) => :number(code)
    :yes_no => :yes_no(code == 1)
    :one_of(options) => :words(options[code])
    :text => :words("some text")  // Texts are never compared, so one stands for them all.
  }
}

// An answer's status is 0, and the nonresponses that a question allows are numbered from 1.
pub fn status_of(nonresponse: Nonresponse?, allowed: [Nonresponse]) -> Int {
  claim result == status_in(nonresponse, allowed)

  given = nonresponse else return 0
  1 + (allowed.find(given) else panic("only a nonresponse that's allowed is tested or tried"))
}

pub fn nonresponse_of(status: Int, allowed: [Nonresponse]) -> Nonresponse? {
  if status == 0 { none } else { allowed[status - 1] }
}

// How many unknowns and variables there were at some point in a script.
pub type Mark { unknowns: Size, variables: Size }

pub fn Formulas.mark(self) -> Mark { Mark { unknowns: @origins.size, variables: @scales.size } }

// Whether an answer or a status had been used by then, alone or with others.
pub fn Formulas.had_used(self, source: Source, mark: Mark) -> Bool {
  @unknowns.get(source) is some(unknown) and unknown < mark.unknowns
}

// Returns a slot's answer for some values of the variables, or none if nothing had tested it alone.
pub fn Formulas.answer_in(self, values: Values, slot: Slot, mark: Mark) -> Answer? {
  code = try @code_for(values, :answer(slot), mark)
  answer_of(code, @script.questions[slot.question].kind)
}

// Returns a slot's nonresponse for those values, or none if it's answered or nothing had tested it.
pub fn Formulas.nonresponse_in(self, values: Values, slot: Slot, mark: Mark) -> Nonresponse? {
  status = try @code_for(values, :status(slot), mark)
  nonresponse_of(status, @script.questions[slot.question].nonresponses)
}

fn Formulas.code_for(self, values: Values, source: Source, mark: Mark) -> Int? {
  unknown = try @unknowns.get(source)
  scale = try @scales.get(linear.of_unknown(unknown).terms)
  if position_of(scale.variable) >= mark.variables { return none }
  Int(scale.low + value_of(values, scale.variable))
}

pub proof fn amount_follows_from_source(formulas: Formulas, unknown: Unknown) {
  require unknown < formulas.origins.size
  claim every world: World {
    if formulas.allows(world) {
      world.amounts.of_unknown(unknown) == amount_of(formulas.origins[unknown].source, world)
    }
  }
}

// What a variable stands for: how far the total of the terms is above `low`.
pub data Quantity { terms: [Term], low: i128 }

pub fn Formulas.quantity(self, variable: Variable) -> Quantity {
  claim every world: World {
    if @allows(world) {
      (world.valuation.values.get(variable) else 0)
        == world.amounts.of_terms(result.terms) - result.low
    }
  }

  position = position_of(variable)
  scale = @scales.value_at(position)
  if scale.variable != variable { panic("a variable is numbered by its scale's position") }
  Quantity { terms: @scales.key_at(position), low: scale.low }
}

fn Formulas.range_of_source(self, source: Source) -> Range {
  claim every world: World {
    if @allows(world) { result.low <= amount_of(source, world) <= result.high }
  }

  match source {
    :answer(slot) => match @script.questions[slot.question].kind {
      :number(low, high) => Range { low, high }
      :yes_no => Range { low: 0, high: 1 }
      :one_of(options) => Range { low: 0, high: options.size - 1 }
      :text => Range { low: 0, high: 0 }
    }
    :status(slot) => Range { low: 0, high: @script.questions[slot.question].nonresponses.size }
    :count(included) => Range {
      low: included.count(when => when == certain),
      high: included.count(when => when != impossible),
    }
    :sum(addends) => {
      var range = Range { low: 0, high: 0 }
      for done, addend in addends {
        invariant every world: World {
          if @allows(world) { range.low <= world.sum(addends[..done]) <= range.high }
        }

        if addend.when == impossible { continue }
        part = @range_of(addend.value)
        range.low += if addend.when == certain { part.low } else { min(part.low, 0) }
        range.high += if addend.when == certain { part.high } else { max(part.high, 0) }
      }

      range
    }
  }
}

fn Formulas.range_of(self, value: Linear) -> Range {
  claim every term in value.terms { term.unknown < @origins.size }
  claim every world: World {
    if @allows(world) { result.low <= world.amounts.of(value) <= result.high }
  }

  var range = Range { low: value.constant, high: value.constant }
  for done, term in value.terms {
    invariant every world: World {
      if @allows(world) {
        range.low <= world.amounts.of_terms(value.terms[..done]) + value.constant <= range.high
      }
    }

    part = @origins[term.unknown].range
    range.low += min(part.low * term.factor, part.high * term.factor)
    range.high += max(part.low * term.factor, part.high * term.factor)
  }

  range
}

pub fn Formulas.compare(edit self, left: Linear, comparison: Comparison, right: Linear) -> Formula {
  claim every world: World {
    if succeeds and @allows(world) {
      (old self).allows(world)
        and world.says(result)
          == semantics.compares(world.amounts.of(left), comparison, world.amounts.of(right))
    }
  }

  difference = linear.total([left, right.negated()])
  match comparison {
    :less => @at_most(difference, -1)
    :at_most => @at_most(difference, 0)
    :greater => @at_most(difference.negated(), -1)
    :at_least => @at_most(difference.negated(), 0)
    :equal => @without(@at_most(difference, 0), @at_most(difference, -1))
    :unequal => @either(@at_most(difference, -1), @at_most(difference.negated(), -1))
  }
}

pub fn Formulas.at_most(edit self, value: Linear, limit: i128) -> Formula {
  claim every world: World {
    if succeeds and @allows(world) {
      (old self).allows(world) and world.says(result) == (world.amounts.of(value) <= limit)
    }
  }

  bound = value.at_most(limit)
  formula = @quantity_at_most(bound.terms, bound.limit)
  if bound.is_above { @opposite(formula) } else { formula }
}

fn Formulas.quantity_at_most(edit self, terms: List<Term>, limit: i128) -> Formula {
  proved require if terms is [only] { only.factor == 1 }
  claim every world: World {
    if succeeds and @allows(world) {
      (old self).allows(world) and world.says(result) == (world.amounts.of_terms(terms) <= limit)
    }
  }

  range = @range_of(Linear { terms })
  if limit < range.low { return impossible }
  if limit >= range.high { return certain }
  if terms is [only] and @origins[only.unknown].source is :count(included) {
    return @count_at_most(included, Int(limit))
  }

  if not @is_of_one_slot(terms) {
    @inexact_tests += 1
    if @member_for_total(terms) is not none and not @scales.has(terms) {
      @plan.meet_loop_total(edit @logic)
    }
  }

  scale = @scale_of(terms, range)
  @logic.at_most(scale.variable, limit - scale.low)
}

// Returns when at most `limit` of the formulas are true.
fn Formulas.count_at_most(edit self, formulas: [Formula], limit: Int) -> Formula {
  claim every world: World {
    if succeeds and @allows(world) {
      (old self).allows(world) and world.says(result) == (world.count(formulas) <= limit)
    }
  }

  // `more_than[n]` is when more than n of the formulas so far are true.
  var more_than = List.filled(limit + 1, impossible)
  for done, formula in formulas {
    for n in reverse 0..limit + 1 {
      invariant every world: World {
        if @allows(world) {
          (old self).allows(world) and every k in 0..limit + 1 {
            world.says(more_than[k])
              == (world.count(formulas[..done])
                  + (if k >= n and world.says(formula) { 1 } else { 0 })
                > k)
          }
        }
      }

      tips_over = if n == 0 { formula } else { @both(formula, more_than[n - 1]) }
      more_than[n] = @either(more_than[n], tips_over)
    }
  }

  @opposite(more_than[limit])
}

// Returns the variable for a quantity, which is made the first time that it's tested.
fn Formulas.scale_of(edit self, terms: List<Term>, range: Range) -> Scale {
  require range.high - range.low <= i128.max_value()
  proved require every term in terms { term.unknown < @origins.size }
  proved require every world: World {
    if @allows(world) { range.low <= world.amounts.of_terms(terms) <= range.high }
  }

  claim position_of(result.variable) < @scales.size
  claim every world: World {
    if @allows(world) { (old self).allows(world) and measures(terms, result, world) }
  }

  if @scales.get(terms) is some(known) { return known }
  scale = Scale { variable: variables.numbered(@tier_for(terms), @scales.size), low: range.low }
  spec before = @scales
  proof catch_up(@script, @settled, @logic, @origins, @scales)
  @settled = proof_only(@logic)
  @scales[terms] = scale
  proof add_scale(@script, @logic, @origins, before, @scales, terms, scale)
  scale
}

fn Formulas.tier_for(self, terms: [Term]) -> Tier {
  if @plan.puts_totals_with_members() and @member_for_total(terms) is some(member) {
    return :member(member)
  }

  slots = terms.filter_map(term => @slot_of(term.unknown))
  if slots.filter_map(slot => slot.member).max() is some(member) { return :member(member) }
  is_size = terms.size == 1 and slots.any(slot => @script.is_roster(slot.question))
  if is_size { :size } else { :household }
}

// If a quantity has a count or a sum in it, returns the member in whose turn it's being tested.
fn Formulas.member_for_total(self, terms: [Term]) -> Int? {
  if terms.any(term => @slot_of(term.unknown) is none) { @member_in_turn } else { none }
}

// Returns, for each formula, whether all its tests are followed exactly.
pub fn Formulas.exactness(self) -> List<Bool> {
  var exact = Set<Variable>()
  for terms, scale in @scales {
    if @is_of_one_slot(terms) { exact.add(scale.variable) }
  }

  @logic.tests_only(exact)
}

fn Formulas.is_of_one_slot(self, terms: [Term]) -> Bool {
  terms is [only] and @slot_of(only.unknown) is not none
}

fn Formulas.slot_of(self, unknown: Unknown) -> Slot? {
  if @origins[unknown].source is :answer(slot) | :status(slot) { slot } else { none }
}

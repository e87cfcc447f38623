// Turns a script's conditions into formulas about its answers.
import ./formulas { Addend, Formulas }
import ./linear { Linear }
import ./logic { Formula, certain, impossible }
import ./script { Condition, Number, Script, Slot }

// A slot has been answered when both formulas are true.
data Answered { turn: Formula, within_turn: Formula }

pub type Meaning {
  pub readonly script: read Script,
  pub formulas: Formulas,
  // When the member's turn that's being checked happens, or `certain` outside a loop. Formulas only
  // have to be right while this is true, which keeps all that led up to the turn out of them.
  pub turn: Formula = certain,
  // When each slot has been answered, as far as the checker has got through the script.
  answered: Map<Slot, Answered> = Map(),
}

pub fn Meaning.new(script: Script, max_steps: Size) -> Meaning {
  Meaning { script, formulas: Formulas(script, max_steps) }
}

pub fn Meaning.note_answered(edit self, slot: Slot, when: Formula) {
  @answered[slot] = if slot.member is none {
    Answered { turn: when, within_turn: certain }
  } else {
    Answered { turn: @turn, within_turn: when }
  }
}

pub fn Meaning.when_answered(edit self, slot: Slot) -> Formula {
  answered = @answered.get(slot) else return impossible
  if @formulas.without(@turn, answered.turn) == impossible { return answered.within_turn }
  @formulas.both(answered.turn, answered.within_turn)
}

// Returns when the current turn happens and a formula is true in it.
pub fn Meaning.in_turn(edit self, when: Formula) -> Formula { @formulas.both(@turn, when) }

// Returns when the household has at least this many members.
pub fn Meaning.has_member(edit self, member: Int) -> Formula {
  size = @formulas.number_in(@script.roster_slot())
  @formulas.at_most(size.negated(), -member)
}

// Returns when a condition is true. `member` is whose turn it is, if anyone's.
pub fn Meaning.formula(edit self, condition: Condition, member: Int?) -> Formula {
  @formulas.spend_step()
  match condition {
    :answered(reference) => @when_answered(reference.slot(member))
    :answer_is(reference, answer) => @formulas.answer_is(reference.slot(member), answer)
    :compare(left, comparison, right) => {
      left_value = @value(left, member)
      right_value = @value(right, member)
      @formulas.compare(left_value, comparison, right_value)
    }
    :opposite(inner) => @formulas.opposite(@formula(inner, member))
    :all_of(parts) => {
      var all = certain
      for part in parts { all = @formulas.both(all, @formula(part, member)) }
      all
    }
    :any_of(parts) => {
      var some_part = impossible
      for part in parts {
        some_part = @formulas.either(some_part, @formula(part, member))
      }

      some_part
    }
  }
}

// Returns when a member is there and passes a filter.
fn Meaning.includes(edit self, member: Int, filter: Condition) -> Formula {
  @formulas.both(@has_member(member), @formula(filter, member))
}

fn Meaning.value(edit self, number: Number, member: Int?) -> Linear {
  @formulas.spend_step()
  match number {
    :literal(constant) => Linear { constant }
    :answer(reference) => @formulas.number_in(reference.slot(member))
    :member => Linear { constant: member else panic("`member` is only parsed in a loop") }
    :negate(inner) => @value(inner, member).negated()
    :add(parts) => linear.total(parts.map(part => @value(part, member)))
    :count(condition) => {
      included = List.filled_by(@script.max_members(), index => @includes(index + 1, condition))
      @formulas.count(included)
    }
    :sum(term, filter) => {
      addends = List.filled_by(@script.max_members(), index => {
        Addend { when: @includes(index + 1, filter), value: @value(term, index + 1) }
      })

      @formulas.sum(addends)
    }
  }
}

// Turns a script's conditions into formulas about its answers.
import ./formulas { Addend, Formulas, World }
import ./linear { Linear }
import ./logic { Formula, certain, impossible }
import ./plan { Plan }
import ./script { Condition, Number, Script, Slot }
import ./semantics { Scene }

// A slot has been asked when both formulas are true.
pub data Asked { turn: Formula, within_turn: Formula }

// A formula that only has to be right in the current turn can be smaller. One that's right in every
// turn is the same formula wherever its condition is written.
pub type Validity = this_turn | every_turn

pub type Meaning {
  pub readonly script: read Script,
  pub formulas: Formulas,
  // When the member's turn that's being checked happens, or `certain` outside a loop. Formulas only
  // have to be right while this is true, which keeps all that led up to the turn out of them.
  pub readonly turn: Formula = certain,
  // When each slot has been asked, as far as the checker has got through the script.
  pub readonly asked: Map<Slot, Asked> = Map(),
}

// Whether a scene is of a world's household, and has asked just what's noted for that world.
pub spec fn Meaning.describes(self, world: World, scene: Scene) -> Bool {
  identical(world.script, @script)
    and identical(scene.script, @script)
    and identical(scene.household, world.household)
    and records(@asked, world, scene.asked)
}

spec fn records(asked: Map<Slot, Asked>, world: World, slots: [Slot]) -> Bool {
  opaque
  every slot: Slot {
    slots.has(slot)
      == (asked.get(slot) is some(when) and world.says(when.turn) and world.says(when.within_turn))
  }
}

// Whether the formulas have to be right about this world and scene.
pub spec fn Meaning.sees(self, world: World, scene: Scene) -> Bool {
  @formulas.allows(world) and @describes(world, scene) and world.says(@turn)
}

pub spec fn Meaning.is_new(self, script: Script) -> Bool {
  identical(@script, script)
    and identical(@formulas.script, script)
    and @asked.is_empty()
    and @turn == certain
}

pub spec fn Meaning.has_asked(self, world: World, slot: Slot) -> Bool {
  @asked.get(slot) is some(when) and world.says(when.turn) and world.says(when.within_turn)
}

// What's known at a script's end: a world's household really is asked all that's noted for it.
pub spec fn Meaning.is_complete(self) -> Bool {
  every world: World {
    every slot: Slot {
      if @formulas.allows(world) and @has_asked(world, slot) {
        semantics.start(@script, world.household).avoids(:ending_without(slot))
      }
    }
  }
}

pub fn Meaning.new(script: Script, plan: Plan) -> Meaning {
  Meaning { script, formulas: Formulas(script, plan) }
}

pub fn Meaning.note_asked(edit self, slot: Slot, when: Formula) {
  require not @asked.has(slot)
  claim every world: World {
    every scene: Scene {
      if (old self).describes(world, scene) {
        not scene.asked.has(slot)
          and if world.says(when) and (slot.member is none or world.says(@turn)) {
            @describes(world, Scene { ..scene, asked: scene.asked + [slot] })
          } else {
            @describes(world, scene)
          }
      }
    }
  }

  @asked[slot] = if slot.member is none {
    Asked { turn: when, within_turn: certain }
  } else {
    Asked { turn: @turn, within_turn: when }
  }
}

pub fn Meaning.when_asked(edit self, slot: Slot, validity: Validity = :this_turn) -> Formula {
  claim if succeeds { @formulas.follows(old @formulas) }
  claim every world: World {
    every scene: Scene {
      if succeeds and @sees(world, scene) { world.says(result) == scene.asked.has(slot) }
    }
  }

  asked = @asked.get(slot) else return impossible
  if validity is :this_turn and @formulas.without(@turn, asked.turn) == impossible {
    return asked.within_turn
  }

  @formulas.both(asked.turn, asked.within_turn)
}

pub fn Meaning.when_answered(edit self, slot: Slot, validity: Validity = :this_turn) -> Formula {
  claim if succeeds { @formulas.follows(old @formulas) }
  claim every world: World {
    every scene: Scene {
      if succeeds and @sees(world, scene) { world.says(result) == scene.is_answered(slot) }
    }
  }

  is_asked = @when_asked(slot, validity)
  if @script.questions[slot.question].nonresponses.is_empty() { return is_asked }
  @formulas.both(is_asked, @formulas.nonresponse_is(slot, none))
}

// Begins a member's turn, which happens on the paths for which `when` is true.
pub fn Meaning.begin_turn(edit self, member: Int, when: Formula) {
  @turn = when
  @formulas.member_in_turn = member
}

pub fn Meaning.end_turn(edit self) {
  @turn = certain
  @formulas.member_in_turn = none
}

// Returns when the current turn happens and a formula is true in it.
pub fn Meaning.in_turn(edit self, when: Formula) -> Formula { @formulas.both(@turn, when) }

// Returns when the household has at least this many members.
pub fn Meaning.has_member(edit self, member: Int) -> Formula {
  claim if succeeds { @formulas.follows(old @formulas) }
  claim every world: World {
    every scene: Scene {
      if succeeds and @formulas.allows(world) and @describes(world, scene) {
        world.says(result) == (member <= scene.member_count())
      }
    }
  }

  size = @formulas.number_in(@script.roster_slot())
  @formulas.at_most(size.negated(), -member)
}

// Returns when a condition is true. `member` is whose turn it is, if anyone's.
pub fn Meaning.formula(
  edit self,
  condition: Condition,
  member: Int?,
  validity: Validity = :this_turn,
) -> Formula {
  claim if succeeds { @formulas.follows(old @formulas) }
  claim every world: World {
    every scene: Scene {
      if succeeds and @sees(world, scene) { world.says(result) == scene.holds(condition, member) }
    }
  }

  @formulas.spend_step()
  match condition {
    :answered(reference) => @when_answered(reference.slot(member), validity)
    :asked(reference) => @when_asked(reference.slot(member), validity)
    :nonresponse_is(reference, nonresponse) => {
      slot = reference.slot(member)
      @formulas.both(@when_asked(slot, validity), @formulas.nonresponse_is(slot, nonresponse))
    }
    :answer_is(reference, answer) => @formulas.answer_is(reference.slot(member), answer)
    :compare(left, comparison, right) => {
      left_value = @value(left, member)
      right_value = @value(right, member)
      @formulas.compare(left_value, comparison, right_value)
    }
    :opposite(inner) => @formulas.opposite(@formula(inner, member, validity))
    :all_of(parts) => {
      var all = certain
      for done, part in parts {
        invariant every world: World {
          every scene: Scene {
            if @sees(world, scene) {
              world.says(all) == every each in parts[..done] { scene.holds(each, member) }
            }
          }
        }

        all = @formulas.both(all, @formula(part, member, validity))
      }

      all
    }
    :any_of(parts) => {
      var some_part = impossible
      for done, part in parts {
        invariant every world: World {
          every scene: Scene {
            if @sees(world, scene) {
              world.says(some_part) == any each in parts[..done] { scene.holds(each, member) }
            }
          }
        }

        some_part = @formulas.either(some_part, @formula(part, member, validity))
      }

      some_part
    }
  }
}

// Returns when a member is there and passes a filter. A count or a sum is known by these formulas,
// so they mustn't depend on whose turn it is.
fn Meaning.includes(edit self, member: Int, filter: Condition) -> Formula {
  claim if succeeds { @formulas.follows(old @formulas) }
  claim every world: World {
    every scene: Scene {
      if succeeds and @sees(world, scene) {
        world.says(result) == (member <= scene.member_count() and scene.holds(filter, member))
      }
    }
  }

  @formulas.both(@has_member(member), @formula(filter, member, :every_turn))
}

fn Meaning.value(edit self, number: Number, member: Int?) -> Linear {
  claim if succeeds { @formulas.follows(old @formulas) }
  claim every world: World {
    every scene: Scene {
      if succeeds and @sees(world, scene) {
        world.amounts.of(result) == scene.value(number, member)
      }
    }
  }

  @formulas.spend_step()
  match number {
    :literal(constant) => Linear { constant }
    :answer(reference) => @formulas.number_in(reference.slot(member))
    :member => Linear { constant: member else panic("`member` is only parsed in a loop") }
    :negate(inner) => @value(inner, member).negated()
    :add(parts) => @total(parts, member)
    :count(filter) => @count(filter)
    :sum(term, filter) => @sum(term, filter)
  }
}

fn Meaning.total(edit self, parts: [Number], member: Int?) -> Linear {
  claim if succeeds { @formulas.follows(old @formulas) }
  claim every world: World {
    every scene: Scene {
      if succeeds and @sees(world, scene) {
        world.amounts.of(result) == parts.sum(part => scene.value(part, member))
      }
    }
  }

  var values = List<Linear>()
  for done, part in parts {
    invariant every world: World {
      every scene: Scene {
        if @sees(world, scene) {
          values.sum(value => world.amounts.of(value))
            == parts[..done].sum(each => scene.value(each, member))
        }
      }
    }

    values.push(@value(part, member))
  }

  linear.total(values)
}

fn Meaning.count(edit self, filter: Condition) -> Linear {
  claim if succeeds { @formulas.follows(old @formulas) }
  claim every world: World {
    every scene: Scene {
      if succeeds and @sees(world, scene) {
        world.amounts.of(result) == scene.count(filter, scene.member_count())
      }
    }
  }

  var included = List<Formula>()
  for done in 0..@script.max_members() {
    invariant every world: World {
      every scene: Scene {
        if @sees(world, scene) {
          world.count(included) == scene.count(filter, min(done, scene.member_count()))
        }
      }
    }

    included.push(@includes(done + 1, filter))
  }

  @formulas.count(included)
}

fn Meaning.sum(edit self, term: Number, filter: Condition) -> Linear {
  claim if succeeds { @formulas.follows(old @formulas) }
  claim every world: World {
    every scene: Scene {
      if succeeds and @sees(world, scene) {
        world.amounts.of(result) == scene.total(term, filter, scene.member_count())
      }
    }
  }

  var addends = List<Addend>()
  for done in 0..@script.max_members() {
    invariant every world: World {
      every scene: Scene {
        if @sees(world, scene) {
          world.sum(addends) == scene.total(term, filter, min(done, scene.member_count()))
        }
      }
    }

    addends.push(Addend { when: @includes(done + 1, filter), value: @value(term, done + 1) })
  }

  @formulas.sum(addends)
}

// Finds the answers that a statement reads, and when it reads each one.
import ./formulas { World }
import ./logic { Formula }
import ./meaning { Meaning }
import ./script { Action, Condition, Number, Piece, Slot }
import ./semantics { Scene }

// A read that has a fallback only needs its question to have been asked.
pub data Read { slot: Slot, when: Formula, has_fallback: Bool = false }

// Where an expression is worked out: on which paths, and in whose turn.
pub data Context { when: Formula, member: Int? }

// Whether each of the reads that happens in a world finds what it needs. The claims below say that
// no read is left out: if those that are listed are safe, then so is the whole expression.
pub spec fn are_safe(reads: [Read], world: World, scene: Scene) -> Bool {
  every read in reads {
    if world.says(read.when) {
      if read.has_fallback { scene.asked.has(read.slot) } else { scene.is_answered(read.slot) }
    }
  }
}

pub fn of_action(edit meaning: Meaning, action: Action, context: Context) -> List<Read> {
  claim if succeeds { meaning.formulas.follows(old meaning.formulas) }
  claim every world: World {
    every scene: Scene {
      if succeeds
          and meaning.sees(world, scene)
          and world.says(context.when)
          and are_safe(result, world, scene) {
        scene.can_do(action, context.member)
      }
    }
  }

  match action {
    :ask(_, pieces) | :say(pieces) => {
      var reads = List<Read>()
      for done, piece in pieces {
        invariant every world: World {
          every scene: Scene {
            if meaning.sees(world, scene)
                and world.says(context.when)
                and are_safe(reads, world, scene) {
              every each in pieces[..done] { scene.can_show(each, context.member) }
            }
          }
        }

        reads += of_piece(edit meaning, piece, context)
      }

      reads
    }
    :jump(jump) => {
      condition = jump.condition else return []
      of_condition(edit meaning, condition, context)
    }
    :begin_loop(_) => [Read { slot: meaning.script.roster_slot(), when: context.when }]
    :end_loop(_) => []
  }
}

fn of_piece(edit meaning: Meaning, piece: Piece, context: Context) -> List<Read> {
  claim if succeeds { meaning.formulas.follows(old meaning.formulas) }
  claim every world: World {
    every scene: Scene {
      if succeeds
          and meaning.sees(world, scene)
          and world.says(context.when)
          and are_safe(result, world, scene) {
        scene.can_show(piece, context.member)
      }
    }
  }

  match piece {
    :literal(_) => []
    :number(number) => of_number(edit meaning, number, context)
    :condition(condition) => of_condition(edit meaning, condition, context)
    :answer(reference) => [Read { slot: reference.slot(context.member), when: context.when }]
    :answer_or(reference, _) => [
      Read { slot: reference.slot(context.member), when: context.when, has_fallback: true },
    ]
  }
}

fn of_condition(edit meaning: Meaning, condition: Condition, context: Context) -> List<Read> {
  claim if succeeds { meaning.formulas.follows(old meaning.formulas) }
  claim every world: World {
    every scene: Scene {
      if succeeds
          and meaning.sees(world, scene)
          and world.says(context.when)
          and are_safe(result, world, scene) {
        scene.can_test(condition, context.member)
      }
    }
  }

  match condition {
    :answered(_) | :asked(_) | :nonresponse_is(_, _) => []
    :answer_is(reference, _) => [Read { slot: reference.slot(context.member), when: context.when }]
    :compare(left, _, right) =>
      of_number(edit meaning, left, context) + of_number(edit meaning, right, context)
    :opposite(inner) => of_condition(edit meaning, inner, context)
    :all_of(parts) => of_parts(edit meaning, parts, context, goes_on_if: true)
    :any_of(parts) => of_parts(edit meaning, parts, context, goes_on_if: false)
  }
}

// Each part of an `and` or an `or` is only read if those before it left the result open.
fn of_parts(
  edit meaning: Meaning,
  parts: [Condition],
  context: Context,
  goes_on_if: Bool,
) -> List<Read> {
  claim if succeeds { meaning.formulas.follows(old meaning.formulas) }
  claim every world: World {
    every scene: Scene {
      if succeeds
          and meaning.sees(world, scene)
          and world.says(context.when)
          and are_safe(result, world, scene) {
        every at, part in parts {
          if scene.gets_to(parts, at, context.member, goes_on_if) {
            scene.can_test(part, context.member)
          }
        }
      }
    }
  }

  var reads = List<Read>(), when = context.when
  for index, part in parts {
    invariant every world: World {
      every scene: Scene {
        if meaning.sees(world, scene)
            and world.says(context.when)
            and are_safe(reads, world, scene) {
          (if scene.gets_to(parts, index - 1, context.member, goes_on_if) { world.says(when) })
            and every at in 0..index {
              if scene.gets_to(parts, at, context.member, goes_on_if) {
                scene.can_test(parts[at], context.member)
              }
            }
        }
      }
    }

    if index > 0 {
      previous = meaning.formula(parts[index - 1], context.member)
      when = if goes_on_if {
        meaning.formulas.both(when, previous)
      } else {
        meaning.formulas.without(when, previous)
      }
    }

    reads += of_condition(edit meaning, part, Context { ..context, when })
  }

  reads
}

fn of_number(edit meaning: Meaning, number: Number, context: Context) -> List<Read> {
  claim if succeeds { meaning.formulas.follows(old meaning.formulas) }
  claim every world: World {
    every scene: Scene {
      if succeeds
          and meaning.sees(world, scene)
          and world.says(context.when)
          and are_safe(result, world, scene) {
        scene.can_work_out(number, context.member)
      }
    }
  }

  meaning.formulas.spend_step()
  match number {
    :literal(_) | :member => []
    :answer(reference) => [Read { slot: reference.slot(context.member), when: context.when }]
    :negate(inner) => of_number(edit meaning, inner, context)
    :add(parts) => {
      var reads = List<Read>()
      for done, part in parts {
        invariant every world: World {
          every scene: Scene {
            if meaning.sees(world, scene)
                and world.says(context.when)
                and are_safe(reads, world, scene) {
              every each in parts[..done] { scene.can_work_out(each, context.member) }
            }
          }
        }

        reads += of_number(edit meaning, part, context)
      }

      reads
    }
    :count(filter) => of_aggregate(edit meaning, :literal(1), filter, context.when)
    :sum(term, filter) => of_aggregate(edit meaning, term, filter, context.when)
  }
}

// An aggregate reads how many members there are, the filter for each of them, and the term for
// those who pass.
fn of_aggregate(
  edit meaning: Meaning,
  term: Number,
  filter: Condition,
  when: Formula,
) -> List<Read> {
  claim if succeeds { meaning.formulas.follows(old meaning.formulas) }
  claim every world: World {
    every scene: Scene {
      if succeeds
          and meaning.sees(world, scene)
          and world.says(when)
          and are_safe(result, world, scene) {
        scene.can_work_out(:sum(term, filter), none)
      }
    }
  }

  var reads: List<Read> = [Read { slot: meaning.script.roster_slot(), when }]
  for member in 1..meaning.script.max_members() + 1 {
    invariant every world: World {
      every scene: Scene {
        if meaning.sees(world, scene) and world.says(when) and are_safe(reads, world, scene) {
          scene.knows_size() and every each in 1..min(member, scene.member_count() + 1) {
            scene.can_test(filter, each)
              and if scene.holds(filter, each) { scene.can_work_out(term, each) }
          }
        }
      }
    }

    is_tested = meaning.formulas.both(when, meaning.has_member(member))
    reads += of_condition(edit meaning, filter, Context { when: is_tested, member })
    if term is :literal(_) { continue }
    is_added = meaning.formulas.both(is_tested, meaning.formula(filter, member))
    reads += of_number(edit meaning, term, Context { when: is_added, member })
  }

  reads
}

// Follows every path through a script at once. Jumps only go forward, so one pass finds when each
// statement is reached. A loop is passed through once for each member that a household could have.
part proofs/checker

import ./doubts
import ./formulas { World }
import ./logic { Formula, TooMuchWork, certain, impossible }
import ./meaning { Meaning }
import ./path { Event, Step, UnsafeRead }
import ./plan { Plan }
import ./reads { Context }
import ./script { Jump, Mistake, QuestionId, Script, Slot, loop_at }
import ./semantics { Happening, Progress, Scene }

// Enough for thousands of questions, and spent in a few seconds.
const default_max_steps = 20_000_000

// One mistake can cause thousands of bad reads, and each path can be as long as an interview.
const max_paths = 20

// A script that has passed. Only `check_script` can make one.
pub type Checked { pub readonly script: Script }
  // Whatever a household replies, its interview never reads an answer that was skipped, unknown or
  // refused.
  claim semantics.is_safe(@script)

// The mistakes are in order of their lines, but one that says that the checker gave up comes last.
pub data Rejected { mistakes: List<Mistake> }

pub fn check_script(take script: Script, max_steps: Size = default_max_steps) -> Checked {
  claim if succeeds {
    identical(result.script, script) and semantics.is_safe(script)
  }

  _ = meaning_if_passed(script, max_steps)
  Checked { script }
}

// Makes the same check, and then returns the questions that no real household is known to be asked.
// Looking for those can take a second or two, so an interview doesn't wait for it.
pub fn check_and_find_doubts(script: Script) -> List<QuestionId> {
  claim if succeeds { semantics.is_safe(script) }

  doubts.questions_in_doubt(meaning_if_passed(script, default_max_steps))
}

fn meaning_if_passed(script: Script, max_steps: Size) -> Meaning {
  claim if succeeds { semantics.is_safe(script) and result.is_complete() }

  walk = finished_walk(script, max_steps)
  mistakes = walk.report(walk.unreachable_questions())
  if not mistakes.is_empty() { fail Rejected { mistakes } }
  walk.meaning
}

// Tries each plan in turn, until a walk gets to the script's end. They all take the same walk, and
// find the same mistakes as far as they get. So if none finishes, the furthest one is reported.
fn finished_walk(script: Script, max_steps: Size) -> Walk {
  claim if succeeds {
    identical(result.script, script) and result.meaning.is_complete()
  }

  claim every happening: Happening {
    if succeeds and result.rules_out(happening) { semantics.never_happens(script, happening) }
  }

  var plan = Plan(max_steps), furthest = 0, mistakes = List<Mistake>()
  loop {
    var walk = Walk(script, plan)
    walk.visit_all() catch TooMuchWork(_) | TooDeep(_) {
      if walk.steps.size >= furthest {
        furthest = walk.steps.size
        mistakes = walk.unfinished_report()
      }

      plan = walk.meaning.formulas.plan.next() else fail Rejected { mistakes }
      continue
    }

    return walk
  }
}

const too_complex =
  "the paths are too tangled to check: simplify the conditions, or allow fewer members"

type Walk {
  script: read Script,
  meaning: Meaning,
  // When a path arrives at each statement, or at the script's end, by the jumps seen so far. Inside
  // a loop, that takes the current turn for granted.
  arrivals: List<Formula>,
  is_reached: List<Bool>,
  steps: List<Step> = [],
  // A statement gets one mistake for each question, however many members it goes wrong for. These
  // are in the order that they happen.
  unsafe_reads: Map<(Size, QuestionId), UnsafeRead> = Map(),
  // The line that the walk has got to.
  line: Int = 1,
}
  claim @arrivals.size == @script.statements.size + 1
    and @is_reached.size == @script.statements.size

fn Walk.new(script: Script, plan: Plan) -> Walk {
  Walk {
    script,
    meaning: Meaning(script, plan),
    arrivals: List.filled(script.statements.size + 1, impossible),
    is_reached: List.filled(script.statements.size, false),
  }
}

fn Walk.visit_all(edit self) {
  proved require @is_new()
  claim every happening: Happening {
    if succeeds and @rules_out(happening) { semantics.never_happens(@script, happening) }
  }

  claim if succeeds { @meaning.is_complete() }

  @arrivals[0] = certain
  spec first = self
  for position in 0..@script.statements.size {
    invariant every goal: Goal {
      if @vouches_for(goal) and @is_safe_from(goal, position, none) {
        first.is_safe_from(goal, 0, none)
      }
    }

    @visit(position, none)
  }

  prove every happening: Happening {
    if @rules_out(happening) { semantics.never_happens(@script, happening) }
  } by {
    whole_walk(first, self, happening)
  }

  prove every world: World {
    every slot: Slot {
      if @meaning.formulas.allows(world) and @meaning.has_asked(world, slot) {
        semantics.start(@script, world.household).avoids(:ending_without(slot))
      }
    }
  } by {
    is_really_asked(first, self, world, slot)
  }
}

// Passes on the paths that have arrived at a statement. A loop visits its own body, so no path is
// left there when `visit_all` comes by.
fn Walk.visit(edit self, position: Size, member: Int?) {
  proved require @may_visit(position, member)
  claim if succeeds { @follows(old self) }
  claim every goal: Goal {
    if succeeds and @vouches_for(goal) and @is_safe_from(goal, position + 1, member) {
      (old self).is_safe_from(goal, position, member)
    }
  }

  @meaning.formulas.spend_step()
  context = Context { when: @take_arrivals(position), member }
  prove every world: World {
    every progress: Progress {
      if @meaning.formulas.allows(world)
          and (old self).stands_for(world, progress, position, member) {
        @has_in_hand(world, progress, position, context)
      }
    }
  } by {
    takes_in_hand(old self, self, world, progress, position, context)
  }

  if context.when == impossible {
    prove every world: World {
      every progress: Progress {
        if @meaning.formulas.allows(world)
            and (old self).stands_for(world, progress, position, member) {
          @stands_for(world, progress, position + 1, member)
        }
      }
    } by {
      stays_put(self, world, progress, position, context)
    }

    return
  }

  statement = @script.statements[position]
  @line = statement.line
  @check_reads(position, context)
  proof script.is_well_placed(@script, position)
  prove every world: World {
    every progress: Progress {
      if @meaning.formulas.allows(world)
          and (old self).stands_for(world, progress, position, member) {
        @has_in_hand(world, progress, position, context)
          and if progress.position == position {
            progress.member == member
              and @is_reached[position]
              and if @unsafe_reads.is_empty() { may_go_on(progress) }
          }
      }
    }
  } by {
    is_here(self, world, progress, position, context)
  }

  spec checked = self
  match statement.action {
    :ask(question, _) => @visit_ask(position, question, context)
    :say(_) => {
      @arrive(position + 1, context.when)
      prove every world: World {
        every progress: Progress {
          if @meaning.formulas.allows(world)
              and (old self).stands_for(world, progress, position, member) {
            @stands_for(world, past(progress, position), position + 1, member)
          }
        }
      } by {
        moves_on(checked, self, world, progress, position, context, none)
      }
    }
    :jump(jump) => @visit_jump(position, jump, context)
    :begin_loop(end) => {
      prove every world: World {
        every progress: Progress {
          if @meaning.formulas.allows(world)
              and (old self).stands_for(world, progress, position, member) {
            member is none
              and @stands_by(world, past(progress, position), end, context.when, end, 0)
          }
        }
      } by {
        loop_begins(self, world, progress, position, end, context)
      }

      @visit_loop(position, end, context.when)
    }
    :end_loop(_) => panic("a loop takes the paths that arrive at its end")
  }
}

fn Walk.check_reads(edit self, position: Size, context: Context) {
  require position < @script.statements.size
  spec action = (old @script).statements[position].action
  claim if succeeds { @follows(old self) }
  claim every world: World {
    every scene: Scene {
      if succeeds
          and @unsafe_reads.is_empty()
          and @meaning.sees(world, scene)
          and world.says(context.when) {
        scene.can_do(action, context.member)
      }
    }
  }

  inexact_before = @meaning.formulas.inexact_tests
  listed = reads.of_action(edit @meaning, @script.statements[position].action, context)
  spec before = self
  for done, read in listed {
    invariant @follows(before)
    invariant every world: World {
      every scene: Scene {
        if @unsafe_reads.is_empty() and @meaning.sees(world, scene) {
          reads.are_safe(listed[..done], world, scene)
        }
      }
    }

    is_safe = if read.has_fallback {
      @meaning.when_asked(read.slot)
    } else {
      @meaning.when_answered(read.slot)
    }

    is_missing = @meaning.in_turn(@meaning.formulas.without(read.when, is_safe))
    if is_missing == impossible { continue }

    key = (position, read.slot.question)
    if not @unsafe_reads.has(key) {
      is_supposed = @meaning.formulas.inexact_tests > inexact_before
      @unsafe_reads[key] = UnsafeRead {
        line: @line,
        slot: read.slot,
        is_missing,
        is_supposed,
        steps_before: @steps.size,
        mark: @meaning.formulas.mark(),
      }
    }

    // The walk goes on to find more mistakes, whose paths may depend on what this read is taken to
    // be.
    @note(is_missing, :read_unanswered(read.slot))
  }
}

fn Walk.visit_ask(edit self, position: Size, question: QuestionId, context: Context) {
  proved require @script.statements.get(position)?.action is some(:ask(asked, _))
    and asked == question
  proved require @may_visit(position, context.member) and @arrivals[position] == impossible
  claim if succeeds { @follows(old self) }
  claim every world: World {
    every progress: Progress {
      if succeeds
          and @meaning.formulas.allows(world)
          and (old self).has_in_hand(world, progress, position, context) {
        @stands_for(world, past(progress, position), position + 1, context.member)
          and (progress.position != position
            or not progress.scene.asked.has(Slot { question, member: context.member }))
      }
    }
  }

  slot = Slot { question, member: context.member }
  @meaning.note_asked(slot, context.when)
  @note(context.when, :asked(slot))
  @arrive(position + 1, context.when)
  prove every world: World {
    every progress: Progress {
      if @meaning.formulas.allows(world)
          and (old self).has_in_hand(world, progress, position, context) {
        @stands_for(world, past(progress, position), position + 1, context.member)
      }
    }
  } by {
    moves_on(old self, self, world, progress, position, context, none)
  }
}

fn Walk.visit_jump(edit self, position: Size, jump: Jump, context: Context) {
  proved require @script.statements.get(position)?.action is some(:jump(same))
    and identical(same, jump)
  proved require @may_visit(position, context.member) and @arrivals[position] == impossible
  claim if succeeds { @follows(old self) }
  claim every world: World {
    every progress: Progress {
      if succeeds
          and @meaning.formulas.allows(world)
          and (old self).has_in_hand(world, progress, position, context) {
        @stands_for(world, past(progress, position), position + 1, context.member)
      }
    }
  }

  inexact_before = @meaning.formulas.inexact_tests
  var is_met = certain
  if jump.condition is some(condition) { is_met = @meaning.formula(condition, context.member) }
  jumps = @meaning.formulas.both(context.when, is_met)
  goes_on = @meaning.formulas.without(context.when, is_met)
  if @meaning.formulas.inexact_tests > inexact_before {
    @note(jumps, :supposed(true))
    @note(goes_on, :supposed(false))
  }

  @note(jumps, :jumped(jump.written))
  @arrive(jump.target, if jump.leaves_loop { @meaning.in_turn(jumps) } else { jumps })
  @arrive(position + 1, goes_on)
  prove every world: World {
    every progress: Progress {
      if @meaning.formulas.allows(world)
          and (old self).has_in_hand(world, progress, position, context) {
        @stands_for(world, past(progress, position), position + 1, context.member)
      }
    }
  } by {
    moves_on(
      old self,
      self,
      world,
      progress,
      position,
      context,
      if world.says(is_met) { jump } else { none },
    )
  }
}

fn Walk.visit_loop(edit self, begin: Size, end: Size, entered: Formula) {
  proved require @is_loop(begin, end)
  claim if succeeds { @follows(old self) }
  claim every goal: Goal {
    if succeeds and @vouches_for(goal) and @is_safe_from(goal, begin + 1, none) {
      (old self).is_safe_between(goal, end, entered, 0)
    }
  }

  proof loop_is_whole(self, begin, end)
  var still_looping = entered
  for done in 0..@script.max_members() + 1 {
    invariant @follows(old self)
    invariant every goal: Goal {
      if @vouches_for(goal) and @is_safe_between(goal, end, still_looping, done) {
        (old self).is_safe_between(goal, end, entered, 0)
      }
    }

    member = done + 1
    spec before = self
    @line = @script.statements[begin].line
    is_there = @meaning.has_member(member)
    ends = @meaning.formulas.without(still_looping, is_there)
    @note(ends, :loop_ends)
    @arrive(end + 1, ends)

    goes_on = @meaning.formulas.both(still_looping, is_there)
    prove every world: World {
      every progress: Progress {
        if @meaning.formulas.allows(world)
            and before.stands_by(world, progress, end, still_looping, end, done) {
          @stands_by(world, past(progress, end), end, goes_on, begin + 1, member)
            and every happening: Happening {
              progress.position != end or not progress.is_at(happening)
            }
        }
      }
    } by {
      loop_turns(before, self, world, progress, begin, end, still_looping, goes_on, done)
    }

    if goes_on == impossible {
      proof waits_further_on(self, begin + 1, end + 1)
      return
    }

    @note(goes_on, :member_begins(member))
    still_looping = @visit_turn(begin, end, member, goes_on)
  }

  proof waits_further_on(self, begin + 1, end + 1)
}

// Visits a loop's body for one member. Returns when a path gets to its end.
fn Walk.visit_turn(edit self, begin: Size, end: Size, member: Int, when: Formula) -> Formula {
  proved require @is_loop(begin, end)
  claim if succeeds { @follows(old self) }
  claim every goal: Goal {
    if succeeds and @vouches_for(goal) and @is_safe_between(goal, end, result, member) {
      (old self).is_safe_before_turn(goal, begin, end, when, member)
    }
  }

  proof loop_is_whole(self, begin, end)
  @meaning.begin_turn(member, when)
  @arrive(begin + 1, certain)

  // An interview whose member has a turn waits at the first statement of the loop's body.
  prove every world: World {
    every progress: Progress {
      if @meaning.formulas.allows(world)
          and member >= 1
          and (old self).stands_by(world, progress, end, when, begin + 1, member) {
        @stands_for(world, progress, begin + 1, member)
      }
    }
  }

  for position in begin + 1..end {
    invariant @follows(old self)
    invariant every goal: Goal {
      if @vouches_for(goal) and @is_safe_from(goal, position, member) {
        (old self).is_safe_before_turn(goal, begin, end, when, member)
      }
    }

    @visit(position, member)
  }

  spec visited = self
  gets_through = @meaning.in_turn(@take_arrivals(end))
  @meaning.end_turn()

  // After a turn, an interview is at the loop's end, or else past it.
  prove every world: World {
    every progress: Progress {
      if @meaning.formulas.allows(world) and visited.stands_for(world, progress, end, member) {
        @stands_by(world, progress, end, gets_through, end, member)
      }
    }
  }

  gets_through
}

fn Walk.note(edit self, when: Formula, take event: Event) {
  if when != impossible {
    @steps.push(Step { line: @line, turn: @meaning.turn, when, event })
  }
}

fn Walk.arrive(edit self, position: Size, when: Formula) {
  claim if succeeds { @follows(old self) }
  claim every world: World {
    if succeeds and @meaning.formulas.allows(world) {
      every at, arrival in old @arrivals {
        world.says(@arrivals[at]) == (world.says(arrival) or (at == position and world.says(when)))
      }
    }
  }

  @arrivals[position] = @meaning.formulas.either(@arrivals[position], when)
}

fn Walk.take_arrivals(edit self, position: Size) -> Formula {
  claim if succeeds {
    @follows(old self)
      and position < @arrivals.size
      and result == (old @arrivals)[position]
      and @arrivals == (old @arrivals).with_item_at(position, impossible)
  }

  claim every world: World {
    if succeeds
        and @meaning.formulas.allows(world)
        and world.says(result)
        and world.says(@meaning.turn) {
      @is_reached.get(position) == true
    }
  }

  when = replace(edit @arrivals[position], impossible)
  if not @is_reached[position] { @is_reached[position] = @meaning.in_turn(when) != impossible }
  when
}

// Returns the bad reads so far, with some other mistakes. This alone decides a report's order,
// which is that of its lines, and so which bad reads come early enough to get a path.
fn Walk.report(self, others: [Mistake]) -> List<Mistake> {
  claim result.size == @unsafe_reads.size + others.size

  found = @unsafe_reads.values()
  ids = List.filled_by(found.size, id => id)
  earliest = Set.of(ids.sorted_by(id => found[id].line).first_items(max_paths))
  var shown = List<UnsafeRead>(), later = List<Mistake>()
  for id, read in found {
    invariant shown.size + later.size == id

    if earliest.has(id) { shown.push(read) } else { later.push(read.without_path(@script)) }
  }

  mistakes = path.with_paths(@meaning.formulas, @steps, shown) + later + others
  mistakes.sorted_by(mistake => mistake.line)
}

// A question that the walk hasn't got to may still be reachable, so none is reported.
fn Walk.unfinished_report(self) -> List<Mistake> {
  @report([]) + [Mistake { line: @line, message: too_complex }]
}

fn Walk.unreachable_questions(self) -> List<Mistake> {
  proved require every happening: Happening {
    if @rules_out(happening) { semantics.never_happens(@script, happening) }
  }

  // A question that some household would be asked is never called unreachable.
  claim every mistake in result {
    any position, statement in @script.statements {
      statement.line == mistake.line
        and statement.action is :ask(_, _)
        and semantics.never_happens(@script, :asking(position))
    }
  }

  var mistakes = List<Mistake>(), last_reached_line = 0
  for position, statement in @script.statements {
    if @is_reached[position] {
      last_reached_line = statement.line
    } else if statement.action is :ask(question, _) {
      name = @script.questions[question].name
      message = "no path reaches `{name}`: every path that gets to line {last_reached_line} turns away there"
      mistakes.push(Mistake { line: statement.line, message })
    }
  }

  mistakes
}

// Why a script that passes is safe. In each world, the walk stands for one interview, which waits
// at the statement whose arrival the world says is true. Each visit either moves that interview on
// by safe steps, or leaves it waiting. So if it's safe from where the walk has got to, it was safe
// from the start.
part of checker

spec fn Walk.is_new(self) -> Bool {
  @meaning.is_new(@script) and every when in @arrivals { when == impossible }
}

spec fn Walk.follows(self, before: Walk) -> Bool {
  identical(@script, before.script)
    and @meaning.formulas.follows(before.meaning.formulas)
    and (if @unsafe_reads.is_empty() { before.unsafe_reads.is_empty() })
    and @is_reached.size == before.is_reached.size
    and every position, was_reached in before.is_reached {
      if was_reached { @is_reached[position] }
    }
}

// Whether the walk has found no path to it so far.
spec fn Walk.rules_out(self, happening: Happening) -> Bool {
  match happening {
    :unsafe_step => @unsafe_reads.is_empty()
    :asking(position) => @is_reached.get(position) == false
    :ending_without(_) => false
  }
}

// Something that mustn't happen in one world.
spec data Goal { world: World, happening: Happening }

spec fn Walk.vouches_for(self, goal: Goal) -> Bool {
  // An interview doesn't end at a statement, so no visit can run into that.
  @meaning.formulas.allows(goal.world)
    and (@rules_out(goal.happening) or goal.happening is :ending_without(_))
}

spec fn Walk.is_loop(self, begin: Int, end: Int) -> Bool {
  @script.statements.get(begin)?.action is some(:begin_loop(last)) and last == end
}

// In a member's turn, only the statements between the loop's ends are visited.
spec fn Walk.may_visit(self, position: Size, member: Int?) -> Bool {
  position < @script.statements.size
    and if member is not none {
      loop_at(@script.statements, position) is not none
        and @script.statements[position].action is not :end_loop(_)
    }
}

// Whether the arrivals say just where an interview is, when the walk is about to visit `next`.
spec fn shows(
  script: Script,
  turn: Formula,
  arrivals: [Formula],
  world: World,
  progress: Progress,
  next: Size,
  member: Int?,
) -> Bool {
  opaque
  this_loop = if member is none { none } else { loop_at(script.statements, next) }
  next <= progress.position <= script.statements.size
    and (member is not none or world.says(turn))
    and (every position, when in arrivals {
      in_loop = loop_at(script.statements, position)
      if in_loop is none {
        world.says(when) == (position == progress.position)
      } else if in_loop == this_loop and position >= next {
        not world.says(turn) or world.says(when) == (position == progress.position)
      } else {
        not world.says(when)
      }
    })
    and if loop_at(script.statements, progress.position) is none {
      progress.member is none
    } else {
      loop_at(script.statements, progress.position) == this_loop
        and world.says(turn)
        and progress.member == member
        and 1 <= (member else 0) <= progress.scene.member_count()
    }
}

spec fn Walk.describes(self, world: World, progress: Progress) -> Bool {
  identical(progress.scene.script, @script) and @meaning.describes(world, progress.scene)
}

spec fn Walk.stands_for(self, world: World, progress: Progress, next: Size, member: Int?) -> Bool {
  @describes(world, progress)
    and shows(@script, @meaning.turn, @arrivals, world, progress, next, member)
}

// The same, once the arrivals at `next` have been taken.
spec fn Walk.has_in_hand(
  self,
  world: World,
  progress: Progress,
  next: Size,
  context: Context,
) -> Bool {
  next < @arrivals.size
    and @describes(world, progress)
    and shows(
      @script,
      @meaning.turn,
      @arrivals.with_item_at(next, context.when),
      world,
      progress,
      next,
      context.member,
    )
}

// The same, outside the turns of a loop. If `when` is true, the interview is inside the loop, at
// `position`. Otherwise it's past the loop's end.
spec fn Walk.stands_by(
  self,
  world: World,
  progress: Progress,
  end: Size,
  when: Formula,
  position: Int,
  member: Int,
) -> Bool {
  if not world.says(when) {
    return end < @script.statements.size and @stands_for(world, progress, end + 1, none)
  }

  @describes(world, progress)
    and world.says(@meaning.turn)
    and (every arrival in @arrivals { not world.says(arrival) })
    and progress.position == position
    and progress.member == member
    and 0 <= member <= progress.scene.member_count()
}

spec fn Walk.is_safe_from(self, goal: Goal, next: Size, member: Int?) -> Bool {
  every progress: Progress {
    if @stands_for(goal.world, progress, next, member) { progress.avoids(goal.happening) }
  }
}

spec fn Walk.is_safe_between(self, goal: Goal, end: Size, when: Formula, done: Int) -> Bool {
  every progress: Progress {
    if @stands_by(goal.world, progress, end, when, end, done) { progress.avoids(goal.happening) }
  }
}

spec fn Walk.is_safe_before_turn(
  self,
  goal: Goal,
  begin: Size,
  end: Size,
  when: Formula,
  member: Int,
) -> Bool {
  every progress: Progress {
    if member >= 1 and @stands_by(goal.world, progress, end, when, begin + 1, member) {
      progress.avoids(goal.happening)
    }
  }
}

// All of `Progress.is_safe`, apart from a question's being new.
spec fn may_go_on(progress: Progress) -> Bool {
  statement = progress.scene.script.statements.get(progress.position) else return true
  progress.scene.can_do(statement.action, progress.member)
    and if statement.action is :ask(question, _) {
      progress.scene.script.questions.get(question)?.is_per_member == (progress.member is not none)
        and if progress.member is some(member) { 1 <= member <= progress.scene.member_count() }
    }
}

// Where an interview is once the walk has visited a statement.
spec fn past(progress: Progress, position: Int) -> Progress {
  if progress.position == position { progress.next() } else { progress }
}

// The interview is at a statement just if the formula that's in hand is true in this turn.
proof fn is_here(walk: Walk, world: World, progress: Progress, position: Size, context: Context) {
  require walk.may_visit(position, context.member)
    and walk.has_in_hand(world, progress, position, context)
  claim (progress.position == position)
    == (world.says(context.when) and world.says(walk.meaning.turn))
  claim context.member is not none or world.says(walk.meaning.turn)
  claim if progress.position == position {
    progress.member == context.member
      and (loop_at(walk.script.statements, position) is none) == (context.member is none)
      and if context.member is some(member) { 1 <= member <= progress.scene.member_count() }
  }
}

// A statement that isn't a loop's passes on its paths, by the jump that's taken or else to the
// next.
proof fn moves_on(
  before: Walk,
  after: Walk,
  world: World,
  progress: Progress,
  position: Size,
  context: Context,
  taken: Jump?,
) {
  spec statements = before.script.statements

  require before.may_visit(position, context.member) and before.arrivals[position] == impossible
  require before.has_in_hand(world, progress, position, context)
  require identical(after.script, before.script) and after.meaning.turn == before.meaning.turn
  require statements[position].action is :ask(_, _) | :say(_) | :jump(_)
  require if taken is some(jump) {
    statements[position].action is :jump(same) and identical(same, jump)
  }

  require if progress.position == position and statements[position].action is :jump(jump) {
    (taken is not none)
      == (jump.condition is not some(condition) or progress.scene.holds(condition, progress.member))
  }

  require every at, arrival in before.arrivals {
    world.says(after.arrivals[at])
      == (world.says(arrival)
        or (world.says(context.when)
          and if taken is some(jump) {
            at == jump.target and (not jump.leaves_loop or world.says(before.meaning.turn))
          } else {
            at == position + 1
          }))
  }

  claim shows(
    after.script,
    after.meaning.turn,
    after.arrivals,
    world,
    past(progress, position),
    position + 1,
    context.member,
  )

  is_here(before, world, progress, position, context)
  prove loop_at(statements, position + 1) == loop_at(statements, position)
  prove if taken is some(jump) {
    position < jump.target <= statements.size
      and loop_at(statements, jump.target)
        == if jump.leaves_loop { none } else { loop_at(statements, position) }
  }

  moved = past(progress, position)
  prove moved.scene.member_count() == progress.scene.member_count()
  prove if progress.position == position {
    moved.position == (if taken is some(jump) { jump.target } else { position + 1 })
      and moved.member
        == if taken is some(jump) and jump.leaves_loop { none } else { progress.member }
  }

  unfold shows(
    before.script,
    before.meaning.turn,
    before.arrivals.with_item_at(position, context.when),
    world,
    progress,
    position,
    context.member,
  )
  unfold shows(
    after.script,
    after.meaning.turn,
    after.arrivals,
    world,
    moved,
    position + 1,
    context.member,
  )
  cases progress.position == position
}

// A loop's body is just what's between its ends.
proof fn loop_is_whole(walk: Walk, begin: Size, end: Size) {
  spec statements = walk.script.statements

  require walk.is_loop(begin, end)

  claim begin < end < statements.size
    and statements[end].action is :end_loop(first)
    and first == begin
  claim loop_at(statements, begin) is none and loop_at(statements, end + 1) is none
  claim every position in 0..statements.size + 1 {
    (loop_at(statements, position) == begin) == (begin < position <= end)
  }

  script.is_well_placed(walk.script, begin)
}

// At a loop's end, an interview goes on to the next member or leaves the loop.
proof fn loop_turns(
  before: Walk,
  after: Walk,
  world: World,
  progress: Progress,
  begin: Size,
  end: Size,
  still_looping: Formula,
  goes_on: Formula,
  done: Int,
) {
  require before.is_loop(begin, end)
    and before.stands_by(world, progress, end, still_looping, end, done)
  require identical(after.script, before.script) and after.meaning.turn == before.meaning.turn
  require after.describes(world, progress)
  require world.says(goes_on)
    == (world.says(still_looping) and done < progress.scene.member_count())
  require every at, arrival in before.arrivals {
    world.says(after.arrivals[at])
      == (world.says(arrival)
        or (at == end + 1 and world.says(still_looping) and not world.says(goes_on)))
  }

  claim after.stands_by(world, past(progress, end), end, goes_on, begin + 1, done + 1)
  claim every happening: Happening { progress.position != end or not progress.is_at(happening) }

  loop_is_whole(before, begin, end)
}

// Outside a loop, the statements before the one that an interview waits at make no difference.
proof fn waits_further_on(walk: Walk, sooner: Size, later: Size) {
  require sooner <= later
  claim every goal: Goal {
    if walk.is_safe_from(goal, sooner, none) { walk.is_safe_from(goal, later, none) }
  }
}

// What `visit` knows once it has taken a statement's arrivals and checked its reads.
proof fn takes_in_hand(
  before: Walk,
  after: Walk,
  world: World,
  progress: Progress,
  position: Size,
  context: Context,
) {
  require before.may_visit(position, context.member)
    and before.stands_for(world, progress, position, context.member)
  require identical(after.script, before.script) and after.meaning.turn == before.meaning.turn
  require after.describes(world, progress) and context.when == before.arrivals[position]
  require after.arrivals == before.arrivals.with_item_at(position, impossible)
  claim after.has_in_hand(world, progress, position, context)
}

// An interview that isn't at a statement stays where it is.
proof fn stays_put(walk: Walk, world: World, progress: Progress, position: Size, context: Context) {
  require walk.may_visit(position, context.member) and walk.arrivals[position] == impossible
  require walk.has_in_hand(world, progress, position, context) and context.when == impossible
  claim walk.stands_for(world, progress, position + 1, context.member)

  script.is_well_placed(walk.script, position)
}

// An interview that enters a loop goes to its end, with no member done.
proof fn loop_begins(
  walk: Walk,
  world: World,
  progress: Progress,
  begin: Size,
  end: Size,
  context: Context,
) {
  require walk.is_loop(begin, end)
    and walk.may_visit(begin, context.member)
    and walk.arrivals[begin] == impossible
  require walk.has_in_hand(world, progress, begin, context)
  claim context.member is none
    and walk.stands_by(world, past(progress, begin), end, context.when, end, 0)

  loop_is_whole(walk, begin, end)
}

proof fn whole_walk(first: Walk, last: Walk, happening: Happening) {
  require first.meaning.is_new(first.script) and last.follows(first) and last.rules_out(happening)
  require every position, when in first.arrivals {
    when == if position == 0 { certain } else { impossible }
  }

  require every goal: Goal {
    if last.vouches_for(goal) and last.is_safe_from(goal, last.script.statements.size, none) {
      first.is_safe_from(goal, 0, none)
    }
  }

  claim semantics.never_happens(last.script, happening)

  prove every progress: Progress {
    if progress.position >= progress.scene.script.statements.size { progress.avoids(happening) }
  } by {
    semantics.nothing_happens_at_the_end(progress, happening)
  }

  prove every world: World {
    if last.meaning.formulas.allows(world) {
      semantics.start(last.script, world.household).avoids(happening)
    }
  } by {
    prove first.is_safe_from(Goal { world, happening }, 0, none)
    prove first.stands_for(world, semantics.start(last.script, world.household), 0, none)
  }

  prove every household: semantics.Household {
    semantics.start(last.script, household).avoids(happening)
  } by {
    formulas.every_household_has_a_world(last.meaning.formulas, household)
  }
}

// In one world, the interview ends having asked all that the walk has noted as asked.
proof fn is_really_asked(first: Walk, last: Walk, world: World, slot: Slot) {
  spec goal = Goal { world, happening: :ending_without(slot) }

  require first.meaning.is_new(first.script) and last.follows(first)
  require every position, when in first.arrivals {
    when == if position == 0 { certain } else { impossible }
  }

  require last.meaning.formulas.allows(world) and last.meaning.has_asked(world, slot)
  require if last.vouches_for(goal) and last.is_safe_from(goal, last.script.statements.size, none) {
    first.is_safe_from(goal, 0, none)
  }

  claim semantics.start(last.script, world.household).avoids(goal.happening)

  prove every progress: Progress {
    if last.stands_for(world, progress, last.script.statements.size, none) {
      progress.avoids(goal.happening)
    }
  } by {
    semantics.nothing_happens_at_the_end(progress, goal.happening)
  }

  prove first.stands_for(world, semantics.start(last.script, world.household), 0, none)
}

// Conducts one household's interview, a turn at a time. It does no input or output itself.
import ./answers { Misfit }
import ./checker { Checked }
import ./evaluation { Facts }
import ./results
import ./script { Reply, Script, Slot }
import ./semantics { Household, Progress, Scene, Steps }

// What the interviewer has to do next.
pub type Turn = ask(slot: Slot, prompt: Text) | say(Text) | finished

// What came of an attempt to correct a reply.
pub type Correction = changed | unfit(Misfit) | not_asked | changes_questions

pub type Interview {
  pub readonly script: Script,
  // A slot that isn't here once the interview has finished was skipped.
  pub readonly given: Map<Slot, Reply> = Map(),
  position: Size = 0,
  // Whose turn it is, inside a loop. It's 0 until the first member begins.
  member: Int? = none,
  // The position and the member of each `say` that has been shown since the last question got its
  // reply. A correction goes back to that question, so it may come by them again.
  said: Set<(Size, Int?)> = Set(),
  // The questions that have a reply, in order, and how many statements have been carried out.
  asked: ProofOnly<List<Slot>> = proof_only([]),
  steps: ProofOnly<Steps> = proof_only(Steps { count: 0 }),
  // One household that would have replied as this one has.
  household: ProofOnly<Household> =
    proof_only(Household { answers: SpecMap(), nonresponses: SpecMap() }),
}
  // Each reply is one that its question allows, and belongs to a member just if its question does.
  claim every slot, reply in @given {
    @script.questions.get(slot.question) is some(question)
      and answers.is_allowed(reply, question)
      and (slot.member is not none) == question.is_per_member
  }
  // Nobody is asked who isn't one of the household's members.
  claim every slot, _ in @given {
    if slot.member is some(member) { 1 <= member <= results.size_on_record(@script, @given) }
  }
  claim semantics.is_safe(@script) and @steps.count >= 0 and @could_be_of(@household)
  claim @member is none or @progress(@household).scene.knows_size()
  claim every slot: Slot { @asked.has(slot) == @given.has(slot) }
  // It has asked what the script says to ask, of any household that would have answered so.
  claim every household: Household {
    if @could_be_of(household) {
      identical(@progress(household), semantics.start(@script, household).after(@steps.count))
    }
  }

spec fn Interview.could_be_of(self, household: Household) -> Bool {
  every slot, reply in @given { semantics.would_reply(@script, household, slot, reply) }
}

spec fn with_reply(household: Household, slot: Slot, reply: Reply) -> Household {
  match reply {
    :answer(answer) => Household {
      answers: household.answers.with_entry(slot, answer),
      nonresponses: household.nonresponses.without(slot),
    }
    :nonresponse(nonresponse) => Household {
      ..household,
      nonresponses: household.nonresponses.with_entry(slot, nonresponse),
    }
  }
}

spec fn Interview.progress(self, household: Household) -> Progress {
  Progress {
    scene: Scene { script: @script, household, asked: @asked },
    position: @position,
    member: @member,
  }
}

proof fn next_step(interview: Interview) {
  claim interview.could_be_of(interview.household)
    and interview.progress(interview.household).is_safe()
  claim every household: Household {
    if interview.could_be_of(household) {
      identical(
        interview.progress(household).next(),
        semantics.start(interview.script, household).after(interview.steps.count + 1),
      )
    }
  }

  prove every household: Household {
    start = semantics.start(interview.script, household)
    identical(start.after(interview.steps.count + 1), start.after(interview.steps.count).next())
  } by {
    semantics.one_more_step(semantics.start(interview.script, household), interview.steps.count)
  }
}

pub fn Interview.new(checked: Checked) -> Interview {
  claim identical(result.script, checked.script) and result.given.is_empty()

  Interview { script: checked.script }
}

// Goes on to the next thing to ask or say. A question comes up again until it has been answered.
pub fn Interview.next_turn(edit self) -> Turn {
  claim identical(@given, old @given)
  claim if result is :ask(slot, _) { @open_slot() == slot }
  claim if result is :finished { @position >= @script.statements.size }

  loop {
    place = (@position, @member)
    turn = @step() else continue
    if turn is not :say(_) or @said.add(place) { return turn }
  }
}

// Carries out one statement, unless it's a question. Returns none if there's nothing to show.
fn Interview.step(edit self) -> Turn? {
  claim identical(@given, old @given)
  claim if result is some(:ask(slot, _)) { @open_slot() == slot }
  claim if result is some(:finished) { @position >= @script.statements.size }

  statement = @script.statements.get(@position) else return :finished
  proof next_step(self)
  facts = Facts { script: @script, given: @given, scene: proof_only(@progress(@household).scene) }
  var turn: Turn? = none
  match statement.action {
    :ask(_, prompt) =>
      return :ask(@open_slot() else panic("this is an ask"), facts.fill_in(prompt, @member))
    :say(pieces) => {
      turn = :say(facts.fill_in(pieces, @member))
      @position += 1
    }
    :jump(jump) => {
      is_taken = jump.condition is not some(condition) or facts.holds(condition, @member)
      if is_taken and jump.leaves_loop { @member = none }
      @position = if is_taken { jump.target } else { @position + 1 }
    }
    :begin_loop(end) => {
      @member = 0
      @position = end
    }
    :end_loop(begin) => {
      done = @member else panic("no jump enters a loop")
      has_more = done < facts.member_count()
      @member = if has_more { done + 1 } else { none }
      @position = if has_more { begin + 1 } else { @position + 1 }
    }
  }

  @steps = proof_only(Steps { count: @steps.count + 1 })
  turn
}

// Returns the slot that's waiting for an answer, if there is one.
pub fn Interview.open_slot(self) -> Slot? {
  :ask(question, _) = (try @script.statements.get(@position)).action else return none
  Slot { question, member: @member }
}

// Answers the open question. Fails with a Misfit, and changes nothing, if the reply doesn't fit.
pub fn Interview.answer(edit self, typed: Str) {
  // The reply goes to the question and the member that were asked, and nobody else's changes.
  claim (old self).open_slot() is some(asked)
    and (every other: Slot {
      other == asked or @given.get(other) == (old @given).get(other)
    })
    and if succeeds {
      @given.has(asked)
        and @given.get(asked) == answers.read_reply(@script.questions[asked.question], typed)
    }

  // It's only turned away if it can't be read as a reply to that question.
  claim (old self).open_slot() is some(asked)
    and succeeds == (answers.read_reply(@script.questions[asked.question], typed) succeeds)

  // No reply is ever replaced.
  claim every slot, reply in old @given { @given.get(slot) == reply }

  claim succeeds or identical(self, old self)

  slot = @open_slot() else panic("an answer is only given to a question that was asked")
  reply = answers.read_reply(@script.questions[slot.question], typed)
  @keep(slot, reply)
}

fn Interview.keep(edit self, slot: Slot, reply: Reply) {
  proved require @open_slot() == slot
  proved require @script.questions.get(slot.question) is some(question)
    and answers.is_allowed(reply, question)

  proof next_step(self)
  @household = proof_only(with_reply(@household, slot, reply))
  @given[slot] = reply
  @said = Set()
  @position += 1
  @asked = proof_only(@asked + [slot])
  @steps = proof_only(Steps { count: @steps.count + 1 })
}

// Replaces an earlier reply, while a question is open. The interview then goes on from the last
// question that has a reply, which may lead to another question than the open one, or to the end.
pub fn Interview.correct(edit self, slot: Slot, typed: Str) -> Correction {
  require @open_slot() is not none and slot.question < @script.questions.size

  // The new reply goes to the question and the member that were named, and nobody else's changes.
  claim if result is :changed {
    @given.has(slot)
      and @given.get(slot) == answers.read_reply(@script.questions[slot.question], typed)
  }

  claim every other: Slot {
    other == slot or @given.get(other) == (old @given).get(other)
  }

  // The same questions have replies.
  claim @given.has(slot) == (old @given).has(slot) and identical(@script, old @script)

  claim (result is :unfit(_)) == (answers.read_reply(@script.questions[slot.question], typed) fails)
  claim result is :unfit(_) or (result is :not_asked) == not (old @given).has(slot)
  claim result is :changed or identical(self, old self)

  reply = answers.read_reply(@script.questions[slot.question], typed) catch misfit {
    return :unfit(misfit)
  }

  if not @given.has(slot) { return :not_asked }
  var replies = copy @given
  replies[slot] = reply

  // The checker only vouches for the paths that households take. If this reply leads elsewhere,
  // going on from here could read an answer that was skipped.
  var replay = replayed(@script, replies)
  if replay.given != replies { return :changes_questions }
  replay.said = @said
  self = replay
  :changed
}

// Goes through a script unseen, until it has used all these replies or can go no further.
fn replayed(script: Script, replies: Map<Slot, Reply>) -> Interview {
  proved require semantics.is_safe(script)
  proved require every slot, reply in replies {
    script.questions.get(slot.question) is some(question) and answers.is_allowed(reply, question)
  }

  claim identical(result.script, script)

  var replay = Interview { script }
  while replay.given.size < replies.size {
    if replay.open_slot() is some(slot) {
      replay.keep(slot, replies.get(slot) else break)
    } else if replay.step() is some(:finished) {
      break
    }
  }

  replay
}

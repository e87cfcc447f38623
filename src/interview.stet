// Conducts one household's interview, a turn at a time. It does no input or output itself.
import ./answers
import ./checker { Checked }
import ./evaluation { Facts }
import ./script { Answer, Script, Slot }

// What the interviewer has to do next.
pub type Turn = ask(slot: Slot, prompt: Text) | say(Text) | finished

pub type Interview {
  pub readonly script: Script,
  // A slot that isn't here once the interview has finished was skipped.
  pub readonly given: Map<Slot, Answer> = Map(),
  position: Size = 0,
  // Whose turn it is, inside a loop. It's 0 until the first member begins.
  member: Int? = none,
}
  // Each answer fits its question, and belongs to a member just if its question does.
  claim every slot, answer in @given {
    @script.questions.get(slot.question) is some(question)
      and answers.fits(answer, question.kind)
      and (slot.member is not none) == question.is_per_member
  }

pub fn Interview.new(checked: Checked) -> Interview { Interview { script: checked.script } }

// Goes on to the next thing to ask or say. A question comes up again until it has been answered.
pub fn Interview.next_turn(edit self) -> Turn {
  claim identical(@given, old @given)
  claim if result is :ask(slot, _) { @open_slot() == slot }

  while @position < @script.statements.size {
    facts = Facts { script: @script, given: @given }
    match @script.statements[@position].action {
      :ask(_, prompt) =>
        return :ask(@open_slot() else panic("this is an ask"), facts.fill_in(prompt, @member))
      :say(pieces) => {
        @position += 1
        return :say(facts.fill_in(pieces, @member))
      }
      :jump(jump) => {
        is_taken = jump.condition is not some(condition) or facts.holds(condition, @member)
        if is_taken and jump.leaves_loop { @member = none }
        @position = if is_taken { jump.target } else { @position + 1 }
      }
      :begin_loop(end) => {
        @member = 0
        @position = end
      }
      :end_loop(begin) => {
        done = @member else panic("no jump enters a loop")
        has_more = done < facts.member_count()
        @member = if has_more { done + 1 } else { none }
        @position = if has_more { begin + 1 } else { @position + 1 }
      }
    }
  }

  :finished
}

// Returns the slot that's waiting for an answer, if there is one.
pub fn Interview.open_slot(self) -> Slot? {
  :ask(question, _) = (try @script.statements.get(@position)).action else return none
  Slot {
    question,
    member: if @script.questions[question].is_per_member { @member else 0 } else { none },
  }
}

// Answers the open question. Returns false, and changes nothing, if the answer doesn't fit.
pub fn Interview.answer(edit self, typed: Str) -> Bool {
  // The answer goes to the question and the member that were asked, and nobody else's changes.
  claim (old self).open_slot() is some(asked)
    and (every other: Slot {
      other == asked or @given.get(other) == (old @given).get(other)
    })
    and if result {
      @given.has(asked)
        and @given.get(asked) == answers.read_answer(@script.questions[asked.question].kind, typed)
    }

  claim result or identical(self, old self)

  slot = @open_slot() else panic("an answer is only given to a question that was asked")
  answer = answers.read_answer(@script.questions[slot.question].kind, typed) else return false
  @given[slot] = answer
  @position += 1
  true
}

// What a script means, for claims to use. None of this runs. The checker and the runner are each
// proved against it, so it must never call their code.
import ./answers
import ./script {
  Action, Answer, Comparison, Condition, Kind, Nonresponse, Number, Piece, QuestionId, Reference,
  Reply, Script, Slot,
}

// What a household would reply to each question, whether or not it's asked. A nonresponse hides the
// answer, just as skipping the question does.
pub spec data Household { answers: SpecMap<Slot, Answer>, nonresponses: SpecMap<Slot, Nonresponse> }

// All that an expression can depend on, apart from whose turn it is.
pub spec data Scene { script: Script, household: Household, asked: List<Slot> }

pub spec fn kind_in(script: Script, slot: Slot) -> Kind {
  script.questions.get(slot.question)?.kind else :text
}

// Where a household has no answer that fits, it's taken to give the first one that does.
pub spec fn answer_in(script: Script, household: Household, slot: Slot) -> Answer {
  kind = kind_in(script, slot)
  if household.answers.get(slot) is some(answer) and answers.fits(answer, kind) { return answer }
  match kind {
    :number(low, _) => :number(low)
    :yes_no => :yes_no(false)
    :one_of(options) => :words(options.first() else "?")
    :text => :words("some text")
  }
}

pub spec fn nonresponses_for(script: Script, slot: Slot) -> [Nonresponse] {
  question = script.questions.get(slot.question) else return []
  question.nonresponses
}

// A household has to answer where the question doesn't allow its nonresponse.
pub spec fn nonresponse_in(script: Script, household: Household, slot: Slot) -> Nonresponse? {
  nonresponse = try household.nonresponses.get(slot)
  if nonresponses_for(script, slot).has(nonresponse) { nonresponse } else { none }
}

pub spec fn would_reply(script: Script, household: Household, slot: Slot, reply: Reply) -> Bool {
  match reply {
    :answer(answer) => nonresponse_in(script, household, slot) is none
      and answer_in(script, household, slot) == answer
    :nonresponse(nonresponse) => nonresponse_in(script, household, slot) == nonresponse
  }
}

pub spec fn Scene.answer(self, slot: Slot) -> Answer { answer_in(@script, @household, slot) }

pub spec fn Scene.nonresponse(self, slot: Slot) -> Nonresponse? {
  nonresponse_in(@script, @household, slot)
}

// Whether a slot has a value, which is all that makes it safe to read.
pub spec fn Scene.is_answered(self, slot: Slot) -> Bool {
  @asked.has(slot) and @nonresponse(slot) is none
}

pub spec fn Scene.number_in(self, slot: Slot) -> Int {
  if @answer(slot) is :number(number) { number } else { 0 }
}

pub spec fn Scene.member_count(self) -> Int {
  claim 0 <= result <= @script.max_members()

  roster = @script.roster else return 0
  @number_in(Slot { question: roster.question, member: none })
}

// The test is only there because a proof's numbers have no limit, and a slot's do.
pub spec fn slot_for(question: QuestionId, member: Int?) -> Slot {
  if member is some(number) and Int.min_value() <= number <= Int.max_value() {
    Slot { question, member: number }
  } else {
    Slot { question, member: none }
  }
}

// The answer that a name stands for. `member` is whose turn it is, here and below.
pub spec fn slot_named(reference: Reference, member: Int?) -> Slot {
  match reference.whose {
    :household => Slot { question: reference.question, member: none }
    :current => slot_for(reference.question, member)
    :numbered(number) => Slot { question: reference.question, member: number }
  }
}

pub spec fn Scene.value(self, number: Number, member: Int?) -> Int {
  match number {
    :literal(literal) => literal
    :answer(reference) => @number_in(slot_named(reference, member))
    :member => member else 0
    :negate(inner) => -@value(inner, member)
    :add(parts) => parts.sum(part => @value(part, member))
    :count(filter) => @count(filter, @member_count())
    :sum(term, filter) => @total(term, filter, @member_count())
  }
}

// How many of the members 1 to `last` pass a filter.
pub spec fn Scene.count(self, filter: Condition, last: Int) -> Int {
  if last <= 0 { return 0 }
  @count(filter, last - 1) + if @holds(filter, last) { 1 } else { 0 }
}

// Adds up a term for those of the members 1 to `last` who pass a filter.
pub spec fn Scene.total(self, term: Number, filter: Condition, last: Int) -> Int {
  if last <= 0 { return 0 }
  @total(term, filter, last - 1) + if @holds(filter, last) { @value(term, last) } else { 0 }
}

pub spec fn Scene.holds(self, condition: Condition, member: Int?) -> Bool {
  match condition {
    :answered(reference) => @is_answered(slot_named(reference, member))
    :asked(reference) => @asked.has(slot_named(reference, member))
    :nonresponse_is(reference, nonresponse) => @asked.has(slot_named(reference, member))
      and @nonresponse(slot_named(reference, member)) == nonresponse
    :answer_is(reference, answer) => @answer(slot_named(reference, member)) == answer
    :compare(left, comparison, right) =>
      compares(@value(left, member), comparison, @value(right, member))
    :opposite(inner) => not @holds(inner, member)
    :all_of(parts) => every part in parts { @holds(part, member) }
    :any_of(parts) => any part in parts { @holds(part, member) }
  }
}

pub spec fn compares(left: Int, comparison: Comparison, right: Int) -> Bool {
  if left < right { return comparison is :less | :at_most | :unequal }
  if left > right { return comparison is :greater | :at_least | :unequal }
  comparison is :equal | :at_most | :at_least
}

// Each of these says that every answer that's read has been given.
pub spec fn Scene.can_do(self, action: Action, member: Int?) -> Bool {
  match action {
    :ask(_, pieces) | :say(pieces) => every piece in pieces { @can_show(piece, member) }
    :jump(jump) => if jump.condition is some(condition) {
      @can_test(condition, member)
    } else {
      true
    }
    :begin_loop(_) => @knows_size()
    :end_loop(_) => true  // It uses the size that the loop's beginning read.
  }
}

pub spec fn Scene.can_show(self, piece: Piece, member: Int?) -> Bool {
  match piece {
    :literal(_) => true
    :number(number) => @can_work_out(number, member)
    :condition(condition) => @can_test(condition, member)
    :answer(reference) => @is_answered(slot_named(reference, member))
    :answer_or(reference, _) => @asked.has(slot_named(reference, member))
  }
}

pub spec fn Scene.can_test(self, condition: Condition, member: Int?) -> Bool {
  match condition {
    :answered(_) | :asked(_) | :nonresponse_is(_, _) => true
    :answer_is(reference, _) => @is_answered(slot_named(reference, member))
    :compare(left, _, right) => @can_work_out(left, member) and @can_work_out(right, member)
    :opposite(inner) => @can_test(inner, member)
    :all_of(parts) => every at, part in parts {
      if @gets_to(parts, at, member, goes_on_if: true) { @can_test(part, member) }
    }
    :any_of(parts) => every at, part in parts {
      if @gets_to(parts, at, member, goes_on_if: false) { @can_test(part, member) }
    }
  }
}

// Whether the parts of an `and` or an `or` that come before this one leave its result open.
pub spec fn Scene.gets_to(
  self,
  parts: [Condition],
  at: Int,
  member: Int?,
  goes_on_if: Bool,
) -> Bool {
  every before, part in parts { before >= at or @holds(part, member) == goes_on_if }
}

pub spec fn Scene.can_work_out(self, number: Number, member: Int?) -> Bool {
  match number {
    :literal(_) | :member => true
    :answer(reference) => @is_answered(slot_named(reference, member))
    :negate(inner) => @can_work_out(inner, member)
    :add(parts) => every part in parts { @can_work_out(part, member) }
    :count(filter) => @knows_size()
      and every each in 1..@member_count() + 1 { @can_test(filter, each) }
    :sum(term, filter) => @knows_size() and every each in 1..@member_count() + 1 {
      @can_test(filter, each) and if @holds(filter, each) { @can_work_out(term, each) }
    }
  }
}

pub spec fn Scene.knows_size(self) -> Bool {
  @script.roster is some(roster) and @is_answered(Slot { question: roster.question, member: none })
}

// How far an interview has got. `position` is that of the next statement.
pub spec data Progress { scene: Scene, position: Int, member: Int? }

pub spec fn start(script: Script, household: Household) -> Progress {
  Progress { scene: Scene { script, household, asked: [] }, position: 0, member: none }
}

// Carries out one statement. A loop begins at its end, with no member done.
pub spec fn Progress.next(self) -> Progress {
  statement = @scene.script.statements.get(@position) else return self
  following = Progress { ..self, position: @position + 1 }
  match statement.action {
    :ask(question, _) => {
      asked = @scene.asked + [slot_for(question, @member)]
      Progress { ..following, scene: Scene { ..@scene, asked } }
    }
    :say(_) => following
    :jump(jump) => {
      if jump.condition is some(condition) and not @scene.holds(condition, @member) {
        return following
      }

      Progress {
        ..self,
        position: jump.target,
        member: if jump.leaves_loop { none } else { @member },
      }
    }
    :begin_loop(end) => Progress { ..self, position: end, member: 0 }
    :end_loop(begin) => {
      done = @member else 0
      if done >= @scene.member_count() { return Progress { ..following, member: none } }
      Progress { ..self, position: begin + 1, member: done + 1 }
    }
  }
}

// Whether the next statement reads only answers that have been given. If it's a question, it also
// has to be new, and to be put to the household or to one of its members, whichever it's for.
pub spec fn Progress.is_safe(self) -> Bool {
  statement = @scene.script.statements.get(@position) else return true
  if not @scene.can_do(statement.action, @member) { return false }
  :ask(question, _) = statement.action else return true
  not @scene.asked.has(slot_for(question, @member))
    and @scene.script.questions.get(question)?.is_per_member == (@member is not none)
    and if @member is some(member) { 1 <= member <= @scene.member_count() }
}

pub spec fn Progress.after(self, steps: Int) -> Progress {
  decreases max(steps, 0)

  if steps <= 0 { self } else { @next().after(steps - 1) }
}

pub spec data Steps { count: Int }

// What the checker may say can't happen. `asking` has the position of a question.
pub spec type Happening = unsafe_step | asking(Int) | ending_without(Slot)

pub spec fn Progress.is_at(self, happening: Happening) -> Bool {
  match happening {
    :unsafe_step => not @is_safe()
    :asking(position) =>
      @position == position and @scene.script.statements.get(position)?.action is some(:ask(_, _))
    :ending_without(slot) =>
      @position >= @scene.script.statements.size and not @scene.asked.has(slot)
  }
}

pub spec fn Progress.avoids(self, happening: Happening) -> Bool {
  opaque
  every steps: Steps { not @after(steps.count).is_at(happening) }
}

pub spec fn never_happens(script: Script, happening: Happening) -> Bool {
  every household: Household { start(script, household).avoids(happening) }
}

// What the checker promises of a script that passes.
pub spec fn is_safe(script: Script) -> Bool { never_happens(script, :unsafe_step) }

// Whether there's a household whose interview can't end without this question.
pub spec fn is_ever_asked(script: Script, question: QuestionId) -> Bool {
  any household: Household {
    any slot: Slot {
      slot.question == question and start(script, household).avoids(:ending_without(slot))
    }
  }
}

pub proof fn avoids_by_steps(progress: Progress, happening: Happening) {
  about progress.avoids(happening), progress.next()
  claim progress.avoids(happening)
    == (not progress.is_at(happening) and progress.next().avoids(happening))

  prove every steps: Steps {
    if progress.avoids(happening) { not progress.next().after(steps.count).is_at(happening) }
  } by {
    later = Steps { count: max(steps.count, 0) + 1 }
    prove not progress.after(later.count).is_at(happening)
  }
}

pub proof fn one_more_step(progress: Progress, steps: Int) {
  require steps >= 0
  claim identical(progress.after(steps + 1), progress.after(steps).next())

  if steps > 0 { one_more_step(progress.next(), steps - 1) }
}

pub proof fn nothing_happens_at_the_end(progress: Progress, happening: Happening) {
  require progress.position >= progress.scene.script.statements.size
  require if happening is :ending_without(slot) { progress.scene.asked.has(slot) }
  claim progress.avoids(happening)

  prove every steps: Steps { identical(progress.after(steps.count), progress) } by {
    the_end_is_final(progress, steps.count)
  }
}

proof fn the_end_is_final(progress: Progress, steps: Int) {
  require progress.position >= progress.scene.script.statements.size
  claim identical(progress.after(steps), progress)
}

pub proof fn total_reads(scene: Scene, term: Number, filter: Condition, member: Int) {
  require scene.can_work_out(:sum(term, filter), none) and 1 <= member <= scene.member_count()
  claim scene.can_test(filter, member)
  claim if scene.holds(filter, member) { scene.can_work_out(term, member) }
}

pub proof fn count_is_total(scene: Scene, filter: Condition, last: Int) {
  about scene.count(filter, last)
  claim scene.count(filter, last) == scene.total(:literal(1), filter, last)
}

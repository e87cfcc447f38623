// Works out expressions from the answers that have been given. Numbers are i128s, in which no sum
// of a script's 64-bit numbers can overflow.
import ./script { Answer, Comparison, Condition, Number, Piece, Reply, Script, Slot }
import ./semantics { Scene }

// `scene` is the caller's evidence that each answer that's read was given.
pub data Facts { script: read Script, given: read Map<Slot, Reply>, scene: ProofOnly<Scene> }

// Whether a scene has asked just the questions that have a reply here, with the same replies.
pub spec fn is_scene_of(scene: Scene, script: Script, given: Map<Slot, Reply>) -> Bool {
  identical(scene.script, script)
    and (every slot: Slot { scene.asked.has(slot) == given.has(slot) })
    and every slot, reply in given { semantics.would_reply(script, scene.household, slot, reply) }
}

spec fn Facts.describes(self, scene: Scene) -> Bool { is_scene_of(scene, @script, @given) }

// `member` is whose turn it is, here and below.
pub fn Facts.fill_in(self, pieces: [Piece], member: Int?) -> Text {
  proved require @describes(@scene) and every piece in pieces { @scene.can_show(piece, member) }

  var text = ""
  for piece in pieces {
    text.add(match piece {
      :literal(literal) => literal
      :number(number) => @value(number, member).text()
      :condition(condition) => Answer.yes_no(@holds(condition, member)).text()
      :answer(reference) => @answer(reference.slot(member)).text()
      :answer_or(reference, fallback) => match @reply(reference.slot(member)) {
        :answer(answer) => answer.text()
        :nonresponse(_) => fallback
      }
    })
  }

  text
}

pub fn Facts.holds(self, condition: Condition, member: Int?) -> Bool {
  proved require @describes(@scene) and @scene.can_test(condition, member)
  claim every scene: Scene {
    if @describes(scene) { result == scene.holds(condition, member) }
  }

  match condition {
    :answered(reference) => @given.get(reference.slot(member)) is some(:answer(_))
    :asked(reference) => @given.has(reference.slot(member))
    :nonresponse_is(reference, nonresponse) =>
      @given.get(reference.slot(member)) == Reply.nonresponse(nonresponse)
    :answer_is(reference, answer) => @answer(reference.slot(member)) == answer
    :compare(left, comparison, right) =>
      compare(@value(left, member), comparison, @value(right, member))
    :opposite(inner) => not @holds(inner, member)
    :all_of(parts) => parts.all(part => @holds(part, member))
    :any_of(parts) => parts.any(part => @holds(part, member))
  }
}

fn compare(left: i128, comparison: Comparison, right: i128) -> Bool {
  match comparison {
    :equal => left == right
    :unequal => left != right
    :at_most => left <= right
    :at_least => left >= right
    :less => left < right
    :greater => left > right
  }
}

fn Facts.value(self, number: Number, member: Int?) -> i128 {
  proved require @describes(@scene) and @scene.can_work_out(number, member)
  claim every scene: Scene {
    if @describes(scene) { result == scene.value(number, member) }
  }

  match number {
    :literal(literal) => literal
    :answer(reference) => @number_in(reference.slot(member))
    :member => member else panic("`member` is only parsed in a loop")
    :negate(inner) => -@value(inner, member)
    :add(parts) => {
      var total = i128(0)
      for index, part in parts {
        invariant every scene: Scene {
          if @describes(scene) {
            total == parts[..index].sum(each => scene.value(each, member))
          }
        }

        total += @value(part, member)
      }

      total
    }
    :count(filter) => @total(:literal(1), filter)
    :sum(term, filter) => @total(term, filter)
  }
}

fn Facts.total(self, term: Number, filter: Condition) -> i128 {
  proved require @describes(@scene) and @scene.can_work_out(:sum(term, filter), none)
  claim every scene: Scene {
    if @describes(scene) { result == scene.total(term, filter, scene.member_count()) }
  }

  var total = i128(0)
  for before in 0..@member_count() {
    invariant every scene: Scene {
      if @describes(scene) { total == scene.total(term, filter, before) }
    }

    member = before + 1
    proof semantics.total_reads(@scene, term, filter, member)
    if @holds(filter, member) { total += @value(term, member) }
  }

  total
}

pub fn Facts.member_count(self) -> Int {
  proved require @describes(@scene) and @scene.knows_size()

  @number_in(@script.roster_slot())
}

fn Facts.number_in(self, slot: Slot) -> Int {
  proved require @given.get(slot) is some(:answer(_))

  :number(number) = @answer(slot) else panic("a number question has a number for its answer")
  number
}

fn Facts.answer(self, slot: Slot) -> Answer {
  // No read ever finds that its answer was skipped, unknown or refused.
  proved require @given.get(slot) is some(:answer(_))

  :answer(answer) = @reply(slot) else panic("the checker let a script read a nonresponse")
  answer
}

fn Facts.reply(self, slot: Slot) -> Reply {
  proved require @given.has(slot)

  @given.get(slot) else panic("the checker let a script read a skipped answer")
}

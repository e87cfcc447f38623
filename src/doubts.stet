// Finds the questions that a path reaches, but perhaps no real household does.
import ./formulas
import ./meaning { Meaning }
import ./script { QuestionId, Slot }
import ./search { Need, Search, Way }
import ./semantics { is_ever_asked }
import ./trial { Trial }

// `meaning` has been through a whole script, in which some path reaches each question. The result
// is in the script's order.
pub fn questions_in_doubt(meaning: Meaning) -> List<QuestionId> {
  proved require meaning.is_complete()

  if meaning.formulas.inexact_tests == 0 { return [] }

  // A path that only has exact tests is real.
  is_exact = meaning.formulas.exactness()
  var suspects = Set<QuestionId>()
  for slot, asked in meaning.asked {
    if not (is_exact[asked.turn] and is_exact[asked.within_turn]) { suspects.add(slot.question) }
  }

  without_a_household(meaning, suspects.keys().sorted())
}

// Returns those of the questions for which the search finds no household.
fn without_a_household(meaning: Meaning, questions: [QuestionId]) -> List<QuestionId> {
  proved require meaning.is_complete()

  // A question that no household can be asked is never left out.
  claim every question in questions {
    result.has(question) or is_ever_asked(meaning.script, question)
  }

  // A question has one way to be asked for each member. Questions mostly come in runs that are
  // asked together, so one search does for a whole run.
  slots_of = meaning.asked.keys().group_by(slot => slot.question)
  var runs = Map<List<Way>, List<QuestionId>>()
  for question in questions {
    runs.get_or_insert(slots_of[question].map(slot => way_to(meaning, slot)), []).push(question)
  }

  var search = Search(meaning.formulas), asked = Set<QuestionId>()
  for run in 0..runs.size { search.add_goal(run, runs.key_at(run)) }
  while search.next_met() is some(run) {
    for question in runs.value_at(run) {
      invariant every known in asked { is_ever_asked(meaning.script, known) }

      // The search isn't proved, so its word isn't taken.
      slot = first_asked(edit search.trial, meaning, slots_of[question]) catch _ { break }
      if slot is some(confirmed) { asked.add(confirmed.question) }
    }
  }

  questions.filter(question => not asked.has(question))
}

fn way_to(meaning: Meaning, slot: Slot) -> Way {
  asked = meaning.asked[slot]
  [Need { formula: asked.turn }, Need { formula: asked.within_turn }]
}

// Returns the first of the slots that a trial's household is asked.
fn first_asked(edit trial: Trial, meaning: Meaning, slots: [Slot]) -> Slot? {
  proved require meaning.is_complete() and identical(trial.formulas, meaning.formulas)
  claim if succeeds and result is some(slot) { is_ever_asked(meaning.script, slot.question) }

  proof formulas.every_household_has_a_world(meaning.formulas, trial.household())
  for slot in slots {
    asked = meaning.asked[slot]
    if trial.holds(asked.within_turn) and trial.holds(asked.turn) { return slot }
  }

  none
}

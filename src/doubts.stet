// Finds the questions that a path reaches, but perhaps no real household does.
import ./meaning { Meaning }
import ./script { QuestionId }
import ./search { Need, Search, Way }

// `meaning` has been through a whole script, in which some path reaches each question. The result
// is in the script's order.
pub fn questions_in_doubt(meaning: Meaning) -> List<QuestionId> {
  if meaning.formulas.inexact_tests == 0 { return [] }

  // A question has one way to be asked for each member.
  var ways_to = Map<QuestionId, List<Way>>()
  for slot, answered in meaning.answered {
    way: Way = [Need { formula: answered.turn }, Need { formula: answered.within_turn }]
    ways_to.get_or_insert(slot.question, []).push(way)
  }

  // A path that only has exact tests is real. The other questions mostly come in runs that are
  // asked together, so one search does for a whole run.
  is_exact = meaning.formulas.exactness()
  var groups = Map<List<Way>, List<QuestionId>>()
  for question, ways in ways_to {
    if not ways.all(way => way.all(need => is_exact[need.formula])) {
      groups.get_or_insert(ways, []).push(question)
    }
  }

  var search = Search(meaning.formulas), in_doubt = groups.values()
  for group in 0..groups.size { search.add_goal(group, groups.key_at(group)) }
  while search.next_met() is some(group) { in_doubt[group].clear() }
  in_doubt.flat_map(group => group).sorted()
}

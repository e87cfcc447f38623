import ./meaning { Meaning }
import ./parser
import ./plan { Plan }
import ./script { Slot }

const questions = """
  ask a number 0..1000000 "?"
  ask b number 0..1000000 "?"
  ask c number 0..1000000 "?"
  ask huge number -9223372036854775808..9223372036854775807 "?"
  ask size members 0..20 "?"
  for each member
    ask age number 0..120 "?"
    ask works yes/no "?"
    ask pay number 0..1000000 "?"
    ask fee number 100..150 "?"
    ask tips number 0..1000000 or unknown or refused "?"
  end
  """

// Searches for a household for each condition, and returns the conditions that get one.
fn met_of(conditions: [Text]) -> List<Text> {
  parsed = parser.parse("{questions}\n{conditions.map(each => "if {each} stop").join("\n")}")
  var meaning = Meaning(parsed, Plan(max_steps: 10_000_000)), needs = List<Need>()
  for member in 1..=parsed.max_members() {
    meaning.note_asked(Slot { question: parsed.question_ids["tips"], member }, certain)
  }

  for statement in parsed.statements {
    if statement.action is :jump(jump) and jump.condition is some(condition) {
      needs.push(Need { formula: meaning.formula(condition, none) })
    }
  }

  var search = Search(meaning.formulas), met = List<Text>()
  for id, need in needs { search.add_goal(id, [[need]]) }
  while search.next_met() is some(id) { met.push(conditions[id]) }
  met
}

test "a household is found for everyday tests, and for some narrow ones" {
  set_time_limit(120s)
  condition: Text = each(
    "a + b == c and a > 1234 and b > 56789",
    "a + b == 777777 and a - b == 1111",
    "a + b == c and a == b + b and c == 900000",
    "a + a + b + b + b == 100001 and a > b",
    "a < b and b < c and c < 3",
    "huge + huge + a == 1",
    "count(works) == size and size > 17",
    "count(works) == count(not works) and count(age < 15) > count(works) + 6",
    "count(pay > a) == 3 and count(pay < b) == 5 and a > b",
    "sum(pay) == 20000000",
    "sum(pay where works) == 1234567 and count(works) == 5",
    "sum(pay) == 1990 and all(pay <= 100)",
    "sum(pay where age >= 65) == a + b and a > 999000 and b > a",
    "sum(pay) - sum(pay where works) == 4321 and sum(pay) == 98765",
    "sum(fee) == 1601",
    "sum(member where works) == 17 and count(works) == 4",
    "count(works) > size or a + b == c and a == b and c == 1000",
    "count(unknown(tips)) == size and size > 17",
    "count(unknown(tips)) > count(refused(tips)) and count(refused(tips)) > count(answered(tips))",
    "sum(tips where answered(tips)) == 1234567 and count(refused(tips)) == 3",
    "sum(fee where unknown(tips)) == 1601",
    "sum(age where answered(tips)) < 18 and all(age >= 18) and size > 2",
    "sum(a where not refused(tips)) < b and b < a and size > 0",
    "sum(tips where answered(tips)) < 1500 and all(not answered(tips) or tips > 999) and size == 9",
  )
  expect met_of([condition]) == [condition]
}

test "none is found where there's none" {
  set_time_limit(120s)
  condition: Text = each(
    "count(works) > size",
    "sum(pay) > 0 and size == 0",
    "a < b and b < c and c < a",
    "a + b == 7 and a == b",
    "count(unknown(tips)) + count(answered(tips)) > size",
  )
  expect met_of([condition]).is_empty()
}

test "hopeless goals leave steps for one that comes after them" {
  set_time_limit(120s)
  last: List<Text> = ["a + b == 777777 and a - b == 1111"]
  expect met_of(List.filled_by(200, n => "sum(pay where works) > sum(pay) + {n}") + last) == last
}

test "in a household of any size, the first eight members and the last all get a round" {
  for size in 1..=script.member_limit {
    ways: List<Way> = List.filled_by(size, index => [Need { formula: index }])
    var goal = Goal { id: 0, ways, last_round: max_rounds }, tried = Set<Formula>()
    for round in 1..=max_rounds {
      goal.round = round
      tried.add(goal.way()[0].formula)
    }

    for index in 0..min(size, 8) { expect tried.has(index) }
    expect tried.has(size - 1)
  }
}

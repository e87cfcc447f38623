import ./parser

// Returns whether the checker thinks that a condition can be true.
fn is_possible(condition: Str) -> Bool {
  parsed = parser.parse("""
    ask a number 0..10 "?"
    ask b number 0..10 "?"
    ask big number 11..20 "?"
    ask color one of red, green, blue "?"
    ask size members 0..4 "?"
    for each member
      ask age number 0..120 "?"
    end
    if {condition} stop
    """)
  :jump(jump) = parsed.statements[8].action else panic("that's the last line")
  var meaning = Meaning(parsed, Plan(100_000))
  meaning.formula(jump.condition else panic("it has an if"), none) != impossible
}

test "contradictions are found" {
  expect not is_possible(
    each(
      "a > 10",
      "a > 3 and a < 4",
      "a + a == 7",
      "-a > 0",
      "color != red and color != green and color != blue",
      "a < b and b - a <= 0",
      "a >= big",
      "size == 0 and any(age > 5)",
      "size > 0 and age[1] < 5 and all(age >= 18)",
      "count(age < 5) > 2 and count(age < 18) == 2",
      "count(age < 5) == 3 and size < 3",
      "sum(age) > 480",
      "sum(age where age > 5) > 100 and sum(age where age >= 6) < 50",
    )
  )
}

test "what can happen isn't ruled out" {
  expect is_possible(
    each(
      "a == 10",
      "a > 3 and a < 5",
      "a + a == 8",
      "color != red and color != green",
      "a + 1 == big",
      "size == 0 and all(age > 120)",
      "age[1] < 5 and age[2] > 5",
      "count(age < 5) == 4",
      "sum(age) == 480",
      "sum(age + 1) == 0",
    )
  )
}

test "different quantities aren't related to each other" {
  expect is_possible(each("a < b and a > 5 and b < 5", "sum(age) > 0 and size == 0"))
}

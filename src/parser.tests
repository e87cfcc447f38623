// Returns the first mistake in a script, with its line.
fn mistake_in(source: Str) -> Text {
  _ = parse(source) catch mistake { return "{mistake.line}: {mistake.message}" }
  "no mistake"
}

test "each type of question is read, and comments are ignored" {
  parsed = parse("""
    # A comment
    ask floor number -2..40 "Which floor is #12 on?"  # Another

    ask radio yes/no "Is there a radio?"
    ask tenure one of own, rent "Own or rent?"
    ask street text "Which street?"
    """)
  expect parsed.questions == [
    Question { name: "floor", kind: :number(-2, 40), line: 2 },
    Question { name: "radio", kind: :yes_no, line: 4 },
    Question { name: "tenure", kind: :one_of(["own", "rent"]), line: 5 },
    Question { name: "street", kind: :text, line: 6 },
  ]
}

test "a badly written question is refused" {
  (source, expected) = each(
    ("# Nothing", "1: the script has no questions"),
    (`ask 1st text "?"`, "1: expected a name for the question, but found `1st`"),
    (`ask if text "?"`, "1: expected a name for the question, but `if` is a keyword"),
    (`ask a number 5..4 "?"`, "1: no number is in the range 5..4"),
    (`ask a number 5 "?"`, "1: expected `..`, but found `\"?\"`"),
    (`ask a number 0..9223372036854775808 "?"`, "1: 9223372036854775808 is too large a number"),
    (`ask a one of x, X "?"`, "1: `X` is listed twice"),
    (`ask a text`, "1: expected a text in quotes, but the line ends"),
    (`ask a text "?`, "1: this text has no closing quote"),
    (`ask a text "?" now`, "1: expected the end of the line, but found `now`"),
    ("ask a text \"?\"\nask a text \"?\"", "2: the name `a` is already used on line 1"),
  )
  expect mistake_in(source) == expected
}

test "a question may allow unknown, refused or both, in either order" {
  kind = each("text", "yes/no", "number 0..9", "one of unknown, refused, or")
  plain = parse("ask a {kind} \"?\"").questions[0]
  (written, nonresponses): (Str, List<Nonresponse>) = each(
    ("or unknown", [:unknown]),
    ("or refused", [:refused]),
    ("or unknown or refused", [:unknown, :refused]),
    ("or refused or unknown", [:unknown, :refused]),
  )
  expect plain.nonresponses.is_empty()
  expect parse("ask a {kind} {written} \"?\"").questions == [Question { ..plain, nonresponses }]
}

test "a reply can't be allowed twice, or for the number of members" {
  (kind, expected) = each(
    ("text or unknown or unknown", "`or unknown` is there twice"),
    ("text or refused or unknown or refused", "`or refused` is there twice"),
    ("text or skipped", "expected `unknown` or `refused`, but found `skipped`"),
    ("members 0..5 or unknown", "a `members` question can't be unknown"),
    ("members 0..5 or refused", "a `members` question can't be refused"),
  )
  expect mistake_in("ask consent yes/no \"Begin?\"\nask a {kind} \"?\"") == "2: {expected}"
}

const declarations = """
  ask n number 0..9 "?"
  ask b yes/no "?"
  ask c one of red, blue "?"
  ask t text "?"
  """

// Returns the pieces of a text that's shown after the declarations.
fn pieces_of(text: Str) -> List<script.Piece> {
  :say(pieces) = parse("{declarations}\nsay \"{text}\"").statements[4].action else panic("no say")
  pieces
}

test "a text has escapes and expressions" {
  expect pieces_of(`\"\{\\ {t}: {n - 1}`) == [
    :literal(`"{\ `),
    :answer(script.Reference { question: 3 }),
    :literal(": "),
    :number(:add([:answer(script.Reference { question: 0 }), :negate(:literal(1))])),
  ]
}

test "the words after a bar run to the closing brace" {
  (name, question) = each(("n", 0), ("b", 1), ("c", 2), (" t ", 3))
  (written, words) = each(("", ""), (" #1 | n ", " #1 | n "), (`\"\{t\}\\`, `"{t}\`))
  expect pieces_of("\{{name}|{written}} |}")
    == [:answer_or(script.Reference { question }, words), :literal(" |}")]
}

test "only a question's name can come before a bar" {
  before = each("(t)", "(n)", "n + 0", "-n", "1", "b == yes", "not b", "answered(t)", "asked(t)")
  expect mistake_in("{declarations}\nsay \"\{{before}|x}\"")
    == "5: only a question's name can come before a `|`"
}

test "a badly written bar is refused" {
  (text, expected) = each(
    (`{x|y}`, "no question is named `x`"),
    (`{t|{n}}`, "the words after a `|` can't quote anything"),
    (`{t|x`, "the words after this `|` have no closing brace"),
    (`{t|"x"}`, "the words after this `|` have no closing brace"),
    (`{t|\n}`, "a backslash has to come before a quote, a brace or another backslash"),
  )
  expect mistake_in("{declarations}\nsay \"{text}\"") == "5: {expected}"
}

test "not binds tighter than and, which binds tighter than or" {
  expect pieces_of(`{not n + 1 < 3 and b or c == red}`)
    == pieces_of(`{((not ((n + 1) < 3)) and (b == yes)) or (c == red)}`)
}

test "an expression with a wrong name or type is refused" {
  (expression, expected) = each(
    ("x", "no question is named `x`"),
    ("n and b", "expected a condition, but found a number"),
    ("n + b", "expected a number, but found a condition"),
    ("not c", "expected a condition, but found `c`, which is answered in words"),
    ("c == green", "`green` isn't an option of `c` (red, blue)"),
    ("c < red", "`c` can only be compared with `==` or `!=`"),
    ("b == 1", "expected an option of `b`, but found `1}\"`"),
    ("t == x", "`t` is a text, so it can't be compared"),
    ("n = 1", "write `==` to compare"),
    ("(n", "expected `)`, but found `}\"`"),
    ("(".repeat(500), "this expression is nested too deeply"),
  )
  expect mistake_in("{declarations}\nsay \"\{{expression}}\"") == "5: {expected}"
}

test "a reply can only be tested for if its question allows it" {
  (allowed, other) = each(("unknown", "refused"), ("refused", "unknown"))
  question = "ask a text or {allowed} \"?\""
  expect mistake_in("{question}\nif {allowed}(a) stop") == "no mistake"
  expect mistake_in("{question}\nif {other}(a) stop") == "2: `a` doesn't allow /{other}"
}

test "questions, labels and options can be named unknown, refused or asked" {
  word = each("unknown", "refused", "asked")
  source = each(
    "ask {word} yes/no or unknown or refused \"?\"\nif {word}({word}) or ({word}) stop",
    "ask a one of {word} \"?\"\nif a == {word} goto {word}\n{word}:",
  )
  expect mistake_in(source) == "no mistake"
}

fn jump_targets(source: Str) -> List<Int> {
  parse(source).statements.filter_map(statement => {
    if statement.action is :jump(jump) { jump.target } else { none }
  })
}

test "a jump lands on a label, a question or the end" {
  expect jump_targets("""
    ask a yes/no "?"
    if a goto b
    goto middle
    if not a stop
    goto last
    middle: say "Halfway"
    ask b text "?"
    last:
    """)
    == [6, 5, 7, 7]
}

test "a bad jump or label is refused" {
  (lines, expected) = each(
    ("goto n", "5: a jump has to go forward, but `n` is on line 1"),
    ("here:\ngoto here", "6: a jump has to go forward, but `here` is on line 5"),
    ("goto nowhere", "5: no label or question is named `nowhere`"),
    ("n:", "5: the name `n` is already used on line 1"),
    ("end:", "5: expected a name for the label, but `end` is a keyword"),
    ("if n stop", "5: expected a condition, but found a number"),
    ("if b skip", "5: expected `goto`, `next` or `stop`, but found `skip`"),
    ("skip", "5: expected a statement, but found `skip`"),
  )
  expect mistake_in("{declarations}\n{lines}") == expected
}

// Five lines, which end outside the loop.
const roster = """
  ask size members 0..9 "?"
  for each member
    ask age number 0..120 "?"
    inside:
  end
  """

test "next lands on the loop's end, and a goto may leave the loop" {
  expect jump_targets("""
    {roster}
    for each member
      if age < 15 next
      if member > 1 and age > age[1] goto done
      if count(age > 5) > sum(age where age < 5) goto last
      last:
    end
    done:
    """)
    == [8, 9, 8]
}

test "a misused loop or member's answer is refused" {
  (lines, expected) = each(
    ("for each member", "6: this loop has no `end`"),
    ("end", "6: there's no loop to end"),
    ("for each member\nfor each member", "7: a loop can't be inside another loop"),
    ("next", "6: `next` only makes sense inside a loop"),
    ("goto x\nfor each member\nx:\nend", "6: a jump can't enter a loop, and `x` is inside one"),
    (
      "for each member\ngoto x\nend\nfor each member\nx:\nend",
      "7: a jump can't enter a loop, and `x` is inside one",
    ),
    (`ask more members 0..3 "?"`, "6: `size` already counts the members"),
    ("if age > 1 stop", "6: `age` is asked of each member, so say whose, as in `age[1]`"),
    ("if age[0] > 1 stop", "6: members are numbered from 1 to 999"),
    ("if size[1] > 1 stop", "6: `size` is asked of the household, not of a member"),
    ("if member > 1 stop", "6: `member` only makes sense inside a loop"),
    ("if any(all(age > 1)) stop", "6: `all` can't be inside a `count`, `sum`, `any` or `all`"),
  )
  expect mistake_in("{roster}\n{lines}") == expected
}

test "no aggregate can be inside another" {
  outer = each("count(", "any(", "all(", "sum(", "sum(age where ")
  inner = each("count", "any", "all", "sum")
  expect mistake_in("{roster}\nif {outer}{inner}(age > 1)) stop")
    == "6: `{inner}` can't be inside a `count`, `sum`, `any` or `all`"
}

test "members have to be counted, once, by the household" {
  no_roster = "5: this needs a question of the type `members`"
  expect mistake_in("{declarations}\nfor each member\nend") == no_roster
  expect mistake_in("{declarations}\nif any(b) stop") == no_roster
  expect mistake_in("for each member\nask n members 0..3 \"?\"\nend")
    == "2: a `members` question can't be inside a loop"
  expect mistake_in("ask n members {each("-1..3", "0..1000")} \"?\"")
    == "1: the number of members has to be within 0..999"
}
